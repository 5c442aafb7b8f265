test "leaps reach up by powers of the wheel's size" {
  expect making(Cell(9, 0), :two).map(sum => sum.reach) == [1, 2, 4, 8]
  expect making(Cell(9, 0), :three).map(sum => sum.reach) == [1, 3, 9]
  expect making(Cell(9, 0), :five).map(sum => sum.reach) == [1, 5]
  expect making(Cell(0, 3), :two).is_empty()
}

test "a leap's cells are as far apart as they are high" {
  expect Sum { total: Cell(4, 1), reach: 3 }.cells() == [Cell(1, 1), Cell(1, 4), Cell(4, 1)]
}

test "a leap crosses a row that neighbors can't" {
  start = [Cell(2, 0), Cell(0, 0)]
  expect reachable_from(start, all(:two, 3)).has(Cell(0, 2))
  expect reachable_from(start, all(:two, 3).filter(sum => not sum.is_leap())).size == 2
}

test "one edge leads to the whole triangle" {
  expect reachable_from([Cell(0, 0), Cell(1, 0), Cell(2, 0), Cell(3, 0)], all(:five, 4)).size == 10
}
