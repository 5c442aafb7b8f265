fn rows_of(triangle: Triangle) -> Text {
  triangle.rows.map(row => row.map(color => "{color}").join("")).join(" ")
}

test "sums wrap after two, three or five colors" {
  expect rows_of(Triangle(:two, [1, 1, 0, 1])) == "1101 011 10 1"
  expect rows_of(Triangle(:three, [2, 2, 1, 0])) == "2210 101 11 2"
  expect rows_of(Triangle(:five, [4, 3, 2, 4])) == "4324 201 21 3"
}

test "a triangle can be a single cell" { expect rows_of(Triangle(:five, [3])) == "3" }

test "a single 1 grows into Pascal's triangle" {
  expect rows_of(Triangle.from_one(:five, 7, 3)) == "0001000 001100 01210 1331 414 00 0"
}

test "triangles add cell by cell" {
  sum = Triangle(:three, [2, 2, 1, 0]).plus(2, Triangle(:three, [0, 1, 0, 2]))
  expect rows_of(sum) == "2111 022 21 0"
}
