fn after_seeing(wheel: Wheel, width: Width, seen: [Cell]) -> Knowledge {
  var knowledge = Knowledge(wheel, width)
  for cell in seen { knowledge.see(cell) }
  knowledge
}

fn every_triangle(wheel: Wheel, width: Width) -> List<Triangle> {
  List.filled_by(wheel.size.pow(width), number => {
    Triangle(wheel, List.filled_by(width, place => number / wheel.size.pow(place) % wheel.size))
  })
}

test "a cell four rows down follows from just two top cells, with two colors" {
  ends = [Cell(0, 0), Cell(0, 4)]
  expect after_seeing(:two, 5, ends).settles(Cell(4, 0))
  expect not after_seeing(:two, 5, ends).settles(Cell(3, 0))
  expect not after_seeing(:three, 5, ends).settles(Cell(4, 0))
}

test "nothing follows from nothing" {
  expect cells.all(6).all(cell => not Knowledge(:five, 6).settles(cell))
}

type Pick = Int where 0 <= it < 10

test "what follows agrees with trying every top row" (wheel: Wheel, picks: List<Pick>, answer: u8) {
  all = cells.all(4)
  seen = picks[..min(picks.size, 5)].map(pick => all[pick])
  knowledge = after_seeing(wheel, 4, seen)
  triangles = every_triangle(wheel, 4)
  hidden = triangles[Int(answer) % triangles.size]
  fitting = triangles.filter(other => seen.all(cell => other.at(cell) == hidden.at(cell)))

  expect fitting.size == wheel.size.pow(knowledge.cells_needed())
  for cell in all {
    expect knowledge.settles(cell) == fitting.all(other => other.at(cell) == hidden.at(cell))
    if knowledge.settles(cell) {
      recipe = knowledge.recipe(cell)
      expect recipe.all(part => seen.has(part.cell))
      expect recipe.sum(part => part.times * hidden.at(part.cell)) % wheel.size == hidden.at(cell)
    }
  }
}
