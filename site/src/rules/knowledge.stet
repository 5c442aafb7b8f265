// What follows from the cells that have been uncovered. That depends only on where they are, and
// not on their colors, so nothing here can give a hidden color away.
import ./cells { Cell, Width }
import ./counts {
  a_new_cell_divides_them, a_settled_cell_rules_out_none, all_fit_at_first, rows_that_fit,
}
import ./mixes { explain_all, have_shape, mix, same_sources_same_mix }
import ./sources { Source }
import ./triangle { Triangle }
import ./wheel { Color, Wheel }

// Someone who sees only these cells couldn't tell the two triangles apart.
pub spec fn look_alike(hidden: Triangle, other: Triangle, seen: [Cell]) -> Bool {
  other.has_shape(hidden.wheel, hidden.width) and every cell in seen {
    cell.fits(hidden.width) and other.at(cell) == hidden.at(cell)
  }
}

// This is what it means for a cell's color to follow from those that are seen.
pub spec fn is_settled(hidden: Triangle, seen: [Cell], cell: Cell) -> Bool {
  require cell.fits(hidden.width)

  every other: Triangle {
    if look_alike(hidden, other, seen) { other.at(cell) == hidden.at(cell) }
  }
}

pub type Knowledge {
  pub readonly wheel: Wheel,
  pub readonly width: Width,
  pub readonly seen: List<Cell>,
  sources: List<Source>,
}
  claim every cell in @seen { cell.fits(@width) }
  claim explain_all(@sources, @wheel, @width)
  claim every source in @sources {
    if source.is_known { @seen.has(source.cell) }
  }
  // A source that's still unknown has no share in any cell that's been seen.
  claim every source in @sources {
    every cell in @seen { source.is_known or source.shares.at(cell) == 0 }
  }
  claim leaves_open(@wheel, @width, @seen, @width - @sources.count(source => source.is_known))

// Whatever is hidden, as many top rows fit as there are ways to color `count` cells.
pub spec fn leaves_open(wheel: Wheel, width: Width, seen: [Cell], count: Int) -> Bool {
  opaque

  count >= 0 and every hidden: Triangle {
    if hidden.has_shape(wheel, width) {
      rows_that_fit(hidden, seen).size == wheel.size.power(count)
    }
  }
}

pub fn Knowledge.new(wheel: Wheel, width: Width) -> Knowledge {
  claim result.wheel == wheel and result.width == width and result.seen.is_empty()

  proof all_is_open_at_first(wheel, width)
  Knowledge { wheel, width, seen: [], sources: sources.top_row(wheel, width) }
}

fn Knowledge.unknown_source_of(self, cell: Cell) -> Size? {
  require cell.fits(@width)

  @sources.find_where(source => not source.is_known and source.shares.at(cell) != 0)
}

pub fn Knowledge.settles(self, cell: Cell) -> Bool {
  require cell.fits(@width)
  claim every hidden: Triangle {
    if hidden.has_shape(@wheel, @width) { result == is_settled(hidden, @seen, cell) }
  } by {
    settled_unless_unknown(self, hidden, cell)
  }

  @unknown_source_of(cell) is none
}

proof fn settled_unless_unknown(knowledge: Knowledge, hidden: Triangle, cell: Cell) {
  require hidden.has_shape(knowledge.wheel, knowledge.width) and cell.fits(knowledge.width)
  claim (knowledge.unknown_source_of(cell) is none) == is_settled(hidden, knowledge.seen, cell)

  if knowledge.unknown_source_of(cell) is some(at) {
    // Adding an unknown source's shares changes this cell, and no cell that's been seen.
    other = hidden.plus(1, knowledge.sources[at].shares)
    prove look_alike(hidden, other, knowledge.seen)
    prove other.at(cell) != hidden.at(cell)
  } else {
    prove every other: Triangle {
      if look_alike(hidden, other, knowledge.seen) { other.at(cell) == hidden.at(cell) }
    } by {
      same_sources_same_mix(knowledge.sources, knowledge.sources.size, hidden, other, cell)
    }
  }
}

pub fn Knowledge.see(edit self, cell: Cell) {
  require cell.fits(@width)
  claim @wheel == old @wheel and @width == old @width and @seen == old @seen + [cell]

  if @unknown_source_of(cell) is some(at) {
    shares = @sources[at].shares
    unit = shares.scaled(@wheel.invert(shares.at(cell)))
    proof a_new_cell_closes_one(@seen, @cells_needed(), cell, unit)
    @sources = sources.with_known(@sources, cell, unit)
  } else {
    proof a_settled_cell_closes_none(self, cell)
  }

  @seen.push(cell)
}

proof fn all_is_open_at_first(wheel: Wheel, width: Width) {
  claim leaves_open(wheel, width, [], width)

  prove every hidden: Triangle {
    if hidden.has_shape(wheel, width) { rows_that_fit(hidden, []).size == wheel.size.power(width) }
  } by {
    all_fit_at_first(hidden)
  }
}

proof fn a_new_cell_closes_one(seen: [Cell], count: Int, cell: Cell, unit: Triangle) {
  require leaves_open(unit.wheel, unit.width, seen, count)
    and counts.turns_only(unit, unit, seen, cell)
  claim leaves_open(unit.wheel, unit.width, seen + [cell], count - 1)

  prove every hidden: Triangle {
    if hidden.has_shape(unit.wheel, unit.width) {
      rows_that_fit(hidden, seen + [cell]).size == unit.wheel.size.power(count - 1)
    }
  } by {
    a_new_cell_divides_them(hidden, seen, cell, unit)
  }
}

proof fn a_settled_cell_closes_none(knowledge: Knowledge, cell: Cell) {
  spec count = knowledge.cells_needed()

  require cell.fits(knowledge.width) and knowledge.unknown_source_of(cell) is none

  claim leaves_open(knowledge.wheel, knowledge.width, knowledge.seen + [cell], count)

  prove every hidden: Triangle {
    if hidden.has_shape(knowledge.wheel, knowledge.width) {
      rows_that_fit(hidden, knowledge.seen + [cell]).size == knowledge.wheel.size.power(count)
    }
  } by {
    settled_unless_unknown(knowledge, hidden, cell)
    a_settled_cell_rules_out_none(hidden, knowledge.seen, cell)
  }
}

// How many more cells it will take to settle the top row, if none of them is wasted.
pub fn Knowledge.cells_needed(self) -> Int { @width - @sources.count(source => source.is_known) }

pub data Ingredient { cell: Cell, times: Color }

pub spec fn add_up_to(parts: [Ingredient], hidden: Triangle, cell: Cell) -> Bool {
  cell.fits(hidden.width)
    and parts.sum(part => worth(part, hidden)) % hidden.wheel.size == hidden.at(cell)
}

spec fn worth(part: Ingredient, hidden: Triangle) -> Int {
  if part.cell.fits(hidden.width) { part.times * hidden.at(part.cell) } else { 0 }
}

// For a settled cell, the seen cells that add up to it.
pub fn Knowledge.recipe(self, cell: Cell) -> List<Ingredient> {
  require cell.fits(@width)
  claim every part in result { @seen.has(part.cell) and 0 < part.times < @wheel.size }
  claim every hidden: Triangle {
    if hidden.has_shape(@wheel, @width) and @settles(cell) { add_up_to(result, hidden, cell) }
  } by {
    known_sources_make_the_mix(@sources, @sources.size, hidden, cell)
  }

  @sources
    .filter(source => source.is_known and source.shares.at(cell) != 0)
    .map(source => Ingredient { cell: source.cell, times: source.shares.at(cell) })
}

proof fn known_sources_make_the_mix(sources: [Source], count: Int, hidden: Triangle, cell: Cell) {
  require have_shape(sources, hidden.wheel, hidden.width)
  require 0 <= count <= sources.size and cell.fits(hidden.width)
  require every source in sources { source.is_known or source.shares.at(cell) == 0 }
  claim mix(sources, count, hidden, cell)
    == sources[..count]
        .filter(source => source.is_known and source.shares.at(cell) != 0)
        .map(source => Ingredient { cell: source.cell, times: source.shares.at(cell) })
        .sum(part => worth(part, hidden))
      % hidden.wheel.size
  decreases count

  if count > 0 {
    known_sources_make_the_mix(sources, count - 1, hidden, cell)
    prove sources[..count] == sources[..count - 1] + [sources[count - 1]]
  }
}
