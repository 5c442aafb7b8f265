// The proof that taking the cheapest cell that says something new, again and again, is the cheapest
// way to determine the top row. Any other way can be turned into that one, a cell at a time, and no
// swap raises its price. None of this is run.
import ./cells { Cell }
import ./knowledge { is_settled, look_alike }
import ./prices { Prices }
import ./puzzle { determines_top_row }
import ./triangle { Triangle, top_row_fixes_the_rest }
import ./wheel { Color, Wheel }

// This cell doesn't follow from those that are seen, but every cheaper one that's for sale does.
pub spec fn is_best_buy(hidden: Triangle, prices: Prices, seen: [Cell], cell: Cell) -> Bool {
  cell.fits(hidden.width) and not is_settled(hidden, seen, cell) and every cheaper: Cell {
    if prices.sells(cheaper) and prices.of(cheaper) < prices.of(cell) {
      cheaper.fits(hidden.width) and is_settled(hidden, seen, cheaper)
    }
  }
}

pub spec fn are_best_buys(hidden: Triangle, prices: Prices, chosen: [Cell]) -> Bool {
  every at in 0..chosen.size { is_best_buy(hidden, prices, chosen[..at], chosen[at]) }
}

// Someone who has bought the first `done` of the best buys can't finish for less than the others.
pub proof fn best_buys_cost_least(
  hidden: Triangle,
  prices: Prices,
  chosen: [Cell],
  done: Int,
  rival: [Cell],
) {
  require prices.width == hidden.width and are_best_buys(hidden, prices, chosen)
  require every cell in rival { prices.sells(cell) }
  require 0 <= done <= chosen.size and determines_top_row(hidden, chosen[..done] + rival)
  claim chosen[done..].sum(cell => prices.of(cell)) <= rival.sum(cell => prices.of(cell))
  decreases chosen.size - done

  if done < chosen.size {
    (kept, next) = (chosen[..done], chosen[done])
    top_row_fixes_the_rest(hidden)
    at = last_needed(hidden, kept, rival, rival.size, next)
    swap_keeps_the_top_row(hidden, kept, rival, at, next)
    prove not is_settled(hidden, kept, rival[at])

    // The cell that's swapped out says something new too, so it can't be cheaper than the best buy.
    prove prices.of(next) <= prices.of(rival[at])
    best_buys_cost_least(hidden, prices, chosen, done + 1, rival.without(at))
    sum_without(rival, at, cell => prices.of(cell))
  }
}

// Seeing `kept` and then `rival` in order, `cell` is settled just when `rival[at]` is seen.
spec fn is_settled_at(hidden: Triangle, kept: [Cell], rival: [Cell], at: Int, cell: Cell) -> Bool {
  0 <= at < rival.size
    and cell.fits(hidden.width)
    and not is_settled(hidden, kept + rival[..at], cell)
    and is_settled(hidden, kept + rival[..at + 1], cell)
}

spec fn last_needed(hidden: Triangle, kept: [Cell], rival: [Cell], count: Int, cell: Cell) -> Int {
  require 0 <= count <= rival.size and cell.fits(hidden.width)
  require not is_settled(hidden, kept, cell) and is_settled(hidden, kept + rival[..count], cell)
  claim is_settled_at(hidden, kept, rival, result, cell)
  decreases count

  if is_settled(hidden, kept + rival[..count - 1], cell) {
    last_needed(hidden, kept, rival, count - 1, cell)
  } else {
    count - 1
  }
}

proof fn swap_keeps_the_top_row(
  hidden: Triangle,
  kept: [Cell],
  rival: [Cell],
  at: Int,
  cell: Cell,
) {
  require is_settled_at(hidden, kept, rival, at, cell) and rival[at].fits(hidden.width)
  require determines_top_row(hidden, kept + rival)
  claim determines_top_row(hidden, kept + [cell] + rival.without(at))

  prove kept + rival[..at + 1] == kept + rival[..at] + [rival[at]]

  each_settles_the_other(hidden, kept + rival[..at], rival[at], cell)
}

// If seeing one more cell settles another, then seeing that other would have settled it.
proof fn each_settles_the_other(hidden: Triangle, seen: [Cell], a: Cell, b: Cell) {
  require a.fits(hidden.width) and b.fits(hidden.width)
  require not is_settled(hidden, seen, b) and is_settled(hidden, seen + [a], b)
  claim is_settled(hidden, seen + [b], a)

  prove every b_differs: Triangle {
    every a_differs: Triangle {
      if look_alike(hidden, b_differs, seen) and look_alike(hidden, a_differs, seen + [b]) {
        b_differs.at(b) == hidden.at(b) or a_differs.at(a) == hidden.at(a)
      }
    }
  } by {
    differences_cancel(hidden, seen, a, b, a_differs, b_differs)
  }
}

// Otherwise, some multiple of one triangle's difference from the hidden one would cancel the
// other's at `a`, and leave it at `b`.
proof fn differences_cancel(
  hidden: Triangle,
  seen: [Cell],
  a: Cell,
  b: Cell,
  a_differs: Triangle,
  b_differs: Triangle,
) {
  require a.fits(hidden.width) and b.fits(hidden.width) and is_settled(hidden, seen + [a], b)
  require look_alike(hidden, b_differs, seen) and look_alike(hidden, a_differs, seen + [b])
  claim b_differs.at(b) == hidden.at(b) or a_differs.at(a) == hidden.at(a)

  if a_differs.at(a) != hidden.at(a) {
    wheel = hidden.wheel
    difference = a_differs.plus(wheel.negate(1), hidden)
    prove every cell in seen { difference.at(cell) == 0 }
    prove difference.at(b) == 0 and difference.at(a) != 0
    times = steps_between(wheel, b_differs.at(a), hidden.at(a), difference.at(a))
    mended = b_differs.plus(times, difference)
    prove mended.at(a) == hidden.at(a) and mended.at(b) == b_differs.at(b)
    prove look_alike(hidden, mended, seen + [a])
  }
}

// How many steps of this size lead round the wheel from one color to another.
spec fn steps_between(wheel: Wheel, from: Color, to: Color, step: Color) -> Color {
  require from < wheel.size and to < wheel.size and 0 < step < wheel.size
  claim wheel.add(from, wheel.multiply(result, step)) == to

  wheel.multiply(wheel.add(to, wheel.negate(from)), wheel.invert(step))
}
