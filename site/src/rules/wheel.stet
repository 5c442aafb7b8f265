// Colors are the numbers 0, 1, 2 and so on, set round a wheel so that their sums wrap.

pub type Color = Int where 0 <= it <= 4

// Each size is prime, so every color but 0 can be divided by. Working back relies on that.
pub table Wheel | size: Int | word: Str {
  two           | 2         | "two"
  three         | 3         | "three"
  five          | 5         | "five"
}

pub fn Wheel.add(self, a: Color, b: Color) -> Color { (a + b) % @size }

pub fn Wheel.multiply(self, a: Color, b: Color) -> Color { a * b % @size }

// The color that `color` has to be added to, to make 0.
pub fn Wheel.negate(self, color: Color) -> Color {
  require color < @size
  claim result < @size and @add(color, result) == 0

  (@size - color) % @size
}

// The color that `color` has to be multiplied by, to make 1.
pub fn Wheel.invert(self, color: Color) -> Color {
  require 0 < color < @size
  claim result < @size and @multiply(color, result) == 1

  match (self, color) {
    (:five, 2) => 3
    (:five, 3) => 2
    else => color
  }
}

expect Wheel.two.add(1, 1) == 0 and Wheel.three.add(2, 2) == 1 and Wheel.five.add(4, 3) == 2

// The rest is for proofs. It gives some laws of ordinary arithmetic, which wrapping doesn't spoil.

pub proof fn blends_add(wheel: Wheel, a: Color, b: Color, times: Color, c: Color, d: Color) {
  claim wheel.add(wheel.add(a, wheel.multiply(times, c)), wheel.add(b, wheel.multiply(times, d)))
    == wheel.add(wheel.add(a, b), wheel.multiply(times, wheel.add(c, d)))
}

// This is `a` less `times` of `b`.
pub spec fn Wheel.less(self, a: Color, times: Color, b: Color) -> Color {
  require times < @size

  @add(a, @multiply(@negate(times), b))
}

pub proof fn less_adds_back(wheel: Wheel, a: Color, times: Color, b: Color) {
  require a < wheel.size and times < wheel.size
  claim wheel.add(wheel.less(a, times, b), wheel.multiply(times, b)) == a
}

pub proof fn less_distributes(
  wheel: Wheel,
  a: Color,
  b: Color,
  times: Color,
  c: Color,
  d: Color,
  unit: Color,
) {
  require b < wheel.size and d < wheel.size
  claim wheel.add(wheel.less(a, b, unit), wheel.multiply(times, wheel.less(c, d, unit)))
    == wheel.less(
      wheel.add(a, wheel.multiply(times, c)),
      wheel.add(b, wheel.multiply(times, d)),
      unit,
    )
}
