// Sets of pairs of whole numbers, in the shape of a rectangle whose corners may be cut off.

import ./span { Span, allows }

// The pairs (x, y) for which x, y, x + y and x - y are each in their span.
pub data Octagon { x: Span, y: Span, sum: Span, difference: Span }

pub fn Octagon.rectangle(x: Span, y: Span) -> Octagon {
  claim every a: Int {
    every b: Int { result.has(a, b) == (allows(x, a) and allows(y, b)) }
  }

  Octagon { x, y, sum: x.plus(y), difference: x.minus(y) }
}

// Returns each x that pairs with `y`, which has to be in its span.
pub fn Octagon.row(self, y: Int) -> Span {
  claim every x: Int { @has(x, y) == (allows(@y, y) and allows(result, x)) }
  claim if @has_every_row() and allows(@y, y) { not result.is_empty() }

  @x.intersection(@sum.shifted(-y)).intersection(@difference.shifted(y))
}

// Returns the same pairs with no slack in any span, or none if there are no pairs.
pub fn Octagon.tightened(self) -> Octagon? {
  claim every x: Int {
    every y: Int { @has(x, y) == (result is some(tight) and tight.has(x, y)) }
  }

  claim if result is some(tight) { tight.has_every_row() }
  claim if result is some(tight) and (@x.low >= @x.high or @y.low >= @y.high) {
    tight == Octagon.rectangle(tight.x, tight.y)
  }

  // A row is where three spans meet, which they do if each two of them do.
  y = @y
    .intersection(@sum.minus(@x))
    .intersection(@x.minus(@difference))
    .intersection(@sum.minus(@difference).divided(2))
  if [@x, y, @sum, @difference].any(span => span.is_empty()) { return none }

  x = @x
    .intersection(@sum.minus(y))
    .intersection(@difference.plus(y))
    .intersection(@sum.plus(@difference).divided(2))
  (twice_x, twice_y) = (x.plus(x), y.plus(y))
  sum = @sum
    .intersection(x.plus(y))
    .intersection(twice_x.minus(@difference))
    .intersection(twice_y.plus(@difference))
  difference = @difference
    .intersection(x.minus(y))
    .intersection(twice_x.minus(@sum))
    .intersection(@sum.minus(twice_y))
  Octagon { x, y, sum, difference }
}

// Returns the pairs that are within `x` and `y` of one of these.
pub fn Octagon.widened(self, x: Int, y: Int) -> Octagon {
  proved require @has_every_row() and x >= 0 and y >= 0
  claim result.has_every_row()
  claim every a: Int {
    every b: Int { result.has(a, b) == @has_near(a, b, x, y) }
  }

  @with_longer_rows(x).transposed().with_longer_rows(y).transposed()
}

fn Octagon.with_longer_rows(self, by: Int) -> Octagon {
  proved require @has_every_row() and by >= 0
  claim result.has_every_row()
  claim every a: Int {
    every b: Int {
      result.has(a, b) == any c in a - by..=a + by { @has(c, b) }
    }
  } by {
    spec low = max(@x.low, max(@sum.low - b, @difference.low + b))
    spec high = min(@x.high, min(@sum.high - b, @difference.high + b))
    spec nearest = max(low, min(a, high))
    prove if result.has(a, b) { @has(nearest, b) and a - by <= nearest <= a + by }
  }

  Octagon { x: @x.widened(by), y: @y, sum: @sum.widened(by), difference: @difference.widened(by) }
}

// Swaps x and y. A column in the slack would become an empty row, so the slack is taken out.
fn Octagon.transposed(self) -> Octagon {
  claim result.has_every_row()
  claim every x: Int {
    every y: Int { result.has(x, y) == @has(y, x) }
  }

  swapped = Octagon { x: @y, y: @x, sum: @sum, difference: @difference.times(-1) }
  swapped.tightened() else panic("every row has a pair")
}

// It may say no if `other` has slack.
pub fn Octagon.covers(self, other: Octagon) -> Bool {
  @x.covers(other.x)
    and @y.covers(other.y)
    and @sum.covers(other.sum)
    and @difference.covers(other.difference)
}

// Returns the pairs of both octagons, or none if those don't make one. It may miss one that has
// slack.
pub fn Octagon.union(self, other: Octagon) -> Octagon? {
  claim if result is some(both) {
    every x: Int {
      every y: Int { both.has(x, y) == (@has(x, y) or other.has(x, y)) }
    }
  }

  claim if result is some(both) { both.has_every_row() }

  hull = Octagon {
    x: @x.hull(other.x),
    y: @y.hull(other.y),
    sum: @sum.hull(other.sum),
    difference: @difference.hull(other.difference),
  }

  // Whatever the hull has beyond one of this octagon's sides has to be the other's.
  is_exact = hull.x.outside(@x).all(x => other.includes(Octagon { ..hull, x }))
    and hull.y.outside(@y).all(y => other.includes(Octagon { ..hull, y }))
    and hull.sum.outside(@sum).all(sum => other.includes(Octagon { ..hull, sum }))
    and hull.difference.outside(@difference)
      .all(difference => other.includes(Octagon { ..hull, difference }))
  if is_exact { hull.tightened() } else { none }
}

// Returns octagons that have just the pairs that `other` doesn't. They may be empty, or have slack.
pub fn Octagon.without(self, other: Octagon) -> List<Octagon> {
  claim every part in result { @x.covers(part.x) and @y.covers(part.y) }

  if other.tightened() is none { return [self] }
  var parts = List<Octagon>(), rest = self
  for x in rest.x.outside(other.x) { parts.push(Octagon { ..rest, x }) }
  rest.x = rest.x.intersection(other.x)
  for y in rest.y.outside(other.y) { parts.push(Octagon { ..rest, y }) }
  rest.y = rest.y.intersection(other.y)
  for sum in rest.sum.outside(other.sum) { parts.push(Octagon { ..rest, sum }) }
  rest.sum = rest.sum.intersection(other.sum)
  for difference in rest.difference.outside(other.difference) {
    parts.push(Octagon { ..rest, difference })
  }

  parts
}

fn Octagon.includes(self, other: Octagon) -> Bool {
  claim if result {
    every x: Int {
      every y: Int {
        if other.has(x, y) { @has(x, y) }
      }
    }
  }

  @covers(other.tightened() else return true)
}

pub spec fn Octagon.has(self, x: Int, y: Int) -> Bool {
  allows(@x, x) and allows(@y, y) and allows(@sum, x + y) and allows(@difference, x - y)
}

pub spec fn Octagon.has_near(self, a: Int, b: Int, x: Int, y: Int) -> Bool {
  any c in a - x..=a + x {
    any d in b - y..=b + y { @has(c, d) }
  }
}

// There's a y in its span, and each of them pairs with some x.
pub spec fn Octagon.has_every_row(self) -> Bool {
  @y.low <= @y.high and every y in @y.low..=@y.high {
    max(@x.low, max(@sum.low - y, @difference.low + y))
      <= min(@x.high, min(@sum.high - y, @difference.high + y))
  }
}
