// Lemmas about turns.

part of turns

spec fn nearest(turns: Span?, wanted: Int) -> Int {
  if turns is some(span) { max(span.low, min(wanted, span.high)) } else { wanted }
}

spec fn is_widened(wider: Span?, turns: Span?, by: Int) -> Bool {
  span = turns else return wider is none
  wider is some(longer) and longer.low == span.low - by and longer.high == span.high + by
}

proof fn box_widens(wider: Turns, turns: Turns, by: [Int; 3], counts: Point) {
  require turns.is_valid(), angles.are_steps(by), turns.diagonals is none, wider.diagonals is none
  require every axis in 0..3 { is_widened(wider.axes[axis], turns.axes[axis], by[axis]) }
  claim wider.has(counts) == turns.has_near(counts, by)

  other = Point {
    first: nearest(turns.axes[0], counts.first),
    middle: nearest(turns.axes[1], counts.middle),
    third: nearest(turns.axes[2], counts.third),
  }

  prove if wider.has(counts) { turns.has(other) and angles.are_within(other, counts, by) }
}

// The turns are those that `outer` allows the outer axes, with any that the middle axis may have.
spec fn Turns.has_outer(self, outer: Octagon) -> Bool {
  every counts: Point {
    @has(counts) == (outer.has(counts.first, counts.third) and allows(@axes[1], counts.middle))
  }
}

proof fn octagon_widens(
  wider: Turns,
  wide: Octagon,
  turns: Turns,
  outer: Octagon,
  by: [Int; 3],
  counts: Point,
) {
  require turns.is_valid(), angles.are_steps(by), wider.has_outer(wide), turns.has_outer(outer)
  require is_widened(wider.axes[1], turns.axes[1], by[1])
  require wide.has(counts.first, counts.third)
    == outer.has_near(counts.first, counts.third, by[0], by[2])
  claim wider.has(counts) == turns.has_near(counts, by)

  prove every first in counts.first - by[0]..=counts.first + by[0] {
    every third in counts.third - by[2]..=counts.third + by[2] {
      if outer.has(first, third) and wider.has(counts) { turns.has_near(counts, by) }
    }
  } by {
    other = Point { first, middle: nearest(turns.axes[1], counts.middle), third }
    prove turns.has(other) and angles.are_within(other, counts, by)
  }
}
