// The numbers of whole turns that a patch's poses may add to each axis.

part proofs/turns

import ./angles { Point }
import ./octagon { Octagon }
import ./span { Span, allows }

// An axis with none may add as many as it likes. At lock the outer axes share a spin, which uses up
// their turns together, and `diagonals` says how many they have left between them.
pub data Turns { axes: [Span?; 3], diagonals: Diagonals? = none }

// The first axis's turns plus the third's, and less the third's.
pub data Diagonals { sum: Span, difference: Span }

pub fn Turns.has_empty_axis(self) -> Bool {
  @axes.any(turns => turns is some(span) and span.is_empty())
}

pub fn Turns.shifted(self, by: [Int; 3]) -> Turns {
  proved require @is_valid()
  claim result.is_valid() and result.is_endless_like(self)
  claim every counts: Point { result.has(counts) == @has(counts.less(by)) }

  Turns {
    axes: [
      @axes[0].map(span => span.shifted(by[0])),
      @axes[1].map(span => span.shifted(by[1])),
      @axes[2].map(span => span.shifted(by[2])),
    ],
    diagonals: @diagonals.map(lines => Diagonals {
      sum: lines.sum.shifted(by[0] + by[2]),
      difference: lines.difference.shifted(by[0] - by[2]),
    }),
  }
}

// Returns the turns that are within `by` of these on every axis.
pub fn Turns.widened(self, by: [Int; 3]) -> Turns {
  proved require @is_valid() and angles.are_steps(by)
  claim result.is_valid() and result.is_endless_like(self)
  claim every counts: Point { result.has(counts) == @has_near(counts, by) }

  box = Turns {
    axes: [
      @axes[0].map(span => span.widened(by[0])),
      @axes[1].map(span => span.widened(by[1])),
      @axes[2].map(span => span.widened(by[2])),
    ],
  }

  if @diagonals is none {
    prove every counts: Point { box.has(counts) == @has_near(counts, by) } by {
      box_widens(box, self, by, counts)
    }

    return box
  }

  outer = @outer().widened(by[0], by[2])
  wider = box.with_outer(outer)
  prove every counts: Point { wider.has(counts) == @has_near(counts, by) } by {
    octagon_widens(wider, outer, self, @outer(), by, counts)
  }

  wider
}

// Returns the turns that both allow, or none if there aren't any.
pub inline fn Turns.intersection(self, other: Turns) -> Turns? {
  proved require @is_valid() and other.is_valid()
  claim every counts: Point {
    (result is some(both) and both.has(counts)) == (@has(counts) and other.has(counts))
  }

  claim if result is some(both) {
    both.is_valid() and every axis in 0..3 {
      if @axes[axis] is none and other.axes[axis] is none { both.axes[axis] is none }
    }
  }

  var both = self
  for axis, turns in other.axes {
    theirs = turns else continue
    both.axes[axis] = if both.axes[axis] is some(mine) { mine.intersection(theirs) } else { theirs }
  }

  if both.has_empty_axis() { return none }
  if @diagonals is none and other.diagonals is none { return both }

  var outer = both.outer()
  if other.diagonals is some(theirs) {
    outer.sum = outer.sum.intersection(theirs.sum)
    outer.difference = outer.difference.intersection(theirs.difference)
  }

  both.with_outer(try outer.tightened())
}

// Returns the turns that either allows, or none if it would take two Turns to say that.
pub fn Turns.union(self, other: Turns) -> Turns? {
  proved require @is_valid() and other.is_valid()
  claim if result is some(both) {
    both.is_valid()
      and both.is_endless_like(self)
      and every counts: Point { both.has(counts) == (@has(counts) or other.has(counts)) }
  }

  if @axes[1] != other.axes[1] or not @is_endless_like(other) { return none }
  @with_outer(try @outer().union(other.outer()))
}

// Returns the turns that `other` doesn't allow. The two have to be endless on the same axes.
pub fn Turns.without(self, other: Turns) -> List<Turns> {
  proved require @is_valid()
  require @is_endless_like(other)
  claim every part in result { part.is_valid() }

  var parts = List<Turns>(), rest = self
  if @axes[1] is some(mine) and other.axes[1] is some(theirs) {
    if mine.intersection(theirs).is_empty() { return [self] }
    for middle in mine.outside(theirs) {
      invariant every part in parts { part.is_valid() }

      if not middle.is_empty() {
        parts.push(Turns { ..self, axes: [@axes[0], middle, @axes[2]] })
      }
    }

    rest.axes[1] = mine.intersection(theirs)
  }

  for outer in @outer().without(other.outer()) {
    invariant every part in parts { part.is_valid() }

    if outer.tightened() is some(tight) { parts.push(rest.with_outer(tight)) }
  }

  parts
}

pub inline fn Turns.covers(self, other: Turns) -> Bool {
  claim if result and @is_valid() {
    every counts: Point {
      if other.has(counts) { @has(counts) }
    }
  }

  for axis, turns in @axes {
    mine = turns else continue
    if not (other.axes[axis] is some(theirs) and mine.covers(theirs)) { return false }
  }

  @diagonals is none or @outer().covers(other.outer())
}

// Returns the turns in which the third axis has as near to `wanted` as it can.
pub fn Turns.row_near(self, wanted: Int) -> Turns {
  proved require @is_valid() and @diagonals is not none
  claim result.is_valid() and result.diagonals is none and result.is_endless_like(self)
  claim every counts: Point {
    if result.has(counts) { @has(counts) }
  }

  outer = @outer()
  third = outer.y.nearest(wanted)
  Turns { axes: [outer.row(third), @axes[1], Span.point(third)] }
}

pub fn Turns.is_endless_like(self, other: Turns) -> Bool {
  [0, 1, 2].all(axis => (@axes[axis] is none) == (other.axes[axis] is none))
}

// Returns the outer axes' turns. An endless axis is given 0, since its turns make no difference.
fn Turns.outer(self) -> Octagon {
  rectangle = Octagon.rectangle(@axes[0] else Span.point(0), @axes[2] else Span.point(0))
  lines = @diagonals else return rectangle
  Octagon { ..rectangle, sum: lines.sum, difference: lines.difference }
}

fn Turns.with_outer(self, outer: Octagon) -> Turns {
  axes = [@axes[0].map(_ => outer.x), @axes[1], @axes[2].map(_ => outer.y)]
  if outer == Octagon.rectangle(outer.x, outer.y) { return Turns { axes } }
  Turns { axes, diagonals: Diagonals { sum: outer.sum, difference: outer.difference } }
}

pub spec fn Turns.has(self, counts: Point) -> Bool {
  allows(@axes[0], counts.first)
    and allows(@axes[1], counts.middle)
    and allows(@axes[2], counts.third)
    and if @diagonals is some(lines) {
      allows(lines.sum, counts.first + counts.third)
        and allows(lines.difference, counts.first - counts.third)
    }
}

pub spec fn Turns.has_near(self, counts: Point, by: [Int; 3]) -> Bool {
  any other: Point { @has(other) and angles.are_within(other, counts, by) }
}

// No axis is empty. Only limited axes have diagonals, and those leave some turns in every row.
pub spec fn Turns.is_valid(self) -> Bool {
  (every axis in 0..3 {
    if @axes[axis] is some(span) { span.low <= span.high }
  })
    and if @diagonals is some(lines) {
      @axes[0] is some(x)
        and @axes[2] is some(y)
        and Octagon { x, y, sum: lines.sum, difference: lines.difference }.has_every_row()
    }
}

// Returns the fewest turns for the third axis, and then the fewest for the others.
pub spec fn Turns.fewest(self) -> Point {
  claim if @is_valid() { @has(result) }

  (first, middle, third) = (lowest(@axes[0]), lowest(@axes[1]), lowest(@axes[2]))
  lines = @diagonals else return Point { first, middle, third }
  Point {
    first: max(first, max(lines.sum.low - third, lines.difference.low + third)),
    middle,
    third,
  }
}

spec fn lowest(turns: Span?) -> Int {
  if turns is some(span) { span.low } else { 0 }
}
