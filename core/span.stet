// A range of whole numbers that includes both its ends. It's empty if `low` is above `high`.
pub data Span { low: Int, high: Int }

pub fn Span.point(at: Int) -> Span { Span { low: at, high: at } }

pub fn Span.is_empty(self) -> Bool { @low > @high }

pub fn Span.has(self, n: Int) -> Bool { @low <= n <= @high }

pub fn Span.shifted(self, by: Int) -> Span { Span { low: @low + by, high: @high + by } }

// Multiplies each member by `sign`, which is 1 or -1.
pub fn Span.times(self, sign: Int) -> Span {
  if sign < 0 { Span { low: -@high, high: -@low } } else { self }
}

// Returns the numbers whose product with `divisor` is in this span.
pub fn Span.divided(self, divisor: Int) -> Span {
  require divisor > 0

  Span { low: @low.ceil_div(divisor), high: @high.floor_div(divisor) }
}

// Returns the member that's nearest to `n`.
pub fn Span.nearest(self, n: Int) -> Int { n.clamp(@low, @high) }

pub fn Span.widened(self, by: Int) -> Span { Span { low: @low - by, high: @high + by } }

// Returns the numbers that are a member of this span plus a member of `other`.
pub fn Span.plus(self, other: Span) -> Span {
  Span { low: @low + other.low, high: @high + other.high }
}

// Returns the numbers that are a member of this span less a member of `other`.
pub fn Span.minus(self, other: Span) -> Span {
  Span { low: @low - other.high, high: @high - other.low }
}

pub fn Span.intersection(self, other: Span) -> Span {
  Span { low: max(@low, other.low), high: min(@high, other.high) }
}

pub fn Span.covers(self, other: Span) -> Bool { @low <= other.low and other.high <= @high }

// Returns the shortest span that covers both.
pub fn Span.hull(self, other: Span) -> Span {
  Span { low: min(@low, other.low), high: max(@high, other.high) }
}

// Returns the members that are below all of `other`'s, and those that are above them.
pub fn Span.outside(self, other: Span) -> [Span; 2] {
  [
    Span { ..self, high: min(@high, other.low - 1) },
    Span { ..self, low: max(@low, other.high + 1) },
  ]
}

// Returns the members of both spans, or none if there's a gap between them.
pub fn Span.union(self, other: Span) -> Span? {
  if @widened(1).intersection(other).is_empty() { return none }
  @hull(other)
}

// Whether `n` is in `range`. With no range, every number is.
pub spec fn allows(range: Span?, n: Int) -> Bool {
  if range is some(span) { span.low <= n <= span.high }
}
