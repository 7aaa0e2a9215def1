// A range of whole numbers that includes both its ends. It's empty if `low` is above `high`.
pub data Span { low: Int, high: Int }

pub fn Span.point(at: Int) -> Span { Span { low: at, high: at } }

pub fn Span.is_empty(self) -> Bool { @low > @high }

pub fn Span.has(self, n: Int) -> Bool { @low <= n <= @high }

pub fn Span.shifted(self, by: Int) -> Span { Span { low: @low + by, high: @high + by } }

// Multiplies each member by `sign`, which is 1 or -1.
pub fn Span.times(self, sign: Int) -> Span {
  if sign < 0 { Span { low: -@high, high: -@low } } else { self }
}

// Returns the numbers whose product with `divisor` is in this span.
pub fn Span.divided(self, divisor: Int) -> Span {
  require divisor > 0

  Span { low: @low.ceil_div(divisor), high: @high.floor_div(divisor) }
}

// Returns the member that's nearest to `n`.
pub fn Span.nearest(self, n: Int) -> Int { n.clamp(@low, @high) }
