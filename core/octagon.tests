import random

// Returns an octagon within a few steps of the origin. It may be empty, and usually has slack.
fn random_octagon(edit rng: random.Rng) -> Octagon {
  spans =
    [3, 3, 5, 5].map(most => Span { low: 1 - rng.below(most + 1), high: rng.below(most + 1) - 1 })
  Octagon { x: spans[0], y: spans[1], sum: spans[2], difference: spans[3] }
}

fn Octagon.pairs(self) -> List<(Int, Int)> {
  var pairs = List<(Int, Int)>()
  for x in @x.low..=@x.high {
    for y in @y.low..=@y.high {
      if @sum.has(x + y) and @difference.has(x - y) { pairs.push((x, y)) }
    }
  }

  pairs
}

fn span_of(numbers: [Int]) -> Span? { Span { low: try numbers.min(), high: try numbers.max() } }

// Returns the smallest octagon that has all of these pairs.
fn around(pairs: [(Int, Int)]) -> Octagon? {
  Octagon {
    x: try span_of(pairs.map(((x, _)) => x)),
    y: try span_of(pairs.map(((_, y)) => y)),
    sum: try span_of(pairs.map(((x, y)) => x + y)),
    difference: try span_of(pairs.map(((x, y)) => x - y)),
  }
}

test "a tightened octagon is the smallest one around its pairs" {
  var rng = random.new(1)
  for _ in 0..5000 {
    octagon = random_octagon(edit rng)
    expect octagon.tightened() == around(octagon.pairs())
  }
}

// The claims would let `union` always return none, which would only be slow.
test "two octagons are joined just when their pairs make one" {
  var rng = random.new(2), joined = 0, apart = 0
  for _ in 0..20_000 {
    a = random_octagon(edit rng).tightened() else continue
    b = random_octagon(edit rng).tightened() else continue
    pairs = Set.of(a.pairs() + b.pairs()).keys()
    hull = around(pairs) else panic("neither is empty")
    if hull.pairs().size == pairs.size {
      expect a.union(b) == hull
      joined += 1
    } else {
      expect a.union(b) is none
      apart += 1
    }
  }

  expect joined >= 500 and apart >= 500
}

test "a widened octagon has just the pairs that are near one of its own" {
  var rng = random.new(3)
  for _ in 0..2000 {
    octagon = random_octagon(edit rng).tightened() else continue
    (x, y) = (rng.below(3), rng.below(3))
    var near = Set<(Int, Int)>()
    for (a, b) in octagon.pairs() {
      for c in a - x..=a + x {
        for d in b - y..=b + y { near.add((c, d)) }
      }
    }

    expect octagon.widened(x, y).pairs() == near.keys().sorted()
  }
}

test "what's left of an octagon has each pair that the other lacks, once" {
  var rng = random.new(4)
  for _ in 0..2000 {
    (a, b) = (random_octagon(edit rng), random_octagon(edit rng))
    expect a.without(b).flat_map(part => part.pairs()).sorted()
      == a.pairs().filter(pair => not b.pairs().has(pair))
  }
}
