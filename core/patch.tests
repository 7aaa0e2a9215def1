import ./angles { degree }
import ./turns { Diagonals }

test "where the outer axes share their turns, the nearest pose still has the least movement" {
  turns = Turns {
    axes: [Span { low: -3, high: 3 }, Span.point(0), Span { low: -3, high: 1 }],
    diagonals: Diagonals { sum: Span { low: -4, high: 1 }, difference: Span { low: -2, high: 5 } },
  }

  part = Patch { base: [10 * degree, 0, -70 * degree], slope: 1, slide: Span.point(0), turns }
  var poses = List<Pose>()
  for first in -3..=3 {
    for third in -3..=1 {
      if -4 <= first + third <= 1 and -2 <= first - third <= 5 {
        poses.push([part.base[0] + first * turn, 0, part.base[2] + third * turn])
      }
    }
  }

  for first in -1500..1500 by 70 {
    for third in -1500..1500 by 70 {
      target = [first * degree, 0, third * degree]
      least = poses.map(pose => angles.effort(target, pose)).min()
      expect angles.effort(target, part.nearest(target)) == least
    }
  }
}
