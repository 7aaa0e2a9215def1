import ./angles
import ./helpers { between, poses_for }

// The samples are a second apart. `moves` has a dash for each move in a pause.
fn flips_for(pans: [Int], limit: Int, speed: Int, moves: Str) -> List<(Int, Int)>? {
  limits = [between(-limit, limit), between(-90, 30), between(0, 0)]
  choices = pans.map(pan => poses_for(pan, 0, 0, limits))
  times = List.filled_by(pans.size, at => 1000 * at)
  pace = Pace(60 * angles.degree, [speed; 3], times)
  may_flip = List.filled_by(pans.size, at => moves.get(at - 1) == '-')
  flips = try schedule(choices, may_flip, pace)
  flips.map(flip => (flip.low, flip.high))
}

test "a flip starts as late as it can, and then ends as early as it can" {
  pans = [0, 0, 0, 150, 150, 150, 150]
  expect flips_for(pans, 180, 50, "------") == [(2, 5)]
  expect flips_for(pans, 180, 50, "----##") == [(1, 4)]
  expect flips_for(pans, 180, 150, "------") == [(2, 3)]
  expect flips_for(pans, 180, 37, "----##") is none
}

test "one flip carries the gimbal over all the long moves in a pause" {
  expect flips_for([0, 90, 180, 90, 0, 0], 180, 1, "-----") == [(0, 4)]
}

// The last take turns 720 degrees, so it has to start at 0 or below.
const wind_up: List<Int> = [0, 60, 120, 180, 240, 300, 360, 420, 480, 540, 600, 660, 720]

test "one long flip comes early if that saves two later ones" {
  // The first take ends at 720 degrees, which is two turns from where the last may start.
  first = List.filled_by(25, at => 60 * at)
  pans = first + [0, 0, 0, 0, 0, 0, 0] + wind_up
  takes = ("#".repeat(24), "#".repeat(12))
  expect flips_for(pans, 720, 360, "{takes.0}--#-#-##{takes.1}") == [(24, 26)]
  expect flips_for(pans, 720, 360, "{takes.0}-#-#-#-#{takes.1}") == [(28, 29), (30, 31)]
}

test "a track may have no samples, or one" {
  expect flips_for([], 180, 1, "") == [] and flips_for([0], 180, 1, "") == []
}
