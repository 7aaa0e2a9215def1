import ./helpers { between, degrees, endless, poses_for }

const home = degrees(0, 0, 0)

test "the nearest pose may be either solution, with any whole turns" {
  poses = poses_for(10, 20, 30, endless)
  expect poses.nearest(home) == degrees(10, 20, 30)
  expect poses.nearest(degrees(700, 0, -300)) == degrees(730, 20, -330)
  expect poses.nearest(degrees(180, 180, -180)) == degrees(190, 160, -150)
}

test "a pose may touch a limit, but not pass it" {
  limits = [between(-45, 45), between(-90, 30), between(0, 0)]
  expect poses_for(-45, 30, 0, limits).nearest(home) == degrees(-45, 30, 0)
  expect poses_for(-46, 30, 0, limits).is_empty()
  expect poses_for(0, 0, 1, limits).is_empty()
}

test "limits may leave only the other solution, or only a later turn" {
  expect poses_for(0, 20, 0, [none, between(90, 180), none]).nearest(degrees(1, 0, 1))
    == degrees(180, 160, 180)
  expect poses_for(10, 0, 0, [between(720, 800), none, none]).nearest(home) == degrees(730, 0, 0)
}

test "at lock the first axis takes the turn, and the third takes what the first can't" {
  expect poses_for(30, -90, 20, endless).nearest(home) == degrees(50, -90, 0)
  limits = [between(-40, 40), between(-90, 90), between(-15, 15)]
  expect poses_for(50, -90, 0, limits).nearest(home) == degrees(40, -90, 10)
  expect poses_for(55, 90, 0, limits).nearest(home) == degrees(40, 90, -15)
  expect poses_for(56, each(-90, 90), 0, limits).is_empty()
}
