import ./helpers { pace_for, pan_past_the_limit }

test "a flip comes when it's needed, or at the last chance before that" {
  choices = pan_past_the_limit()
  expect schedule(choices, [true; 5], pace_for(5)) == Schedule { flips: [3], blocked: [] }
  expect schedule(choices, [true, true, true, false, false], pace_for(5))
    == Schedule { flips: [2], blocked: [] }
}

test "a flip that comes too early to help leaves the sample blocked" {
  expect schedule(pan_past_the_limit(), [true, true, false, false, true], pace_for(5)).blocked
    == [3]
}
