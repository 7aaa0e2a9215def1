fn window(start_ms: Int, end_ms: Int) -> Window { Window { start_ms, end_ms } }

test "windows that overlap, touch or nest are joined, in any order" {
  merged = merge([window(30, 40), window(0, 10), window(10, 20), window(35, 50), window(2, 3)])
  expect merged == [window(0, 20), window(30, 50)]
}

test "windows a millisecond apart stay apart" {
  expect merge([window(11, 20), window(0, 10)]) == [window(0, 10), window(11, 20)]
}

test "there may be no windows, or one that covers all of time" {
  expect merge([]).is_empty()
  all_time = window(Int.min_value(), Int.max_value())
  expect merge([window(-5, 5), all_time]) == [all_time]
}

test "an empty or backward window is refused" {
  bad = window(5, each(5, 4))
  expect merge([window(0, 10), bad]) fails EmptyWindow { window: bad }
}

test "a window is found from its first millisecond to its last" {
  merged = merge([window(10, 20), window(30, 40)])
  expect during(merged, 0, 9).is_empty() and during(merged, 20, 29).is_empty()
  expect during(merged, 0, 10) == [window(10, 20)]
  expect during(merged, 39, 99) == [window(30, 40)]
  expect during(merged, 19, 30) == merged
}
