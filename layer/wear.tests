test "a lost count is put above the highest that survives" {
  expect fill_in_lost([5, none, 90, 0, none]) == [5, 91, 90, 0, 91]
  expect fill_in_lost([none, none]) == [1, 1]
  expect fill_in_lost([max_count, none]) == [max_count, max_count + 1]
}

test is_long_lived {
  31, 8 => false
  32, 8 => true
}
