test is_turn_of_most_worn {
  7, 21, 10 => true
  7, 22, 10 => false
  8, 22, 10 => true
  8, 33, 10 => false
}

test is_long_lived {
  31, 8 => false
  32, 8 => true
}
