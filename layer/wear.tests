test "a lost count is put above the highest that survives" {
  expect fill_in_lost([5, none, 90, 0, none]) == [5, 91, 90, 0, 91]
  expect fill_in_lost([none, none]) == [1, 1]
  expect fill_in_lost([max_count, none]) == [max_count, max_count + 1]
}

test work_out_lost {
  [5, none, 90], [100, 135]             => 41
  [5, none, 90], [96, 0]                => 6     // It's never the freshest,
  [5, none, 90], [100, 500]             => 91    // and never far ahead.
  [5, none, 90], [0, 0]                 => none  // These headers are from before there were totals.
  [5, none, 90], [0, 95]                => none
  [5, none, 1 << 32], [0xffff_fff0, 45] => 41  // The total has wrapped around.
  [none, none], []                      => none
}

test find_last_erase {
  [38, 40, 39], 40          => LastErase { block: 1, is_repeat: false }
  [38, 40, 37], 40          => LastErase { block: 1, is_repeat: true }
  [0, none, 0xffff_ffff], 0 => LastErase { block: 0, is_repeat: false }
  [38, none, 39], 26        => none
}
