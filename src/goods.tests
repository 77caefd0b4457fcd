import ./samples { beans, cases, loose, other_beans }

test "counts multiply at every depth, and lots stay apart" {
  stacks = [cases(10, [cases(4, [loose(6, beans)]), loose(2, other_beans)]), loose(3, beans)]
  expect tally(stacks).entry_list().map(entry => (entry.key, Int(entry.value)))
    == [(beans, 243), (other_beans, 20)]
  expect total_units(stacks) == 263
}

test "a total that's too large is reported, and one that just fits is exact" {
  most = Int.max_value()
  expect total_units([cases(7, [loose(most / 7, beans)])]) == most
  expect total_units([cases(7, [loose(most / 7 + 1, beans)])]) is none
  expect total_units([loose(most, beans), loose(1, other_beans)]) is none
}
