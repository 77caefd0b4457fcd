import ./samples { beans, cases, corn, loose, other_beans, packs }

fn left_after(take stacks: List<Stack>, wanted: Stack) -> List<Stack> {
  take_out(edit stacks, wanted)
  stacks
}

test "only as many packages are opened as are needed, at each depth" {
  six = [loose(6, beans)]
  expect left_after([cases(10, [packs(4, six)])], loose(31, beans))
    == [cases(8, [packs(4, six)]), packs(2, six), loose(5, beans)]
  expect left_after([cases(10, [packs(4, six)])], packs(5, six))
    == [cases(8, [packs(4, six)]), packs(3, six)]
}

test "loose goods go first, and then the smallest packages" {
  large = cases(1, [loose(24, beans)])
  stacks = [large, packs(1, [loose(6, beans)]), loose(2, beans)]
  expect left_after(stacks, loose(2, beans)) == stacks[..2]
  expect left_after(stacks, loose(3, beans)) == [large, loose(5, beans)]
}

test "the rest of a mixed case stays behind" {
  expect left_after([cases(1, [loose(6, beans), loose(6, corn)])], loose(6, beans))
    == [loose(6, corn)]
}

test "another lot, or loose units, don't make up for what's missing" {
  stacks = [packs(2, [loose(6, beans)]), loose(6, beans), loose(9, other_beans)]
  expect left_after(stacks, loose(19, beans)) fails TooFew { available: 18 }
  expect left_after(stacks, packs(3, [loose(6, beans)])) fails TooFew { available: 2 }
}

test "a huge count takes no longer than a small one" {
  billion = 1_000_000_000
  expect left_after([cases(billion, [loose(billion, beans)])], loose(billion * billion - 1, beans))
    == [loose(1, beans)]
}
