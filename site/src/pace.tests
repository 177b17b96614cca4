fn stripped(square_feet: Size, worker_minutes: Size) -> Timing {
  Timing { chore: :strip, amount: square_feet, work: worker_minutes * minute }
}

test "the usual pace stands until something is timed" {
  expect learn_paces([], Paces {}) == Paces {}
}

test "a slow day is believed at once, and changes only the chore that was timed" {
  expect learn_paces([stripped(300, 180)], Paces {}) == Paces { strip: 60 * minute }
}

test "a fast day is believed by degrees" {
  // Both days run at 30 minutes a square, where 45 is usual.
  expect learn_paces([stripped(100, 30)], Paces {}).strip == 40 * minute
  expect learn_paces([stripped(100, 30), stripped(700, 210)], Paces {}).strip == 33 * minute
}

test "a tap made while catching up teaches nothing" {
  expect learn_paces([stripped(300, 44)], Paces {}) == Paces {}
  expect learn_paces([stripped(300, 45)], Paces {}).strip == 27 * minute
}

test "shared steps can slow the pace, but not speed it" {
  (fast, slow) = (stripped(300, 90), stripped(300, 270))
  shared = [fast, slow].map(timing => Timing { ..timing, is_shared: true })
  expect learn_paces([shared[0]], Paces {}) == Paces {}
  expect learn_paces([shared[0], slow], Paces {}).strip == 90 * minute
  expect learn_paces([shared[1], fast], Paces {}).strip == 60 * minute
}

test "boards are timed one by one, and not by area" {
  timing = Timing { chore: :board, amount: 3, work: 90 * minute }
  expect learn_paces([timing], Paces {}).board == 30 * minute
}
