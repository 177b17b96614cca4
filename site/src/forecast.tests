// At the standard paces a square takes 75 worker-minutes to cover, which is 25 minutes for three.
import ./helpers { Minutes, Small, advance, any_morning, at, morning, outlook }

test "a section is suggested only while it fits along with the margin" {
  tally = morning([400], 3)
  expect outlook(tally, 10, 10).verdict() == :open(0)
  expect outlook(tally, 10, 9).verdict() == :hold
}

test "the biggest section that fits is suggested, and the first of two that tie" {
  ahead = outlook(morning([100, 300, 900, 300], 3), 10, 0)
  expect ahead.verdict() == :open(1)
  expect ahead.sections.map(it => it.fits) == [true, true, false, true]
}

test "open sections use up the time first" {
  var tally = morning([400, 200], 3)
  advance(edit tally, 0, :tearing_off, at(8, 0))
  verdicts = [(11, 0), (10, 59), (10, 10), (10, 9), (9, 40), (9, 39), (7, 0)].map(
    ((hours, minutes)) => outlook(tally, hours, minutes).verdict()
  )
  expect verdicts == [:open(1), :hold, :hold, :tight, :tight, :late, :late]
}

test "one rotten board, in the new section or an open one, can withdraw a suggestion" {
  rotten_in = each(0, 1)
  var tally = morning([400, 200], 3)
  advance(edit tally, 0, :tearing_off, at(8, 0))
  tally.apply(:section(rotten_in, :mark_rot(:plank)))
  expect outlook(tally, 11, 7).verdict() == :hold
  expect outlook(tally, 11, 8).verdict() == :open(1)
}

test "waterproofing that rot has undone isn't left credited to a section that waits" {
  var tally = morning([300, 300], 3)
  advance(edit tally, 0, :repaired, at(8, 0))
  advance(edit tally, 1, :stripped, at(8, 0))
  tally.run_until(at(8, 14))
  tally.apply(:section(0, :mark_rot(:plank)))

  // Each has its deck and its waterproofing still to do, and A has the board.
  expect outlook(tally, 17, 0).exposed == (90 + 90 + 24) * minute
}

test "the earlier of rain and quitting time counts, but not yesterday's rain" {
  tally = morning([400], 3)
  verdicts = [(at(9, 0), 17), (at(17, 0), 9), (at(9, 0, day: 6), 17)].map(((rain, quitting)) => {
    forecast(tally, Limits { rain, quitting: at(quitting, 0).second }).verdict()
  })

  expect verdicts == [:hold, :hold, :open(0)]
}

test "nothing is suggested without a crew or a deadline" {
  expect outlook(morning([100], 0), 17, 0).verdict() == :no_crew
  expect forecast(morning([100], 3), Limits {}).verdict() == :no_deadline
}

test "a late crew is told how many hands would make it" {
  var tally = morning([400], 3)
  advance(edit tally, 0, :tearing_off, at(8, 0))
  expect outlook(tally, 9, 0).crew_needed() == 5
  expect outlook(tally, 8, 59).crew_needed() == 6
  expect outlook(tally, 8, 0).crew_needed() is none
}

test "taking the advice leaves the crew on time" (steps: List<(Minutes, Small, Small)>) {
  for taken in 0..=steps.size {
    var tally = any_morning(steps[..taken])
    before = outlook(tally, 14, 0)
    :open(advised) = before.verdict() else continue
    tally.apply(:section(advised, :move_to(:tearing_off)))
    after = outlook(tally, 14, 0)
    expect after.verdict() is :hold | :open(_)
    expect after.exposed == before.exposed_with(advised)
  }
}

test "rot adds a board's work, and puts the finish later" (
  steps: List<(Minutes, Small, Small)>,
  index: Small,
) {
  var tally = any_morning(steps)
  before = outlook(tally, 14, 0)
  tally.apply(:section(index, :mark_rot(:plywood)))
  after = outlook(tally, 14, 0)
  expect after.exposed_with(index) >= before.exposed_with(index) + before.paces.board
  sooner = before.finish(before.exposed_with(index)) else panic("the crew is up")
  expect after.finish(after.exposed_with(index)) is some(later) and later > sooner
}
