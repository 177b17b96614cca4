import ./day { Stamp }
import ./helpers { advance, at, morning }
import ./taps { Change }

// At the standard paces a square takes 75 worker-minutes to cover, which is 25 minutes for three.
fn outlook(tally: Tally, hours: Int, minutes: Int) -> Forecast {
  forecast(tally, Limits { quitting: at(hours, minutes).second })
}

test "a section is suggested only while it fits along with the margin" {
  tally = morning([400], 3)
  expect outlook(tally, 10, 10).verdict() == :open(0)
  expect outlook(tally, 10, 9).verdict() == :hold
}

test "the biggest section that fits is suggested, and the first of two that tie" {
  ahead = outlook(morning([100, 300, 900, 300], 3), 10, 0)
  expect ahead.verdict() == :open(1)
  expect ahead.sections.map(it => it.fits) == [true, true, false, true]
}

test "open sections use up the time first" {
  var tally = morning([400, 200], 3)
  advance(edit tally, 0, :tearing_off, at(8, 0))
  verdicts = [(11, 0), (10, 59), (10, 10), (10, 9), (9, 40), (9, 39), (7, 0)].map(
    ((hours, minutes)) => outlook(tally, hours, minutes).verdict()
  )
  expect verdicts == [:open(1), :hold, :hold, :tight, :tight, :late, :late]
}

test "one rotten board, in the new section or an open one, can withdraw a suggestion" {
  rotten_in = each(0, 1)
  var tally = morning([400, 200], 3)
  advance(edit tally, 0, :tearing_off, at(8, 0))
  tally.apply(:section(rotten_in, :mark_rot(:plank)))
  expect outlook(tally, 11, 7).verdict() == :hold
  expect outlook(tally, 11, 8).verdict() == :open(1)
}

test "waterproofing that rot has undone isn't left credited to a section that waits" {
  var tally = morning([300, 300], 3)
  advance(edit tally, 0, :repaired, at(8, 0))
  advance(edit tally, 1, :stripped, at(8, 0))
  tally.run_until(at(8, 14))
  tally.apply(:section(0, :mark_rot(:plank)))

  // Each has its deck and its waterproofing still to do, and A has the board.
  expect outlook(tally, 17, 0).exposed == (90 + 90 + 24) * minute
}

test "the earlier of rain and quitting time counts, but not yesterday's rain" {
  tally = morning([400], 3)
  verdicts = [(at(9, 0), 17), (at(17, 0), 9), (at(9, 0, day: 6), 17)].map(((rain, quitting)) => {
    forecast(tally, Limits { rain, quitting: at(quitting, 0).second }).verdict()
  })

  expect verdicts == [:hold, :hold, :open(0)]
}

test "nothing is suggested without a crew or a deadline" {
  expect outlook(morning([100], 0), 17, 0).verdict() == :no_crew
  expect forecast(morning([100], 3), Limits {}).verdict() == :no_deadline
}

test "a late crew is told how many hands would make it, and an early one how many boards" {
  var tally = morning([400], 3)
  advance(edit tally, 0, :tearing_off, at(8, 0))
  expect outlook(tally, 9, 0).crew_needed() == 5
  expect outlook(tally, 8, 59).crew_needed() == 6
  expect outlook(tally, 8, 0).crew_needed() is none
  expect outlook(tally, 10, 33).spare_boards(300 * minute) == 2
}

type Small = Int where 0 <= it <= 3
type Minutes = Int where 0 <= it <= 40

// Each step is a wait, a section, and either some rot or its next stage.
fn any_morning(steps: [(Minutes, Small, Small)]) -> Tally {
  var tally = morning([150, 400, 275, 90], 3), elapsed = 0
  for (minutes, index, kind) in steps {
    elapsed = min(elapsed + minutes, 8 * 60)
    tally.run_until(at(8, elapsed))
    next = tally.sections[index].stage.next() else continue
    change = if kind == 0 { Change.mark_rot(:plank) } else { Change.move_to(next) }
    tally.apply(:section(index, change))
  }

  tally
}

test "taking the advice leaves the crew on time" (steps: List<(Minutes, Small, Small)>) {
  for taken in 0..=steps.size {
    var tally = any_morning(steps[..taken])
    before = outlook(tally, 14, 0)
    :open(advised) = before.verdict() else continue
    tally.apply(:section(advised, :move_to(:tearing_off)))
    after = outlook(tally, 14, 0)
    expect after.verdict() is :hold | :open(_)
    expect after.exposed == before.exposed_with(advised)
  }
}

test "rot adds a board's work, and puts the finish later" (
  steps: List<(Minutes, Small, Small)>,
  index: Small,
) {
  var tally = any_morning(steps)
  before = outlook(tally, 14, 0)
  tally.apply(:section(index, :mark_rot(:plywood)))
  after = outlook(tally, 14, 0)
  expect after.exposed_with(index) >= before.exposed_with(index) + before.paces.board
  sooner = before.finish(before.exposed_with(index)) else panic("the crew is up")
  expect after.finish(after.exposed_with(index)) is some(later) and later > sooner
}

// Marks boards in these sections in every way, and counts how many it takes at the least before
// the advised section no longer fits.
fn fewest_to_spoil(tally: Tally, limits: Limits, advised: Size, sections: [Size]) -> Int {
  if not forecast(tally, limits).sections[advised].fits { return 0 }
  var counts = List<Int>()
  for i, index in sections {
    var marked = copy tally
    marked.apply(:section(index, :mark_rot(:plank)))
    counts.push(1 + fewest_to_spoil(marked, limits, advised, sections[i..]))
  }

  counts.min() else panic("the advised section is one of them")
}

type Slack = Int where 0 <= it <= 70

test "the spare boards are the most that can be marked, however they fall" (
  stages: (Small, Small, Small),
  steps: List<(Minutes, Small, Small)>,
  waited: Minutes,
  slack: Slack,
) {
  set_time_limit(120s)

  // Several sections start out open, which few drawn mornings would reach by themselves.
  var taps = List<(Minutes, Small, Small)>()
  for index, count in [stages.0, stages.1, stages.2] {
    for _ in 0..count { taps.push((10, index, 1)) }
  }

  for taken in 0..=min(steps.size, 4) {
    var tally = any_morning(taps + steps[..taken])
    tally.run_until(Stamp { ..tally.now, second: tally.now.second + waited * minute })
    roomy = outlook(tally, 23, 59)
    finish = roomy.finish(roomy.exposed_with(3)) else panic("the crew is up")
    limits = Limits { quitting: Second.of(finish + (30 + slack) * minute) }
    ahead = forecast(tally, limits)
    :open(advised) = ahead.verdict() else continue
    indexes: List<Size> = [0, 1, 2, 3]
    named = indexes.filter(i => i == advised or tally.sections[i].stage.is_open())
    expect ahead.spare_boards(ahead.exposed_with(advised))
      == fewest_to_spoil(tally, limits, advised, named) - 1
  }
}
