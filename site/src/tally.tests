import ./day { minute }
import ./helpers { advance, at, morning }
import ./pace { Chore }

test "a step's work follows the workers as they come and go" {
  var tally = morning([300], 3)
  advance(edit tally, 0, :tearing_off, at(8, 30))
  for (now, workers) in [(at(8, 50), 0), (at(9, 20), 4)] {
    tally.run_until(now)
    tally.apply(:crew(workers))
  }

  // That's 20 minutes with three, a break, and 30 minutes with four.
  advance(edit tally, 0, :stripped, at(9, 50))
  expect tally.timings == [Timing { chore: :strip, amount: 300, work: 180 * minute }]
}

test "two open sections share the crew" {
  var tally = morning([200, 200], 4)
  advance(edit tally, 0, :tearing_off, at(8, 0))
  advance(edit tally, 1, :tearing_off, at(8, 0))
  advance(edit tally, 0, :stripped, at(9, 0))
  expect tally.paces().strip == 60 * minute
  expect tally.stopwatches[1]
    == Stopwatch { spent: 120 * minute, began: at(8, 0).second, headway: 0, is_shared: true }
}

test "a step is shared if another section was open for any of it, but shingling never is" {
  var tally = morning([100, 100], 1)
  advance(edit tally, 0, :tearing_off, at(8, 0))
  advance(edit tally, 0, :stripped, at(8, 45))
  advance(edit tally, 1, :tearing_off, at(8, 54))
  advance(edit tally, 0, :repaired, at(8, 55))
  advance(edit tally, 0, :waterproofed, at(9, 15))
  advance(edit tally, 0, :shingled, at(9, 30))
  advance(edit tally, 1, :stripped, at(10, 0))
  advance(edit tally, 1, :repaired, at(10, 10))
  expect tally.timings.map(it => (it.chore, it.is_shared)) == [
    (:strip, false),
    (:deck, true),
    (:waterproof, true),
    (:shingle, false),
    (:strip, true),
    (:deck, false),
  ]
}

test "a shared step is timed from the last one that was finished, unless it's a tear-off" {
  var tally = morning([100, 100], 2)
  for index in [0, 1] { advance(edit tally, index, :tearing_off, at(8, 0)) }
  advance(edit tally, 0, :stripped, at(8, 50))
  advance(edit tally, 0, :repaired, at(8, 55))
  advance(edit tally, 1, :stripped, at(9, 20))
  advance(edit tally, 0, :waterproofed, at(9, 30))
  expect tally.timings.map(it => it.work / minute) == [50, 5, 80, 20]
}

test "an unshared step keeps all its time when another section is tapped Shingled" {
  var tally = morning([100, 100], 1)
  advance(edit tally, 0, :waterproofed, at(8, 0))
  advance(edit tally, 1, :repaired, at(8, 0))
  advance(edit tally, 0, :shingled, at(8, 25))
  advance(edit tally, 1, :waterproofed, at(8, 30))
  expect tally.paces().waterproof == 30 * minute
}

test "a sound deck times the check, and a rotten one times its boards" {
  var tally = morning([200, 200], 2)
  advance(edit tally, 0, :stripped, at(8, 0))
  advance(edit tally, 0, :waterproofed, at(8, 15))
  expect tally.paces().deck == 15 * minute

  advance(edit tally, 1, :stripped, at(9, 0))
  for _ in 0..2 { tally.apply(:section(1, :mark_rot(:plank))) }
  advance(edit tally, 1, :repaired, at(9, 45))
  expect tally.paces() == Paces { deck: 15 * minute, board: 30 * minute }
}

test "a slow deck check that was shared doesn't speed boards that were replaced alone" {
  var tally = morning([300, 300, 300], 4)
  for index in [0, 1] { advance(edit tally, index, :stripped, at(8, 0)) }
  for index in [0, 1] { advance(edit tally, index, :waterproofed, at(8, 30)) }
  expect tally.paces().deck == 20 * minute

  // One worker takes the usual 30 minutes for the deck, and the usual 24 for each board.
  tally.apply(:crew(1))
  advance(edit tally, 2, :stripped, at(8, 30))
  for _ in 0..2 { tally.apply(:section(2, :mark_rot(:plank))) }
  advance(edit tally, 2, :repaired, at(9, 48))
  expect tally.paces().board == 24 * minute
}

test "shingling gets the time when nothing is open" {
  var tally = morning([100, 100], 2)
  advance(edit tally, 0, :waterproofed, at(8, 30))
  advance(edit tally, 1, :tearing_off, at(9, 0))
  advance(edit tally, 1, :waterproofed, at(10, 0))
  advance(edit tally, 0, :shingled, at(10, 20))
  expect tally.paces().shingle == 100 * minute
  advance(edit tally, 1, :shingled, at(11, 30))
  expect tally.paces().shingle == 120 * minute
}

test "a new day keeps the roof, and forgets the crew and its pace" {
  var tally = morning([300], 3)
  advance(edit tally, 0, :tearing_off, at(8, 0))
  advance(edit tally, 0, :repaired, at(10, 0))
  tally.run_until(at(7, 0, day: 8))
  expect tally.sections[0].stage == :repaired
  expect (tally.crew, tally.resting, tally.paces()) == (0, 3, Paces {})

  tally.apply(:crew(3))
  advance(edit tally, 0, :waterproofed, at(7, 10, day: 8))
  expect tally.timings == []
}

test "going back for one board doesn't time the whole section" {
  var tally = morning([300], 3)
  advance(edit tally, 0, :waterproofed, at(8, 0))
  tally.apply(:section(0, :mark_rot(:plywood)))
  advance(edit tally, 0, :repaired, at(9, 0))
  advance(edit tally, 0, :waterproofed, at(9, 10))
  expect tally.paces() == Paces {}
}

test "a tear-off that runs over slows the pace before it's tapped" {
  var tally = morning([300], 3)
  advance(edit tally, 0, :tearing_off, at(8, 0))
  tally.run_until(at(8, 44))
  expect tally.paces() == Paces {}
  tally.run_until(at(9, 30))
  expect tally.paces() == Paces { strip: 90 * minute }
}

test "an overdue tear-off counts by itself if it's alone, and among all steps if it's shared" {
  is_shared = each(false, true)
  var tally = morning([300, 300, 300], 3)
  advance(edit tally, 0, :tearing_off, at(8, 0))
  advance(edit tally, 0, :stripped, at(9, 0))
  advance(edit tally, 1, :tearing_off, at(9, 0))
  advance(edit tally, 1, :stripped, at(10, 0))
  advance(edit tally, 1, :waterproofed, at(10, 0))
  if not is_shared { advance(edit tally, 0, :waterproofed, at(10, 0)) }
  advance(edit tally, 2, :tearing_off, at(10, 0))

  // C has had 150 worker-minutes, which isn't overdue at the 60 a square that A took.
  tally.run_until(if is_shared { at(11, 40) } else { at(10, 50) })
  expect tally.evidence() == tally.timings
  expect tally.paces().strip == 60 * minute

  // Now it has had 360. A took 180, and B's share was 90.
  tally.run_until(if is_shared { at(14, 0) } else { at(12, 0) })
  expect tally.paces().strip == if is_shared { 70 * minute } else { 90 * minute }
}

fn replace_at(edit tally: Tally, index: Size, board: Size, now: Stamp) {
  tally.run_until(now)
  tally.apply(:section(index, :replace_board(board)))
}

fn find_rot(edit tally: Tally, index: Size, count: Int) {
  for _ in 0..count { tally.apply(:section(index, :mark_rot(:plank))) }
}

test "boards that are worked on side by side look slow until all are tapped" {
  var tally = morning([300], 3)
  advance(edit tally, 0, :stripped, at(8, 0))
  find_rot(edit tally, 0, 3)
  for board, minutes in [72, 36, 24] {
    replace_at(edit tally, 0, board, at(8, 34))
    expect tally.paces() == Paces { board: minutes * minute }
  }
}

test "a repair so far counts only while it's slower than the finished ones" {
  var tally = morning([300, 300], 3)
  advance(edit tally, 0, :stripped, at(8, 0))
  find_rot(edit tally, 0, 1)
  advance(edit tally, 0, :waterproofed, at(8, 30))
  advance(edit tally, 1, :stripped, at(8, 30))
  find_rot(edit tally, 1, 3)

  // A's board took 60 worker-minutes. So does B's first, and its second takes 120.
  replace_at(edit tally, 1, 0, at(9, 0))
  expect tally.evidence() == tally.timings
  replace_at(edit tally, 1, 1, at(9, 40))
  expect tally.paces().board == 80 * minute
  tally.apply(:section(1, :strike_board(1)))
  expect tally.paces().board == 80 * minute
  tally.run_until(at(7, 0, day: 8))
  expect tally.paces() == Paces {}
}

type Untimed = during_tear_off | patch | begun_yesterday

test "a slow board isn't timed in a tear-off, a patch or a repair that was begun yesterday" {
  var tally = morning([3000], 3)
  match each(Untimed.during_tear_off, :patch, :begun_yesterday) {
    :during_tear_off => advance(edit tally, 0, :tearing_off, at(8, 0, day: 8))
    :patch => advance(edit tally, 0, :repaired, at(8, 0, day: 8))
    :begun_yesterday => advance(edit tally, 0, :stripped, at(8, 0))
  }

  tally.run_until(at(8, 0, day: 8))
  tally.apply(:crew(3))
  find_rot(edit tally, 0, 2)
  replace_at(edit tally, 0, 0, at(12, 0, day: 8))
  expect tally.paces() == Paces {}
}

test "a clock that's set back doesn't count the same time twice" {
  var tally = morning([300], 3)
  advance(edit tally, 0, :tearing_off, at(8, 0))
  for now in [at(9, 0), at(8, 30), at(9, 0)] { tally.run_until(now) }
  expect tally.stopwatches[0].spent == 180 * minute
}

type Small = Int where 0 <= it <= 3

// A section to work on, the crew that's short of four, and the rot that turns up if it's bare.
data Turn { index: Small, absent: Small, rot: Small }

// The whole crew does one section's next step at exactly the usual pace, and taps it on time.
fn work_steadily(edit tally: Tally, turn: Turn) {
  section = copy tally.sections[turn.index]
  squares = section.area / 100
  (goal, worker_minutes) = match section.stage {
    :old_roof => (Stage.stripped, 45 * squares)
    :stripped => (Stage.repaired, 10 * squares + 24 * turn.rot)
    :repaired => (Stage.waterproofed, 20 * squares)
    else => return
  }

  tally.apply(:crew(4 - turn.absent))
  if goal == :stripped { advance(edit tally, turn.index, :tearing_off, tally.now) }
  if goal == :repaired {
    for _ in 0..turn.rot { tally.apply(:section(turn.index, :mark_rot(:plank))) }
  }

  done = Stamp { ..tally.now, second: tally.now.second + worker_minutes * minute / tally.crew }
  advance(edit tally, turn.index, goal, done)
}

test "a crew at the usual pace is shown just that pace, in any order of work" (turns: List<Turn>) {
  var tally = morning([100, 300, 200, 200], 4)
  for turn in turns {
    work_steadily(edit tally, turn)
    expect tally.paces() == tally.usual
    expect tally.too_fast_count() == 0
  }
}

type Minutes = Int where 0 <= it <= 40

type Action =
  | count_in(Small)
  | advance(Small)
  | finish(Small)
  | find_rot(Small)
  | put_board_in(Small)
  | move_last_board(Small, Small)

// Each event is a wait and an action. That many waits still end before midnight.
type Day = List<(Minutes, Action)> where it.size <= 23

fn taps_for(action: Action, tally: Tally) -> List<Tap> {
  match action {
    :count_in(workers) => [:crew(workers)]
    :find_rot(index) => [:section(index, :mark_rot(:plank))]
    :put_board_in(index) => {
      section = tally.sections[index]
      if section.stage == :old_roof { return [] }
      [:section(index, :mark_rot(:plank)), :section(index, :replace_board(section.boards.size))]
    }
    :move_last_board(from, to) => {
      board = tally.sections[from].boards.find_last_where(it => not it.is_gone()) else return []
      if from == to or tally.sections[to].stage == :old_roof { return [] }
      [:move_board(from, board, to)]
    }
    :advance(index) => [
      :section(index, :move_to(tally.sections[index].stage.next() else return [])),
    ]
    :finish(index) => Stage.all
      .filter(stage => stage != :shingled and not tally.sections[index].stage.has_reached(stage))
      .map(stage => Tap.section(index, :move_to(stage)))
  }
}

fn later(now: Stamp, minutes: Minutes) -> Stamp {
  Stamp { ..now, second: now.second + minutes * minute }
}

fn forget_shared_steps(edit tally: Tally) {
  tally.timings.retain(timing => not timing.is_shared)
  for edit watch in tally.stopwatches {
    if watch.is_shared { watch.spent = none }
  }
}

test "no pace is faster than it would be had no shared step been timed" (day: Day) {
  var tally = morning([100, 150, 90, 200], 3)
  var forgetful = copy tally
  for (minutes, action) in day {
    now = later(tally.now, minutes)
    tally.run_until(now)
    forgetful.run_until(now)
    forget_shared_steps(edit forgetful)
    for tap in taps_for(action, tally) {
      tally.apply(tap)
      forgetful.apply(tap)

      // A shared timing takes the place of the one that stood, and is then forgotten.
      if tap is :section(index, :replace_board(_)) and forgetful.stopwatches[index].is_shared {
        forgetful.stopwatches[index].boards_so_far = none
      }
    }

    expect Chore.all.all(chore => tally.paces().of(chore) >= forgetful.paces().of(chore))
  }
}

test "a step that's under way never speeds the pace" (day: Day) {
  var tally = morning([100, 150, 90, 200], 3)
  for (minutes, action) in day {
    tally.run_until(later(tally.now, minutes))
    for tap in taps_for(action, tally) { tally.apply(tap) }
    finished = pace.learn_paces(tally.timings, tally.usual)
    expect Chore.all.all(chore => tally.paces().of(chore) >= finished.of(chore))
  }
}

// The crew's work between two events, and the sections that were open for it.
data Stretch { work: Size, open: List<Size> }

// A slow model of the README's rules, which keeps the whole day and times each step by looking
// back.
data Logbook {
  stretches: List<Stretch> = [],
  // These count the stretches that came before a section's step began, and before any step ended.
  began: List<Size> = [0, 0, 0, 0],
  last_finish: Size = 0,
  // Each section's boards since its step began, and their timing at the latest Replace.
  boards: List<Size> = [0, 0, 0, 0],
  standing: List<Timing?> = [none, none, none, none],
}

fn Logbook.time_step(self, index: Size, ends_in: Stage) -> (Int, Bool) {
  during = @stretches[@began[index]..]
  is_shared = during.any(it => it.work > 0 and it.open.any(other => other != index))
  even_share = during.sum(it => it.work / it.open.size)
  if not is_shared or ends_in == :stripped { return (even_share, is_shared) }
  (min(even_share, @stretches[@last_finish..].sum(it => it.work)), true)
}

fn deck_check(before: Tally, index: Size, is_shared: Bool) -> Int {
  counted = before.timings.filter(it => is_shared or not it.is_shared)
  pace.learn_paces(counted, before.usual).work_for(:deck, before.sections[index].area)
}

fn Logbook.replace_board(edit self, before: Tally, index: Size, is_same_second: Bool) {
  if before.sections[index].stage != :stripped or before.patched.has(index) { return }
  if is_same_second { return }
  @boards[index] += 1
  (spent, is_shared) = @time_step(index, :repaired)
  work = max(0, spent - deck_check(before, index, is_shared))
  @standing[index] = Timing { chore: :board, amount: @boards[index], work, is_shared }
}

// A board that's in counts toward the repair where it now is, if it went in after that began.
fn Logbook.move_board(edit self, before: Tally, from: Size, board: Size, to: Size) {
  :replaced(went_in) = before.sections[from].boards[board].condition else return
  for (index, change) in [(from, -1), (to, 1)] {
    is_timed = before.sections[index].stage == :stripped and not before.patched.has(index)
    if is_timed and went_in.second > before.stopwatches[index].began { @boards[index] += change }
  }
}

test "each step is timed as a logbook of the whole day would time it" (day: Day) {
  var tally = morning([100, 150, 90, 200], 3), log = Logbook {}
  for (minutes, action) in day {
    open = [Size(0), 1, 2, 3].filter(index => tally.sections[index].stage.is_open())
    log.stretches.push(Stretch { work: minutes * minute * tally.crew, open })
    tally.run_until(later(tally.now, minutes))
    for tap in taps_for(action, tally) {
      before = copy tally
      tally.apply(tap)
      if tap is :section(index, :replace_board(_)) {
        log.replace_board(before, index, tally.now.second == tally.stopwatches[index].began)
      }

      if tap is :move_board(from, board, to) { log.move_board(before, from, board, to) }
      :section(index, :move_to(stage)) = tap else continue
      if stage is :stripped | :repaired | :waterproofed and not tally.patched.has(index) {
        (work, is_shared) = log.time_step(index, stage)
        timing = tally.timings[before.timings.size]
        expect timing.is_shared == is_shared
        check = deck_check(before, index, is_shared)
        expect timing.work == if timing.chore == :board { max(0, work - check) } else { work }
      }

      (log.began[index], log.boards[index], log.standing[index]) = (log.stretches.size, 0, none)
      if stage != :tearing_off { log.last_finish = log.stretches.size }
    }

    finished = pace.learn_paces(tally.timings, tally.usual).board
    slow = log.standing.filter_map(it => it).filter(it => it.work > finished * it.amount)
    expect tally.paces().board == pace.learn_paces(tally.timings + slow, tally.usual).board
  }
}
