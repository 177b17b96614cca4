// A crew that keeps a steady pace and taps on time, but works in any order. It knows what it has
// really done, so it judges the page without any of the page's rules.
import ./day { Stamp, minute }
import ./deadline { Limits }
import ./forecast { forecast }
import ./helpers { morning }
import ./pace { Chore }
import ./tally { Tally }
import ./taps { Change }

type Few = Int where 0 <= it <= 2

// What the crew does at one section, before it goes on to any other.
data Visit { index: Few, found: Few, replaced: Few, struck_out: Few, finishes_step: Bool }

// That many visits still end before midnight.
type Day = List<Visit> where it.size <= 30

// `done` has the worker-minutes that have gone into each section's step, apart from its boards.
data Site { tally: Tally, done: List<Int> = [0, 0, 0], board_minutes: Int = 24 }

fn Site.new() -> Site { Site { tally: morning([100, 300, 200], 3) } }

fn Site.carry_out(edit self, visit: Visit) {
  index = visit.index
  if @tally.sections[index].stage == :old_roof { @tap(index, :move_to(:tearing_off)) }
  for _ in 0..visit.found { @tap(index, :mark_rot(:plank)) }
  for _ in 0..visit.replaced {
    board = @tally.sections[index].boards.find_where(it => it.is_rotten()) else break
    @spend(@board_minutes)
    @tap(index, :replace_board(board))
  }

  for _ in 0..visit.struck_out {
    @tap(index, :mark_rot(:plank))
    @tap(index, :strike_board(@tally.sections[index].boards.size - 1))
  }

  @work_on_step(index, visit.finishes_step)
}

// If it doesn't finish the step, it does half of what's left.
fn Site.work_on_step(edit self, index: Few, finishes: Bool) {
  section = copy @tally.sections[index]
  (goal, minutes_a_square) = match section.stage {
    :tearing_off => (Change.move_to(:stripped), 45)
    :stripped => (Change.move_to(:repaired), 10)
    :repaired => (Change.move_to(:waterproofed), 20)
    else => return
  }

  left = minutes_a_square * section.area / 100 - @done[index]
  if not finishes {
    @spend(left / 2)
    @done[index] += left / 2
    return
  }

  @spend(left)
  if section.stage == :stripped { @spend(@board_minutes * section.rotten_count()) }
  @tap(index, goal)
}

fn Site.spend(edit self, worker_minutes: Int) {
  second = @tally.now.second + worker_minutes * minute / @tally.crew
  @tally.run_until(Stamp { ..@tally.now, second })
}

fn Site.tap(edit self, index: Few, change: Change) {
  stage = @tally.sections[index].stage
  @tally.apply(:section(index, change))

  // A step starts from nothing, whether the section has gone forward or rot has sent it back.
  if @tally.sections[index].stage != stage { @done[index] = 0 }
}

// The worker-minutes that it will really take to cover what's open.
fn Site.minutes_left(self) -> Int {
  var minutes = 0
  for i, section in @tally.sections {
    minutes_a_square = match section.stage {
      :tearing_off => 75
      :stripped => 30
      :repaired => 20
      else => continue
    }

    minutes += minutes_a_square * section.area / 100
      + @board_minutes * section.rotten_count()
      - @done[i]
  }

  minutes
}

test "the crew is never taken for faster than it is" (day: Day) {
  var site = Site()
  for visit in day {
    site.carry_out(visit)
    (paces, usual) = (site.tally.paces(), site.tally.usual)
    expect Chore.all.filter(chore => paces.of(chore) < usual.of(chore)) == []
  }
}

test "the open work is never put at less than the crew has left to do" (day: Day) {
  var site = Site()
  for visit in day {
    site.carry_out(visit)
    expect forecast(site.tally, Limits {}).exposed >= site.minutes_left() * minute
  }
}

type SlowMinutes = Int where 24 <= it <= 120
type Rotten = Int where 1 <= it <= 6

test "once a slow board is in, the work left is exactly what it takes at that rate" (
  board_minutes: SlowMinutes,
  rotten: (Rotten, Rotten, Rotten),
) {
  var site = Site { ..Site(), board_minutes }
  for index, count in [rotten.0, rotten.1, rotten.2] {
    site.tap(index, :move_to(:tearing_off))
    site.work_on_step(index, true)

    // The deck is checked first, and each board is found only when the one before it is in.
    site.spend(site.tally.sections[index].area / 10)
    site.tap(index, :mark_rot(:plank))
    for board in 0..count {
      site.spend(board_minutes)
      site.tap(index, :replace_board(board))
      if board + 1 < count { site.tap(index, :mark_rot(:plank)) }
      expect forecast(site.tally, Limits {}).exposed == site.minutes_left() * minute
    }

    site.tap(index, :move_to(:repaired))
    site.work_on_step(index, true)
  }
}
