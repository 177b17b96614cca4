import ./day { minute }
import ./helpers { advance, at, morning }

// The worker-minutes that three squares need at the standard paces.
fn minutes_needed(stage: Stage, rotten: Int = 0, headway_minutes: Size = 0) -> Int {
  var tally = morning([300], 1)
  advance(edit tally, 0, stage, at(8, 0))
  for _ in 0..rotten { tally.apply(:section(0, :mark_rot(:plank))) }
  need(tally.sections[0], headway_minutes * minute, Paces {}).work() / minute
}

test "each stage leaves less to do, and shingles aren't needed to be watertight" {
  expect Stage.all.map(stage => minutes_needed(stage)) == [225, 225, 90, 60, 0, 0]
}

test "rot adds its boards, and any steps that it undoes" {
  expect Stage.all.map(stage => minutes_needed(stage, rotten: 2)) == [273, 273, 138, 138, 138, 138]
}

test "headway comes off the current step, down to its last quarter" {
  expect minutes_needed(:repaired, headway_minutes: 20) == 40
  expect minutes_needed(:repaired, headway_minutes: 500) == 15
  expect minutes_needed(:stripped, headway_minutes: 10) == 80
  expect minutes_needed(:stripped, rotten: 1, headway_minutes: 500) == 114
}
