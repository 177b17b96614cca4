import ./helpers { at, shed }
import ./taps { Change }

fn entry(hours: Int, change: Change) -> Entry {
  Entry { at: at(hours, 0), tap: :section(0, change) }
}

test "a tap that's made twice is recorded once" {
  var job = shed()
  job.record(entry(8, :move_to(:tearing_off)))
  job.record(entry(8, :mark_rot(:plank)))
  job.record(entry(9, :replace_board(0)))
  expect job.record(entry(9, :replace_board(0))) fails _
  expect job.diary.size == 3
}

test "taking a tap back forgets what it taught" {
  var job = shed()
  job.record(Entry { at: at(8, 0), tap: :crew(1) })
  job.record(entry(8, :move_to(:tearing_off)))
  job.record(entry(9, :move_to(:stripped)))
  expect job.tally_at(at(9, 0)).paces().strip == 2250
  expect not job.take_back(entry(8, :move_to(:tearing_off)))
  expect job.take_back(entry(9, :move_to(:stripped)))
  expect job.tally_at(at(9, 0)).paces() == Paces {}
}

test "a tap for a section that doesn't exist is passed over" {
  stray = Entry { at: at(7, 0), tap: :section(9, :mark_rot(:plank)) }
  job = Job { ..shed(), diary: [stray, entry(8, :move_to(:tearing_off))] }
  expect job.tally_at(at(9, 0)).sections.map(it => it.stage) == [:tearing_off, :old_roof]
}

test "a part that has been tapped can be resized, but not cut anew" {
  part = shed().parts[0]
  var job = Job { ..shed(), parts: [part, part, part] }
  expect job.parts_in_use() == 0
  job.record(Entry { at: at(8, 0), tap: :section(2, :mark_rot(:plank)) })
  expect job.parts_in_use() == 2
  expect job.remeasure([part]) fails CutAnew {}
  expect job.remeasure([Part { ..part, strips: 2 }, part]) fails CutAnew {}

  job.remeasure([part, Part { ..part, width: 30 }])
  expect job.tally_at(at(9, 0)).sections.map(it => (it.area, it.rotten_count()))
    == [(200, 0), (200, 0), (300, 1), (300, 0)]
}
