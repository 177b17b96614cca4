import ./helpers { advance, at, morning, outlook }

// It's 8:00, and the open section needs 100 minutes.
fn track_until(hours: Int, minutes: Int) -> Track {
  var tally = morning([400], 3)
  advance(edit tally, 0, :tearing_off, at(8, 0))
  track_for(outlook(tally, hours, minutes), 0) else panic("there's work, a crew and a deadline")
}

test "the track runs a little past the deadline, or past the work if that ends later" {
  expect track_until(11, 20).end == at(11, 28).second
  expect track_until(9, 0).end == at(9, 44).second
  expect track_until(11, 20).place_of(at(9, 44).second) == 50.0
}

test "the margin's word gets what the work leaves of the margin" {
  expect track_until(10, 0).clear_margin == (Int(at(9, 40).second), Int(at(10, 0).second))
}

test "a deadline that has passed is drawn at the start, with no margin" {
  track = track_until(7, 0)
  expect track.margin_start == track.now and track.margin_end == track.now
}

test "there's no track with nobody on the roof" {
  expect track_for(outlook(morning([400], 0), 17, 0), 0) is none
}
