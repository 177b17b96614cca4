// How fast the crew works. Work is counted in worker-seconds, so a pace holds for any size of crew.
import json { Json }
import ./day { minute }
import ./pace_rules {
  Total, are_learned_from, counted, counts, done_alone, learned, pace_for, pace_shown_by, unit_of,
}

// Roofers count area in squares of 100 square feet.
pub const square = 100

// A pace is the work that one square or one board takes. `unit_size` is the amount in that unit.
pub table Chore | label: Str          | unit_size: Int {
  strip         | "Stripping"         | square
  deck          | "Checking the deck" | square
  board         | "Replacing boards"  | 1
  waterproof    | "Waterproofing"     | square
  shingle       | "Shingling"         | square
}

pub type Pace = Int where it >= minute

pub data Paces {
  strip: Pace = 45 * minute,
  deck: Pace = 10 * minute,
  board: Pace = 24 * minute,
  waterproof: Pace = 20 * minute,
  shingle: Pace = 80 * minute,
}

Paces is Json

pub fn Paces.of(self, chore: Chore) -> Pace {
  claim result == pace_for(chore, self)

  match chore {
    :strip => @strip
    :deck => @deck
    :board => @board
    :waterproof => @waterproof
    :shingle => @shingle
  }
}

pub fn Paces.set(edit self, chore: Chore, pace: Pace) {
  claim every other: Chore {
    @of(other) == if other == chore { pace } else { old @of(other) }
  }

  match chore {
    :strip => @strip = pace
    :deck => @deck = pace
    :board => @board = pace
    :waterproof => @waterproof = pace
    :shingle => @shingle = pace
  }
}

// The work in so many square feet or boards, rounded up.
pub fn Paces.work_for(self, chore: Chore, amount: Int) -> Int {
  (@of(chore) * amount).ceil_div(chore.unit_size)
}

// A finished step, and the work that went into it. It's shared if another section was open during
// any of that work, and then the work is a guess, since the taps can't tell who worked where.
pub data Timing { chore: Chore, amount: Size, work: Size, is_shared: Bool = false }

// A step that seems three times as fast as usual was most likely tapped while catching up.
pub fn Timing.is_believable(self, usual: Paces) -> Bool {
  claim result == counts(self, @chore, usual)

  @work * 3 >= usual.work_for(@chore, @amount)
}

pub fn unshared(timings: [Timing]) -> List<Timing> {
  timings.filter(timing => not timing.is_shared)
}

// The believable timings of one chore, added up.
pub fn total_timing(timings: [Timing], chore: Chore, usual: Paces) -> Timing {
  claim result.chore == chore
  claim Total { amount: result.amount, work: result.work } == counted(timings, chore, usual)

  steps = timings.filter(timing => timing.chore == chore and timing.is_believable(usual))
  proof filter_same(
    timings,
    it => it.chore == chore and it.is_believable(usual),
    it => counts(it, chore, usual),
  )
  Timing { chore, amount: steps.sum(it => it.amount), work: steps.sum(it => it.work) }
}

pub fn learn_paces(timings: [Timing], usual: Paces) -> Paces {
  claim are_learned_from(result, timings, usual)
  claim every chore: Chore { result.of(chore) == todays_pace(timings, chore, usual) }

  var paces = usual
  for chore in Chore.all { paces.set(chore, todays_pace(timings, chore, usual)) }
  paces
}

// A section that only waits takes a share of the time, so shared steps may only slow the pace.
fn todays_pace(timings: [Timing], chore: Chore, usual: Paces) -> Pace {
  claim result == learned(timings, chore, usual)

  // The crew is never taken to be faster than it was timed.
  spec timed = counted(timings, chore, usual)
  claim timed.amount == 0 or result * timed.amount >= timed.work * chore.unit_size

  // Nor faster than it was timed with one section open, or than usual if it never was.
  spec alone = counted(done_alone(timings), chore, usual)
  claim if alone.amount == 0 {
    result >= usual.of(chore)
  } else {
    result * alone.amount >= alone.work * chore.unit_size
  }

  // Shared steps never make it look faster than it would without them.
  claim result >= pace_shown_by(alone, unit_of(chore), usual.of(chore))

  // It's taken to be slower than usual only as far as one of the two timings shows.
  claim result <= usual.of(chore)
    or (result - 1) * timed.amount < timed.work * chore.unit_size
    or (result - 1) * alone.amount < alone.work * chore.unit_size

  from_all = learn_pace(total_timing(timings, chore, usual), usual.of(chore))
  from_unshared = learn_pace(total_timing(unshared(timings), chore, usual), usual.of(chore))
  max(from_all, from_unshared)
}

// The usual pace counts for as much as this many timed units.
const usual_weight = 2

// A slow day is believed at once. A fast one has to outweigh the usual pace, so that one lucky
// porch doesn't open the whole house.
fn learn_pace(timed: Timing, usual: Pace) -> Pace {
  spec unit = timed.chore.unit_size
  claim result
    == pace_shown_by(Total { amount: timed.amount, work: timed.work }, unit_of(timed.chore), usual)
  claim if timed.amount == 0 { result == usual }

  // The pace is never faster than the timing, nor slower than both that and the usual one.
  claim if timed.amount > 0 { result * timed.amount >= timed.work * unit }

  claim result <= usual or (result - 1) * timed.amount < timed.work * unit

  if timed.amount == 0 { return usual }
  unit_size = timed.chore.unit_size
  measured = (timed.work * unit_size).ceil_div(timed.amount)
  if measured >= usual { return measured }
  blended = ((timed.work + usual * usual_weight) * unit_size).ceil_div(
    timed.amount + unit_size * usual_weight
  )
  max(blended, minute)
}
