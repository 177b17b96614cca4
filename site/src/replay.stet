// A diary as one wait and one tap after another, for the claims. The page calls none of this. To a
// proof, each optional here is none only if the tally's code panics.
import ./day { Stamp }
import ./job { Entry }
import ./pace { Paces }
import ./roof { Part }
import ./tally { Tally }
import ./taps { Tap }

pub spec fn replayed(parts: [Part], usual: Paces, diary: [Entry], now: Stamp) -> Tally? {
  first = try untouched(parts, usual, diary.first()?.at else now)
  waited(try after_taps(first, diary), now)
}

pub spec fn after_taps(first: Tally, diary: [Entry]) -> Tally? {
  last = diary.last() else return first
  tapped(try waited(try after_taps(first, diary[..diary.size - 1]), last.at), last.tap)
}

fn untouched(parts: [Part], usual: Paces, now: Stamp) -> Tally? {
  Tally(roof.lay_out(parts).facets.map(facet => facet.area), usual, now)
}

fn waited(take tally: Tally, now: Stamp) -> Tally? {
  tally.run_until(now)
  tally
}

fn tapped(take tally: Tally, tap: Tap) -> Tally? {
  tally.apply(tap) catch _ {}
  tally
}
