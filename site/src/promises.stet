// The brief's promises are followed from the foreman's tap to what he's shown. Each is a function
// that makes the calls that the page would, and claims that the promise was kept. The page calls
// none of them. Each subject has a file that ends in `_promises`, where a promise is followed by
// its own lemmas, and the one here is what the others rest on.
import ./job { Entry, Job }

// The page writes a tap in the diary and replays that. It gets what the tap would have made of the
// tally, so whatever is claimed of a tap on a tally holds on the page.
pub fn recording_is_applying(job: Job, entry: Entry) -> ProofOnly<Bool> {
  claim if succeeds { result }

  var tally = job.tally_at(entry.at), after = copy job
  tally.apply(entry.tap)
  after.record(entry)
  shown = after.tally_at(entry.at)
  proof_only(identical(shown, tally))
}
