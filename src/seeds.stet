// Decides whether a cut has taken a seed away, and so left a failure to chance. A candidate is
// compared with the best version so far, which it was cut from.
import ./runner { Crash, Seeding }
import ./script { Place, Script, Version }

// Whether the candidate may owe a draw with no seed to its cut. Each statement's seeds are counted
// apart, or a cut could make up for one that it took away by letting another be given.
pub fn is_one_lost(best: Script, best_crash: Crash, candidate: Version, crash: Crash) -> Bool {
  claim result
    == (crash.drew_unseeded
      and not (best_crash.drew_unseeded and are_kept(best, best_crash, candidate, crash)))

  if not crash.drew_unseeded { return false }
  if not best_crash.drew_unseeded { return true }

  // A cut can leave a seed where it is, and hand its draws to another generator.
  if crash.drew_past_seed and not best_crash.drew_past_seed { return true }

  left = count_seeds(:cut(candidate), crash.seedings)
  count_seeds(best, best_crash.seedings).any((origin, given) => (left.get(origin) else 0) < given)
}

// Returns how many seeds each statement of the original gave, in a run of the script.
fn count_seeds(script: Script, seedings: [Seeding]) -> Map<Place?, Int> {
  claim every origin: Place? {
    (result.get(origin) else 0) == seeds_from(origin, script, seedings)
  }

  var counts = Map<Place?, Int>()
  for index, call in seedings {
    invariant every origin: Place? {
      (counts.get(origin) else 0) == seeds_from(origin, script, seedings[..index])
    }

    counts.get_or_insert(script.origin_of(call.place), 0) += call.seeds
  }

  counts
}

// Whether each statement gave as many seeds in this run of the candidate as in the best version,
// and unseeded draws only came after a seed if they did so there. This is stated apart from
// `is_one_lost` so that one slip can't change both.
pub spec fn are_kept(best: Script, best_crash: Crash, candidate: Version, crash: Crash) -> Bool {
  (best_crash.drew_past_seed or not crash.drew_past_seed) and every origin: Place? {
    seeds_from(origin, :cut(candidate), crash.seedings)
      >= seeds_from(origin, best, best_crash.seedings)
  }
}

spec fn seeds_from(origin: Place?, script: Script, seedings: [Seeding]) -> Int {
  seedings.sum(call => if script.origin_of(call.place) == origin { call.seeds } else { 0 })
}
