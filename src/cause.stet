// What --keep and --exact ask of a version, on top of failing like the original.
import ./lines { Span }
import ./runner { Crash, Statement, Watch }
import ./script { Version }

// Returns what a run of the candidate has to report, for `is_kept` to judge it.
pub fn watch_for(asked: Watch, original: Crash, candidate: Version) -> Watch {
  claim result.exact == asked.exact

  kept = Set.of(original.kept.map(statement => statement.place))
  lines = candidate.origins.filter_map((place, origin) => {
    if kept.has(origin) { Span { first: place.line, last: place.line } } else { none }
  })

  Watch { lines, exact: asked.exact }
}

// Whether the candidate has each kept statement and ran it if the original did, and with --exact
// has the same message and held values. This is stated apart from `is_kept` so that one slip can't
// change both.
pub spec fn holds(asked: Watch, original: Crash, candidate: Version, crash: Crash) -> Bool {
  if asked.lines.is_empty() and not asked.exact { return true }

  crash.kept.size == original.kept.size
    and (every index, mine in original.kept { stands_for(mine, candidate, crash.kept[index]) })
    and if asked.exact {
      crash.message == original.message and crash.held == original.held
    }
}

spec fn stands_for(mine: Statement, candidate: Version, found: Statement) -> Bool {
  candidate.origins.get(found.place) == mine.place
    and (found.form, found.branch) == (mine.form, mine.branch)
    and (found.parent is none) == (mine.parent is none)
    and (if found.parent is some(parent) { candidate.origins.get(parent) == mine.parent })
    and if mine.ran { found.ran }
}

pub fn is_kept(asked: Watch, original: Crash, candidate: Version, crash: Crash) -> Bool {
  claim result == holds(asked, original, candidate, crash)

  if not asked.asks_for_cause() { return true }
  if asked.exact and (crash.message != original.message or crash.held != original.held) {
    return false
  }

  // No cut reorders statements, so the two lists pair up.
  if crash.kept.size != original.kept.size { return false }

  for index, mine in original.kept {
    if not is_unchanged(mine, candidate, crash.kept[index]) { return false }
  }

  true
}

fn is_unchanged(mine: Statement, candidate: Version, found: Statement) -> Bool {
  has_same_parent = match found.parent {
    some(parent) => mine.parent is not none and candidate.origins.get(parent) == mine.parent
    none => mine.parent is none
  }

  candidate.origins.get(found.place) == mine.place
    and found.form == mine.form
    and has_same_parent
    and found.branch == mine.branch
    and (found.ran or not mine.ran)
}
