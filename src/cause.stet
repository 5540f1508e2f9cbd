// What --keep and --exact ask of a version, on top of failing like the original.
import ./lines { Span }
import ./runner { Crash, Statement, Watch }
import ./script { Version }

// Returns what a run of the candidate has to report, for `is_kept` to judge it.
pub fn watch_for(asked: Watch, original: Crash, candidate: Version) -> Watch {
  kept = Set.of(original.kept.map(statement => statement.place))
  lines = candidate.origins.filter_map((place, origin) => {
    if kept.has(origin) { Span { first: place.line, last: place.line } } else { none }
  })

  Watch { lines, exact: asked.exact }
}

pub fn is_kept(asked: Watch, original: Crash, candidate: Version, crash: Crash) -> Bool {
  if asked.exact and (crash.message != original.message or crash.held != original.held) {
    return false
  }

  // No cut reorders statements, so the two lists pair up.
  if crash.kept.size != original.kept.size { return false }

  for index, mine in original.kept {
    if not is_unchanged(mine, candidate, crash.kept[index]) { return false }
  }

  true
}

fn is_unchanged(mine: Statement, candidate: Version, found: Statement) -> Bool {
  has_same_parent = match found.parent {
    some(parent) => mine.parent is not none and candidate.origins.get(parent) == mine.parent
    none => mine.parent is none
  }

  candidate.origins.get(found.place) == mine.place
    and found.form == mine.form
    and has_same_parent
    and found.branch == mine.branch
    and (found.ran or not mine.ran)
}
