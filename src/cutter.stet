// Proposes cuts to a script's syntax tree. cutter.py answers the port, with a module in cuts/ for
// each kind.
import ./script { Place, Script, Version }

pub type Kind = comments | drop | unwrap | shorten | simplify | inline

// The cuts of one kind are in the order of their positions. A cut disturbs few of the positions
// around it, so a search can go on from where it was.
pub type Position = List<Int>

pub data Candidate { version: Version, description: Text, position: Position }

pub port Cutter {
  // Makes the first cut whose position is `start` or later, if there is one. To save time, it
  // passes over those that would change or move a statement whose origin is in `kept`.
  next_cut(script: Script, kind: Kind, start: Position, kept: [Place]) readonly within forever
    -> Candidate?
}

// Returns the earliest start that leaves out the cut at this position.
pub fn just_after(position: Position) -> Position { position + [0] }
