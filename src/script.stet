// A version of the script, and the places of its statements.

// Where a statement starts. Lines count from 1, and columns are bytes from 0, as in Python's ast.
pub data Place { line: Int, column: Int }

pub data Script {
  source: List<u8>,
  // For each statement's place in this source, its place in the original. A statement that a cut
  // made up has no entry. The original itself has no map.
  origins: Map<Place, Place>? = none,
}

// Returns where the statement at this place stood in the original.
pub fn Script.origin_of(self, place: Place) -> Place? {
  origins = @origins else return place
  origins.get(place)
}

// White space doesn't count, since every cut lays the script out afresh.
pub fn Script.size(self) -> Size { @source.count(byte => not byte.is_space()) }

expect Script { source: concat(["if x:\r\n\ty = 1\n"]) }.size() == 7
