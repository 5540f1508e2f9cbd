// The original script, the versions that cuts make of it, and the places of their statements.

// Where a statement starts. Lines count from 1, and columns are bytes from 0, as in Python's ast.
pub data Place { line: Int, column: Int }

// What a cut leaves. Its lines have moved, so it always says where its statements came from.
pub data Version {
  source: List<u8>,
  // For each statement's place in this source, its place in the original. A statement that a cut
  // made up has no entry.
  origins: Map<Place, Place>,
}

pub type Script = original(List<u8>) | cut(Version)

pub fn Script.source(self) -> [u8] {
  claim if self is :original(source) { result == source }
  claim if self is :cut(version) { result == version.source }

  match self {
    :original(source) => source
    :cut(version) => version.source
  }
}

// Returns the original's place for the statement that's at this one, unless a cut made it up.
pub fn Script.origin_of(self, place: Place?) -> Place? {
  claim if self is :original(_) or place is none { result == place }
  claim if self is :cut(version) and place is some(at) { result == version.origins.get(at) }

  match self {
    :original(_) => place
    :cut(version) => version.origins.get(try place)
  }
}

pub fn Script.size(self) -> Size { size_of(@source()) }

// White space doesn't count, since every cut lays the script out afresh.
pub fn size_of(source: [u8]) -> Size {
  claim result == source.count(byte => byte is not ' ' | '\t' | '\n' | '\r' | 0x0c)

  source.count(byte => not byte.is_space())
}

expect size_of("if x:\r\n\ty = 1\n") == 7
