// Sets of groves, which are the entries in the scene's `trees` that may be cut.

pub const max_groves = 16

// It has a bit for each grove, and the first grove's is the lowest.
pub data Choice { bits: u16 = 0 }

pub fn Choice.has(self, grove: Size) -> Bool {
  require grove < max_groves

  (@bits >> grove) & 1 == 1
}

pub fn Choice.plus(self, grove: Size) -> Choice {
  require grove < max_groves

  Choice { bits: @bits | (u16(1) << grove) }
}

pub fn Choice.includes(self, other: Choice) -> Bool { other.bits & ~@bits == 0 }
