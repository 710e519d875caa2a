// Sets of groves, which are the entries in the scene's `trees` that may be cut.

pub const max_groves = 16

// It has a bit for each grove, and the first grove's is the lowest.
pub data Choice { bits: u16 = 0 }

pub fn Choice.has(self, grove: Size) -> Bool {
  require grove < max_groves

  (@bits >> grove) & 1 == 1
}

pub fn Choice.plus(self, grove: Size) -> Choice {
  require grove < max_groves
  claim every other in 0..16 { result.has(other) == (other == grove or @has(other)) }

  Choice { bits: @bits | (u16(1) << grove) }
}

pub fn Choice.includes(self, other: Choice) -> Bool {
  claim result == every grove in 0..16 {
    if other.has(grove) { @has(grove) }
  }

  other.bits & ~@bits == 0
}

// Of two choices, the one with the earliest grove that the other lacks has the lower key.
pub fn Choice.sort_key(self) -> u16 { ~@bits.reverse_bits() }

// Whether it has none but this many groves.
pub spec fn Choice.is_among(self, groves: Int) -> Bool {
  every grove in 0..16 {
    if @has(grove) { grove < groves }
  }
}

// Every choice among this many groves.
pub fn all(groves: Size) -> List<Choice> {
  require groves <= max_groves
  claim every cut: Choice { result.has(cut) == cut.is_among(groves) }

  found = List.filled_by(1 << groves, bits => Choice { bits: u16(bits) })

  prove every cut: Choice {
    if cut.bits < found.size { found[cut.bits] == cut }
  }

  found
}
