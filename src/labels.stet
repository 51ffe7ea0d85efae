// Subject labels, and the rule for when they keep two entries apart.

// The labels of one entry. An entry with none may be about anything.
pub type Labels = List<Text>

// Sorts the names and drops repeats, so that the same labels always compare equal.
pub fn of(take names: List<Text>) -> Labels {
  names.sort()
  names.dedup()
  names
}

// Two entries conflict when each has a label that the other lacks.
pub fn conflict(a: [Text], b: [Text]) -> Bool {
  claim result == ((any name in a { not b.has(name) }) and (any name in b { not a.has(name) }))

  // Labeled entries that have no subject in common always conflict.
  claim if a.size > 0 and b.size > 0 and (every name in a { not b.has(name) }) { result }

  a.any(name => not b.has(name)) and b.any(name => not a.has(name))
}

pub spec fn never_conflict(sets: [Labels]) -> Bool {
  every a in sets {
    every b in sets { not conflict(a, b) }
  }
}

// The labels of a group of entries, no two of which conflict. It keeps each entry's labels apart,
// since a union would let [law, tax] bring [law] and [tax] together.
pub type Agreement { pub readonly members: List<Labels> = [] }
  claim every a in @members {
    every b in @members { not conflict(a, b) }
  }

pub fn Agreement.new() -> Agreement {
  claim result.members.is_empty()

  Agreement {}
}

pub fn Agreement.admits(self, labels: Labels) -> Bool {
  claim result == every member in @members { not conflict(member, labels) }

  @members.all(member => not conflict(member, labels))
}

pub fn Agreement.add(edit self, labels: Labels) {
  proved require @admits(labels)
  claim @members == if (old @members).has(labels) { old @members } else { old @members + [labels] }

  if not @members.has(labels) { @members.push(labels) }
}

pub fn Agreement.admits_all(self, other: Agreement) -> Bool {
  other.members.all(member => @admits(member))
}

pub fn Agreement.add_all(edit self, other: Agreement) {
  proved require @admits_all(other)
  claim every member in old @members { @members.has(member) }
  claim every member in other.members { @members.has(member) }

  for member in other.members { @add(member) }
}

// Returns every label that a member has.
pub fn Agreement.all(self) -> Labels {
  claim every name: Text {
    result.has(name) == any member in @members { member.has(name) }
  }

  of(@members.flat_map(member => copy member))
}
