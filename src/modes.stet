// Which commands can be active together.

// Where a command applies: everywhere, or while at least one of these modes is on.
pub type Scope = everywhere | in_modes(List<Text>)

pub fn Scope.mode_names(self) -> List<Text> {
  match self {
    :everywhere => []
    :in_modes(names) => names
  }
}

// There may be a line for every pair of modes, which is too many to search. So short sets are kept
// as their pairs. A longer one would have too many of those, and is kept whole.
const max_short_set = 64

// At most one mode of each pair or set is on at a time. Any other modes may be on together.
pub type Exclusions {
  pairs: Frozen<Map<Text, Set<Text>>>,  // Each mode has those that share a short set with it.
  long_sets: List<Set<Text>>,
}
  claim every a: Text {
    every b: Text { is_paired(@pairs, a, b) == is_paired(@pairs, b, a) }
  }

pub fn Exclusions.new(sets: [Set<Text>] = []) -> Exclusions {
  // Two modes are kept apart just if one of the sets has both.
  claim every a: Text {
    every b: Text {
      result.separates(a, b) == (a != b and share_a_set(sets, a, b))
    }
  }

  var pairs = Map<Text, Set<Text>>(), long_sets = List<Set<Text>>()
  for at, set in sets {
    invariant every a: Text {
      every b: Text {
        (is_paired(pairs, a, b) or share_a_set(long_sets, a, b)) == share_a_set(sets[..at], a, b)
      }
    }

    if set.size > max_short_set { long_sets.push(set) } else { add_pairs(edit pairs, set) }
  }

  Exclusions { pairs: Frozen.of(pairs), long_sets }
}

spec fn share_a_set(sets: [Set<Text>], a: Text, b: Text) -> Bool {
  any set in sets { set.has(a) and set.has(b) }
}

fn add_pairs(edit pairs: Map<Text, Set<Text>>, set: Set<Text>) {
  claim every a: Text {
    every b: Text {
      is_paired(pairs, a, b) == (is_paired(old pairs, a, b) or (set.has(a) and set.has(b)))
    }
  }

  for mode in set {
    invariant every a: Text {
      every b: Text {
        is_paired(pairs, a, b)
          == (is_paired(old pairs, a, b) or (set.has(a) and not _rest.has(a) and set.has(b)))
      }
    }

    pairs.get_or_insert(mode, Set()).add_all(set)
  }
}

fn is_paired(pairs: Map<Text, Set<Text>>, a: Text, b: Text) -> Bool {
  pairs.get(a) is some(excluded) and excluded.has(b)
}

fn Exclusions.separates(self, a: Text, b: Text) -> Bool {
  a != b and (is_paired(@pairs, a, b) or @long_sets.any(set => set.has(a) and set.has(b)))
}

pub fn Exclusions.can_overlap(self, a: Scope, b: Scope) -> Bool {
  // However the modes are switched, two commands that are both active count as overlapping.
  claim every on: List<Text> {
    if @allows(on) and a.is_active(on) and b.is_active(on) { result }
  }

  :in_modes(first) = a else return true
  :in_modes(second) = b else return true
  first.any(one => second.any(other => not @separates(one, other)))
}

// No shortcut is lost to a clash that can't happen: if two commands count as overlapping, there's a
// way to switch the modes that makes both active.
pub proof fn an_overlap_can_happen(exclusions: Exclusions, a: List<Text>, b: List<Text>) {
  require exclusions.can_overlap(:in_modes(a), :in_modes(b))

  claim any one in a {
    any other in b { exclusions.allows([one, other]) }
  }
}

// Whether the paint program can have exactly these modes on.
pub spec fn Exclusions.allows(self, on: [Text]) -> Bool {
  every a in on {
    every b in on { not @separates(a, b) }
  }
}

pub spec fn Scope.is_active(self, on: [Text]) -> Bool {
  match self {
    :everywhere => true
    :in_modes(modes) => any mode in modes { on.has(mode) }
  }
}
