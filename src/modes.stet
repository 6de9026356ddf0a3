// Which commands can be active together.

// Where a command applies: everywhere, or while at least one of these modes is on.
pub type Scope = everywhere | in_modes(List<Text>)

pub fn Scope.mode_names(self) -> List<Text> {
  match self {
    :everywhere => []
    :in_modes(names) => names
  }
}

// At most one mode of each set is on at a time. Any other modes may be on together.
pub data Exclusions { sets: List<Set<Text>> = [] }

fn Exclusions.separates(self, a: Text, b: Text) -> Bool {
  a != b and @sets.any(set => set.has(a) and set.has(b))
}

pub fn Exclusions.can_overlap(self, a: Scope, b: Scope) -> Bool {
  // However the modes are switched, two commands that are both active count as overlapping.
  claim every on: List<Text> {
    if @allows(on) and a.is_active(on) and b.is_active(on) { result }
  }

  :in_modes(first) = a else return true
  :in_modes(second) = b else return true
  first.any(one => second.any(other => not @separates(one, other)))
}

// No shortcut is lost to a clash that can't happen: if two commands count as overlapping, there's a
// way to switch the modes that makes both active.
pub proof fn an_overlap_can_happen(exclusions: Exclusions, a: List<Text>, b: List<Text>) {
  require exclusions.can_overlap(:in_modes(a), :in_modes(b))

  claim any one in a {
    any other in b { exclusions.allows([one, other]) }
  }
}

// Whether the paint program can have exactly these modes on.
pub spec fn Exclusions.allows(self, on: [Text]) -> Bool {
  every set in @sets {
    every a in set {
      every b in set {
        if on.has(a) and on.has(b) { a == b }
      }
    }
  }
}

pub spec fn Scope.is_active(self, on: [Text]) -> Bool {
  match self {
    :everywhere => true
    :in_modes(modes) => any mode in modes { on.has(mode) }
  }
}
