fn tools() -> Exclusions {
  Exclusions([Set.of(["brush", "eraser", "text"]), Set.of(["text", "mask"])])
}

fn scope(modes: Str) -> Scope { :in_modes(modes.words().map(mode => "{mode}")) }

test "modes of one set never overlap" {
  expect not tools().can_overlap(scope("brush"), scope("eraser text"))
  expect not tools().can_overlap(scope("mask"), scope("text"))
}

test "a mode overlaps itself, and any mode that no set parts it from" {
  expect tools().can_overlap(scope("brush eraser"), scope("eraser text"))
  expect tools().can_overlap(scope("brush"), scope(each("mask", "unlisted")))
}

test "a command that applies everywhere overlaps all others" {
  expect tools().can_overlap(:everywhere, scope("brush"))
  expect tools().can_overlap(scope("brush"), :everywhere)
  expect tools().can_overlap(:everywhere, :everywhere)
}

type Mode = Int where 0 <= it < 71
type LineLength = Int where 2 <= it <= 71

// A line has every few modes, counting around from its first.
test "two modes overlap unless a line of any length has both" (lines: [(Mode, Mode, LineLength)]) {
  sets = lines.map(((first, step, length)) => {
    Set.of(List.filled_by(length, at => "{(first + at * step) % 71}"))
  })

  exclusions = Exclusions(sets)
  for a in 0..71 {
    for b in 0..71 {
      is_parted = a != b and sets.any(set => set.has("{a}") and set.has("{b}"))
      expect exclusions.can_overlap(scope("{a}"), scope("{b}")) == not is_parted
    }
  }
}
