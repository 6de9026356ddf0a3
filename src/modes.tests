fn tools() -> Exclusions {
  Exclusions { sets: [Set.of(["brush", "eraser", "text"]), Set.of(["text", "mask"])] }
}

fn scope(modes: Str) -> Scope { :in_modes(modes.words().map(mode => "{mode}")) }

test "modes of one set never overlap" {
  expect not tools().can_overlap(scope("brush"), scope("eraser text"))
  expect not tools().can_overlap(scope("mask"), scope("text"))
}

test "a mode overlaps itself, and any mode that no set parts it from" {
  expect tools().can_overlap(scope("brush eraser"), scope("eraser text"))
  expect tools().can_overlap(scope("brush"), scope(each("mask", "unlisted")))
}

test "a command that applies everywhere overlaps all others" {
  expect tools().can_overlap(:everywhere, scope("brush"))
  expect tools().can_overlap(scope("brush"), :everywhere)
  expect tools().can_overlap(:everywhere, :everywhere)
}
