fn regular(size: Int) -> Style { Style { size } }

fn bold(size: Int) -> Style { Style { size, weight: :bold } }

test "wide letters and bold ones take more room" {
  expect regular(100).room_for("iiii") == 113 and regular(100).room_for("WWWW") == 397
  expect bold(100).room_for("WWWW") == 445
}

test "text keeps its size if it fits, and is otherwise printed just small enough" {
  expect bold(13).size_to_fit("", 80) == 13.0 and bold(13).size_to_fit("Anfang", 80) == 13.0
  text = each("W", "ы", "改", "Schreiben").repeat(each(20, 300, 50_000))
  needed = bold(13).size_to_fit(text, 80) * F64(width(text, :bold)) / 100.0
  expect 72.0 < needed <= 80.0
}

test "a pile of accents is printed smaller, but a Vietnamese letter isn't" {
  expect regular(13).size_to_fit("Ẩn", 80) == 13.0
  expect regular(13).size_to_fit("A" + "\u{301}".repeat(7), 80) == 6.3
}

test "text is only shortened if it has to be, and never between a letter and its accent" {
  expect regular(10).shortened("Shrink Selection", 85) == "Shrink Selection"
  expect regular(10).shortened("WWWWWWWWWW", 85) == "WWWWWWW…"
  expect regular(10).shortened("W\u{301}".repeat(10), 85) == "W\u{301}".repeat(7) + "…"
}
