test "wide letters and bold ones take more room" {
  expect room_for("iiii", :regular, 100) == 113 and room_for("WWWW", :regular, 100) == 397
  expect room_for("WWWW", :bold, 100) == 445
}

test "text keeps its size if it fits, and is otherwise printed just small enough" {
  expect size_to_fit("", :bold, 13, 80) == 13.0 and size_to_fit("Anfang", :bold, 13, 80) == 13.0
  text = each("W", "ы", "改", "Schreiben").repeat(each(20, 300, 50_000))
  needed = size_to_fit(text, :bold, 13, 80) * F64(width(text, :bold)) / 100.0
  expect 72.0 < needed <= 80.0
}

test "a pile of accents is printed smaller, but a Vietnamese letter isn't" {
  expect size_to_fit("Ẩn", :regular, 13, 80) == 13.0
  expect size_to_fit("A" + "\u{301}".repeat(7), :regular, 13, 80) == 6.3
}

test "text is only shortened if it has to be, and never between a letter and its accent" {
  expect shortened("Shrink Selection", :regular, 10, 85) == "Shrink Selection"
  expect shortened("WWWWWWWWWW", :regular, 10, 85) == "WWWWWWW…"
  expect shortened("W\u{301}".repeat(10), :regular, 10, 85) == "W\u{301}".repeat(7) + "…"
}
