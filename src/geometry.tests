test "each key that the board and the system have is drawn once" {
  board = each(Board.all)
  family = each(Family.all)
  drawn = spots(board, family)
  for key in keys.all_keys() {
    is_missing = (key is :typing(typing) and not layouts.has_key(board, typing))
      or (family is :mac and key == :named(:insert))
    expect drawn.count(spot => spot.face == :key(key)) == if is_missing { 0 } else { 1 }
  }
}

test "keys stay inside the keyboard, and don't overlap" {
  var covered = Set<(Int, Int)>()
  for spot in spots(each(Board.all), each(Family.all)) {
    for x in spot.x..spot.x + spot.wide {
      for y in spot.y..spot.y + spot.tall {
        expect 0 <= x < width and 0 <= y < height and not covered.has((x, y))
        covered.add((x, y))
      }
    }
  }
}

test "the modifiers beside the space bar are in their system's order" {
  family = each(Family.all)
  drawn = spots(:ansi, family).filter(spot => spot.y == height - 1).sorted_by(spot => spot.x)
  ctrl = Face.modifier(:ctrl)
  alt = Face.modifier(:alt)
  meta = Face.modifier(:meta)
  expect drawn[..3].map(spot => spot.face)
    == if family is :mac { [ctrl, alt, meta] } else { [ctrl, meta, alt] }
}
