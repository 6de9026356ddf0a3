// Where keys are in the picture. It's a compact keyboard, with the navigation keys in its top and
// bottom rows, so that each key has room for its commands on one sheet.
import ./keys { Key, Modifier, NamedKey }
import ./layouts { Board }
import ./systems { Family }

// Widths are in quarters of an ordinary key, and heights are in rows.
pub const width = 60
pub const height = 6

pub type Face = key(Key) | modifier(Modifier) | caps_lock
pub data Spot { face: Face, x: Int, y: Int, wide: Int = 4, tall: Int = 1 }

pub fn spots(board: Board, family: Family) -> List<Spot> {
  var all: List<Spot> = [named(:escape, 0, 0)]
  if systems.has_key(family, :insert) { all.push(named(:insert, 52, 0)) }
  all.push(named(:delete, 56, 0))
  for number in 1..=12 {
    all.push(Spot { face: :key(:function(number)), x: 4 * number, y: 0 })
  }

  for row, stagger in [0, 2, 3, 5] {
    for key in board.row(row) {
      x = stagger + 4 * Int(board.place(key).column)
      wide = if board is :ansi and key is :backslash { 6 } else { 4 }
      all.push(Spot { face: :key(:typing(key)), x, y: row + 1, wide })
    }
  }

  all + beside_typing_keys(board) + bottom_row(family)
}

fn beside_typing_keys(board: Board) -> List<Spot> {
  backspace_x = if layouts.has_key(board, :intl_yen) { 56 } else { 52 }
  left_shift_end = if layouts.has_key(board, :intl_backslash) { 5 } else { 9 }
  right_shift_x = if layouts.has_key(board, :intl_ro) { 53 } else { 49 }
  [
    Spot { ..named(:backspace, backspace_x, 1), wide: width - backspace_x },
    Spot { ..named(:tab, 0, 2), wide: 6 },
    Spot { face: :caps_lock, x: 0, y: 3, wide: 7 },
    if board is :ansi {
      Spot { ..named(:enter, 51, 3), wide: 9 }
    } else {
      Spot { ..named(:enter, 55, 2), wide: 5, tall: 2 }
    },
    Spot { face: :modifier(:shift), x: 0, y: 4, wide: left_shift_end },
    Spot { face: :modifier(:shift), x: right_shift_x, y: 4, wide: width - right_shift_x },
  ]
}

fn bottom_row(family: Family) -> List<Spot> {
  var row: List<Spot> = [Spot { ..named(:space, 12, 5), wide: 16 }]
  modifiers: [Modifier; 3] = if family is :mac {
    [:ctrl, :alt, :meta]
  } else {
    [:ctrl, :meta, :alt]
  }

  for at, modifier in modifiers {
    row.push(Spot { face: :modifier(modifier), x: 4 * at, y: 5 })
  }

  for at, key in [NamedKey.home, :end, :page_up, :page_down, :left, :up, :down, :right] {
    row.push(named(key, 28 + 4 * at, 5))
  }

  row
}

fn named(key: NamedKey, x: Int, y: Int) -> Spot { Spot { face: :key(:named(key)), x, y } }
