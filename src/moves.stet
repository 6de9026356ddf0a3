// The changes that turn a chord that can't be had into a fallback. A pair's chords all get the same
// move, which keeps them as far apart as they were, with the same difference in modifiers.
import ./keys { Chord, FunctionNumber, Key, Modifiers, TypingKey }
import ./layouts { Board, Place }
import ./systems { Family }

// `Move {}` changes nothing.
pub data Move { added: Modifiers = Modifiers {}, down: i8 = 0, right: i8 = 0 }

// Returns none if the move leaves the board, or adds a modifier that's already held.
pub fn Move.apply(self, board: Board, chord: Chord) -> Chord? {
  if chord.modifiers.has_any(@added) { return none }
  Chord { modifiers: chord.modifiers.plus(@added), key: try @slide(board, chord.key) }
}

// Whether the move takes each chord of `start` to the one at the same position in `end`.
pub fn Move.leads(self, board: Board, start: [Chord], end: [Chord]) -> Bool {
  require start.size == end.size
  claim result == @takes(board, start, end)

  for i, chord in start {
    if @apply(board, chord) != end[i] { return false }
  }

  true
}

pub spec fn Move.takes(self, board: Board, start: [Chord], end: [Chord]) -> Bool {
  start.size == end.size and every i, chord in start { @apply(board, chord) == end[i] }
}

// Whether it adds no modifier but Shift, Alt and Primary, and goes no further than across a board.
pub spec fn Move.is_fallback(self, family: Family) -> Bool {
  not (if family is :mac { @added.ctrl } else { @added.meta })
    and -3 <= @down <= 3
    and -13 <= @right <= 13
}

// A key stays among its own kind, so a shortcut that works while typing never becomes a letter.
fn Move.slide(self, board: Board, key: Key) -> Key? {
  if @down == 0 and @right == 0 { return key }
  match key {
    :typing(typing) => {
      from = board.place(typing)
      :typing(try key_at(board, Int(from.row) + @down, Int(from.column) + @right))
    }
    :function(number) => if @down == 0 {
      :function(try FunctionNumber.of(number + @right))
    } else {
      none
    }
    :named(_) => none
  }
}

fn key_at(board: Board, row: Int, column: Int) -> TypingKey? {
  if row >= layouts.row_count { return none }
  place = Place { row: try u8.of(row), column: try u8.of(column) }
  TypingKey.all.first_where(key => board.place(key) == place and layouts.has_key(board, key))
}

// Returns the moves that keep the key and add modifiers, easiest first. They never add a modifier
// that applications seldom use on that system.
pub fn with_more_modifiers(family: Family) -> List<Move> {
  claim every added: Modifiers {
    if added != Modifiers {} and Move { added }.is_fallback(family) { result.has(Move { added }) }
  }

  shift = Modifiers { shift: true }
  alt = Modifiers { alt: true }
  primary = family.primary
  choices = [
    shift,
    alt,
    primary,
    primary.plus(shift),
    alt.plus(shift),
    primary.plus(alt),
    primary.plus(alt).plus(shift),
  ]
  choices.map(added => Move { added })
}

// Returns the moves to other keys, nearest first. All are tried before any with more modifiers.
pub fn to_other_keys(family: Family) -> List<Move> {
  claim every move: Move {
    if move.is_fallback(family) and (move.down != 0 or move.right != 0) { result.has(move) }
  }

  var slides = List<Move>()
  for down in -3..4 {
    for right in -13..14 {
      invariant has_slides_before(slides, family, down, right)

      if down != 0 or right != 0 { slides.push(Move { down: i8(down), right: i8(right) }) }
    }
  }

  slides.sort_by(slide => (Int(slide.down).pow(2) + Int(slide.right).pow(2), slide.down.abs()))
  slides + combined(with_more_modifiers(family), slides)
}

fn combined(additions: [Move], slides: [Move]) -> List<Move> {
  claim every move: Move {
    if additions.has(Move { added: move.added })
        and slides.has(Move { down: move.down, right: move.right }) {
      result.has(move)
    }
  }

  var all = List<Move>()
  for more in additions {
    for slide in slides { all.push(Move { ..slide, added: more.added }) }
  }

  all
}

spec fn has_slides_before(slides: [Move], family: Family, down: Int, right: Int) -> Bool {
  every move: Move {
    if move.is_fallback(family)
        and (move.down != 0 or move.right != 0)
        and (move.down < down or (move.down == down and move.right < right)) {
      slides.has(Move { down: move.down, right: move.right })
    }
  }
}

// Returns all the moves that the planner may try.
pub fn every_fallback(family: Family) -> List<Move> {
  claim every move: Move {
    if move.is_fallback(family) { result.has(move) }
  }

  [Move {}] + with_more_modifiers(family) + to_other_keys(family)
}
