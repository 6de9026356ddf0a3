// Layouts, keyboards and chords for tests.
import ./keyboards { Keyboard }
import ./keys { Chord }
import ./layouts { Board, Layout, Level }
import ./shortcuts { Shortcut }
import ./systems { Family, Reservation, System }

pub fn letter(text: Str) -> Shortcut {
  shortcuts.parse(text, :letter) catch e { panic("{e.message}") }
}

pub fn position(text: Str) -> Shortcut {
  shortcuts.parse(text, :position) catch e { panic("{e.message}") }
}

// The key is named by its US position.
pub fn chord(text: Str) -> Chord {
  shortcut = position(text)
  :position(key) = shortcut.target else panic("a position was asked for")
  Chord { modifiers: shortcut.held.modifiers, key }
}

pub fn keyboard(family: Family, take layout: Layout, reserved: [Shortcut] = []) -> Keyboard {
  reservations = reserved.map(shortcut => Reservation.shortcut(shortcut))
  Keyboard {
    system: System { id: family.name, title: family.name, family, reserved: reservations },
    layout,
  }
}

// Each line has a key and its word, as in "Ctrl Strg".
pub fn calling(take layout: Layout, lines: [Str]) -> Layout {
  for line in lines {
    [code, word] = line.words().list() else panic("a line has a key and a word")
    layout.set_word(code, word) catch e { panic("{e.message}") }
  }

  layout
}

// Each text has a line for each row.
fn from_rows(id: Str, board: Board, plain: Str, shifted: Str, alt_gr: Str = "") -> Layout {
  var built = Layout { id, title: id, board }
  for (level, text) in [(Level.plain, plain), (Level.shifted, shifted), (Level.alt_gr, alt_gr)] {
    for row, line in text.lines() {
      built.set_row(row, level, line.words().list()) catch e { panic("{e.message}") }
    }
  }

  built
}

pub fn us() -> Layout {
  from_rows(
    "us",
    :ansi,
    """
      ` 1 2 3 4 5 6 7 8 9 0 - =
      q w e r t y u i o p [ ] \\
      a s d f g h j k l ; '
      z x c v b n m , . /
      """,
    """
      ~ ! @ # $ % ^ & * ( ) _ +
      Q W E R T Y U I O P \{ } |
      A S D F G H J K L : "
      Z X C V B N M < > ?
      """,
  )
}

pub fn french() -> Layout {
  from_rows(
    "fr",
    :iso,
    """
      ² & é " ' ( - è _ ç à ) =
      a z e r t y u i o p (^) $
      q s d f g h j k l m ù *
      < w x c v b n , ; : !
      """,
    """
      -- 1 2 3 4 5 6 7 8 9 0 ° +
      A Z E R T Y U I O P (¨) £
      Q S D F G H J K L M % µ
      > W X C V B N ? . / §
      """,
    """
      -- -- (~) # \{ [ | (`) \\ ^ @ ] }
      -- -- € -- -- -- -- -- -- -- -- ¤
      """,
  )
}

// On a European board, it has two backslash keys.
pub fn russian() -> Layout {
  from_rows(
    "ru",
    :iso,
    """
      ё 1 2 3 4 5 6 7 8 9 0 - =
      й ц у к е н г ш щ з х ъ
      ф ы в а п р о л д ж э \\
      \\ я ч с м и т ь б ю .
      """,
    """
      Ё ! " № ; % : ? * ( ) _ +
      Й Ц У К Е Н Г Ш Щ З Х Ъ
      Ф Ы В А П Р О Л Д Ж Э /
      / Я Ч С М И Т Ь Б Ю ,
      """,
  )
}

// The ergonomic layout is Latin, but has no easy Q, W, X or Y.
pub fn latvian() -> Layout {
  from_rows(
    "lv",
    :ansi,
    """
      ` 1 2 3 4 5 6 7 8 9 0 - f
      ū g j r m v n z ē č ž h ķ
      š u s i l d a t e c (´)
      ņ b ī k p o ā , . ļ
      """,
    """
      ? ! « » $ % / & × ( ) _ F
      Ū G J R M V N Z Ē Č Ž H Ķ
      Š U S I L D A T E C °
      Ņ B Ī K P O Ā ; : Ļ
      """,
  )
}
