// Layouts, keyboards, chords and groups for tests.
import ./description
import ./groups { Command, Group, Preference }
import ./keyboards { Keyboard }
import ./keys { Chord }
import ./layouts { Layout }
import ./outline { Source }
import ./shortcuts { Shortcut }
import ./systems { Family, Reservation, System }

pub fn letter(text: Str) -> Shortcut {
  shortcuts.parse(text, :letter) catch e { panic("{e.message}") }
}

pub fn position(text: Str) -> Shortcut {
  shortcuts.parse(text, :position) catch e { panic("{e.message}") }
}

// The key is named by its US position.
pub fn chord(text: Str) -> Chord {
  shortcut = position(text)
  :position(key) = shortcut.target else panic("a position was asked for")
  Chord { modifiers: shortcut.held.modifiers, key }
}

// The commands' names and the modes are parted by spaces. Each preference has a shortcut for each
// command, and follows their letters unless it begins with "position".
pub fn group(ids: Str, preferences: [Str] = [], in_modes: Str = "") -> Group {
  Group {
    commands: ids.words().map(id => Command { id, title: id }),
    scope: if in_modes == "" {
      :everywhere
    } else {
      :in_modes(in_modes.words().map(mode => "{mode}"))
    },
    preferences: preferences.map(preference),
  }
}

fn preference(text: Str) -> Preference {
  if text.strip_prefix("position ") is some(positions) {
    return Preference { shortcuts: positions.words().map(word => position(word)) }
  }

  Preference { shortcuts: text.words().map(word => letter(word)) }
}

pub fn keyboard(family: Family, take layout: Layout, reserved: [Shortcut] = []) -> Keyboard {
  reservations = reserved.map(shortcut => Reservation.shortcut(shortcut))
  Keyboard {
    system: System { id: family.name, title: family.name, family, reserved: reservations },
    layout,
  }
}

// Each line has a key and its word, as in "Ctrl Strg".
pub fn calling(take layout: Layout, lines: [Str]) -> Layout {
  for line in lines {
    [code, word] = line.words().list() else panic("a line has a key and a word")
    layout.set_word(code, word) catch e { panic("{e.message}") }
  }

  layout
}

// Layouts as a description gives them. Tests vary one by replacing a part, or by adding lines.
pub const us_text = """
  layout us ansi English
    keys  ` 1 2 3 4 5 6 7 8 9 0 - =
    shift ~ ! @ # $ % ^ & * ( ) _ +
    keys  q w e r t y u i o p [ ] \\
    shift Q W E R T Y U I O P \{ } |
    keys  a s d f g h j k l ; '
    shift A S D F G H J K L : "
    keys  z x c v b n m , . /
    shift Z X C V B N M < > ?
  """

pub const french_text = """
  layout fr iso French
    keys  ² & é " ' ( - è _ ç à ) =
    shift -- 1 2 3 4 5 6 7 8 9 0 ° +
    altgr -- -- (~) # \{ [ | (`) \\ ^ @ ] }
    keys  a z e r t y u i o p (^) $
    shift A Z E R T Y U I O P (¨) £
    altgr -- -- € -- -- -- -- -- -- -- -- ¤
    keys  q s d f g h j k l m ù *
    shift Q S D F G H J K L M % µ
    keys  < w x c v b n , ; : !
    shift > W X C V B N ? . / §
  """

pub const german_text = """
  layout de iso German
    keys  (^) 1 2 3 4 5 6 7 8 9 0 ß (´)
    keys  q w e r t z u i o p ü +
    shift Q W E R T Z U I O P Ü *
    altgr @ -- € -- -- -- -- -- -- -- -- ~
    keys  a s d f g h j k l ö ä #
    shift A S D F G H J K L Ö Ä '
    keys  < y x c v b n m , . -
    shift > Y X C V B N M ; : _
  """

// On a European board, it has two backslash keys.
const russian_text = """
  layout ru iso Russian
    keys  ё 1 2 3 4 5 6 7 8 9 0 - =
    shift Ё ! " № ; % : ? * ( ) _ +
    keys  й ц у к е н г ш щ з х ъ
    shift Й Ц У К Е Н Г Ш Щ З Х Ъ
    keys  ф ы в а п р о л д ж э \\
    shift Ф Ы В А П Р О Л Д Ж Э /
    keys  \\ я ч с м и т ь б ю .
    shift / Я Ч С М И Т Ь Б Ю ,
  """

// The ergonomic layout is Latin, but has no easy Q, W, X or Y.
const latvian_text = """
  layout lv ansi Latvian
    keys  ` 1 2 3 4 5 6 7 8 9 0 - f
    shift ? ! « » $ % / & × ( ) _ F
    keys  ū g j r m v n z ē č ž h ķ
    shift Ū G J R M V N Z Ē Č Ž H Ķ
    keys  š u s i l d a t e c (´)
    shift Š U S I L D A T E C °
    keys  ņ b ī k p o ā , . ļ
    shift Ņ B Ī K P O Ā ; : Ļ
  """

// Returns a layout's text without its shift or altgr lines.
pub fn without(keyword: Str, text: Str) -> Text {
  text.lines().filter(line => not line.trim().starts_with(keyword)).join("\n")
}

// Returns a layout's text with a call line for each of these, such as "Ctrl Strg", from line 2 on.
pub fn with_calls(text: Str, calls: [Str]) -> Text {
  lines = text.lines()
  lines[0] + calls.map(call => "\n  call {call}").join("") + "\n" + lines[1..].join("\n")
}

// Its title is its name, which leaves a picture's heading short.
fn read_layout(text: Str) -> Layout {
  source = Source { name: "sample", text: "{text}\nsystem any linux Any" }
  described = description.parse([source]) catch e { panic("{e.message}") }
  Layout { ..described.layouts[0], title: described.layouts[0].id }
}

pub fn us() -> Layout { read_layout(us_text) }

pub fn french() -> Layout { read_layout(french_text) }

pub fn russian() -> Layout { read_layout(russian_text) }

pub fn latvian() -> Layout { read_layout(latvian_text) }
