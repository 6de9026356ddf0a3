import ./layouts { Keycap, Layout }
import ./samples { calling, chord, french, keyboard, russian, us }

test "a label is written as the system's menus write it" {
  everything = chord("Meta+Shift+Alt+Ctrl+F2")
  expect label(keyboard(:windows, us()), everything) == "Ctrl+Alt+Shift+Win+F2"
  expect label(keyboard(:linux, us()), everything) == "Ctrl+Alt+Shift+Super+F2"
  expect label(keyboard(:mac, us()), everything) == "⌃⌥⇧⌘F2"
}

test "a label names the key that's under the finger" {
  expect label(keyboard(:windows, french()), chord("Ctrl+W")) == "Ctrl+Z"
  expect label(keyboard(:windows, french()), chord("Ctrl+Shift+1")) == "Ctrl+Shift+&"
  expect label(keyboard(:mac, russian()), chord("Meta+Z")) == "⌘Я"
  expect label(keyboard(:linux, french()), chord("[")) is none
}

test "a layout's words replace the usual ones, but not a Mac's signs" {
  layout = calling(us(), ["Meta Logo", "Shift Umschalt", "Ctrl Strg", "Delete Entf", "Home Pos1"])
  everything = chord("Meta+Shift+Alt+Ctrl+Delete")
  expect label(keyboard(each(Family.windows, Family.linux), layout), everything)
    == "Strg+Alt+Umschalt+Logo+Entf"
  expect label(keyboard(:mac, layout), everything) == "⌃⌥⇧⌘⌦"
  expect label(keyboard(each(Family.all), layout), chord("Home")) == "Pos1"
  expect label(keyboard(each(Family.all), layout), chord("PageUp")) == "PgUp"
}

test "no two chords have the same label, even if keys type a Mac's signs" {
  var odd = us()
  odd.set_row(3, :plain, "⌃ ⌥ ⇧ ⌘ + F C ⌫ ⌦ ↩".words().list())
  family = each(Family.all)

  // Each comes with how many of its typing keys aren't dead or twins.
  layouts = [
    (us(), 47),
    (french(), 47),
    (russian(), 46),
    (odd, if family is :mac { 42 } else { 45 }),
  ]
  (layout, typing_keys) = layouts[each(0..4)]
  other_keys = if family is :mac { 26 } else { 27 }
  tried = keyboard(family, layout)
  var seen = Set<Text>()
  for key in keys.all_keys() {
    for bits in 0..16 {
      modifiers = Modifiers {
        ctrl: (bits & 1) != 0,
        alt: (bits & 2) != 0,
        shift: (bits & 4) != 0,
        meta: (bits & 8) != 0,
      }

      text = label(tried, Chord { modifiers, key }) else continue
      expect not seen.has(text)
      seen.add(text)
    }
  }

  expect seen.size == (typing_keys + other_keys) * 16
}

test "of all the characters that a key may type, just the marks and AM come after a dotted circle" {
  ranges = unicode.category_ranges("M") else panic("M is a category")
  var marks = Set.of([0x0e33, 0x0eb3])
  for range in ranges.chunks(2) {
    for code in range[0]..=range[1] { marks.add(code) }
  }

  var tried = keyboard(:windows, Layout { id: "one", title: "One" })
  pressed = chord("Ctrl+A")
  for code in 0..=0x10ffff {
    character = Char.of(u32(code)) else continue
    tried.layout.keycaps[:key_a] = Keycap { plain: :symbol(character) }
    expect label(tried, pressed)
      == if character.is_space() or unicode.is_default_ignorable(character) {
        none
      } else if marks.has(code) {
        "Ctrl+◌{character}"
      } else {
        "Ctrl+{character}"
      }
  }
}

// Returns the characters that have the same decomposition, for each that's shared or is a change.
fn spellings() -> Map<Text, List<Char>> {
  var found = Map<Text, List<Char>>()
  for code in 0..=0x10ffff {
    character = Char.of(u32(code)) else continue
    decomposed = unicode.nfd("{character}")
    if decomposed != "{character}" and not character.is_space() {
      itself = if decomposed.char_count() == 1 { decomposed.char_list() } else { [] }
      found.get_or_insert(decomposed, itself).push(character)
    }
  }

  found
}

fn typing(first: Char, second: Char) -> Keyboard {
  var layout = Layout { id: "two", title: "Two" }
  layout.keycaps[:key_a] = Keycap { plain: :symbol(first) }
  layout.keycaps[:key_s] = Keycap { plain: :symbol(second) }
  keyboard(:windows, layout)
}

test "two keys are twins if Unicode calls their characters equivalent, in either case" {
  for _, equivalents in spellings() {
    for one in equivalents {
      for other in equivalents.flat_map(each => [each, unicode.lower_char(each)]) {
        tried = typing(one, other)
        expect label(tried, chord("A")) is none and label(tried, chord("S")) is none
      }
    }
  }
}

test "a word is taken for any key whose character it spells, and for no other" {
  for decomposed, equivalents in spellings() {
    for character in equivalents {
      var tried = typing(character, '\u{2603}')
      circle = characters.shown(character).trim_suffix("{character}")
      for word in [decomposed, unicode.nfc(decomposed), unicode.lower_simple(decomposed)] {
        tried.layout.words["Home"] = circle + word
        expect as_read(tried, chord("Ctrl+Home")) == as_read(tried, chord("Ctrl+A"))
        tried.layout.words["Home"] = circle + word + "\u{20d7}"
        expect as_read(tried, chord("Ctrl+Home")) != as_read(tried, chord("Ctrl+A"))
      }
    }
  }
}

test "keys that would be read alike are twins, so only a word can make two labels alike" {
  set_time_limit(120s)
  var first_read_as = Map<List<Char>, Char>()
  for code in 0..0x30000 {
    character = Char.of(u32(code)) else continue
    if not characters.can_be_seen(character) { continue }
    reading = characters.reading(characters.shown(character))
    first = first_read_as.get_or_insert(reading, character)
    if first != character { expect label(typing(first, character), chord("A")) is none }
  }
}
