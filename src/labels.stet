// The text that names a chord in a menu, such as Ctrl+Shift+Z or ⇧⌘Z.
import unicode
import ./characters
import ./keyboards { Keyboard }
import ./keys { Chord, Key, Modifier, Modifiers, NamedKey, TypingKey }
import ./systems { Family }

// Returns none if the key has no name on this layout.
pub fn label(keyboard: Keyboard, chord: Chord) -> Text? {
  claim if keyboard.key_name(chord.key) is some(name) {
    result is some(text) and text.ends_with(name)
  } else {
    result is none
  }

  name = try keyboard.key_name(chord.key)
  prefix(keyboard, chord.modifiers) + name
}

pub fn prefix(keyboard: Keyboard, modifiers: Modifiers) -> Text {
  prefix_by(keyboard.system.family, modifiers, modifier => keyboard.modifier_name(modifier))
}

// Returns the part of a label before its key, with the names that `name_of` gives the modifiers.
pub fn prefix_by(family: Family, modifiers: Modifiers, name_of: fn(Modifier) -> Text) -> Text {
  var text = ""
  for modifier in Modifier.all {
    if modifiers.has(modifier) { text += name_of(modifier) + family.separator }
  }

  text
}

// Returns two chords that the layout's words make a reader take for each other, if there are any.
pub fn find_lookalikes(keyboard: Keyboard) -> (Chord, Chord)? {
  claim if result is none { has_distinct_labels(keyboard) }
  claim if result is some((a, b)) {
    a != b and as_read(keyboard, a) is not none and as_read(keyboard, a) == as_read(keyboard, b)
  }

  if keyboard.layout.words.is_empty() {
    prove every a: Chord {
      every b: Chord {
        if label(keyboard, a) is not none and label(keyboard, a) == label(keyboard, b) { a == b }
      }
    } by {
      a_usual_label_names_one_chord(keyboard, a, b)
    }

    return none
  }

  var seen = Map<List<Char>, Chord>()
  chords = keys.all_chords()
  for at, chord in chords {
    invariant every reading, earlier in seen { as_read(keyboard, earlier) == reading }
    invariant every done in chords[..at] {
      if label(keyboard, done) is some(text) {
        characters.reading(text) returns _ and seen.get(characters.reading(text)) == done
      }
    }

    reading = as_read(keyboard, chord) else continue
    if seen.get(reading) is some(earlier) and earlier != chord { return (earlier, chord) }
    seen[reading] = chord
  }

  none
}

// Returns what a reader makes of a chord's label.
pub fn as_read(keyboard: Keyboard, chord: Chord) -> List<Char>? {
  characters.reading(try label(keyboard, chord))
}

// A label leaves no doubt about which keys to press. No two are identical, and on a layout that has
// words, no two differ only in how their accents are written.
pub spec fn has_distinct_labels(keyboard: Keyboard) -> Bool {
  every a: Chord {
    every b: Chord {
      if a != b and label(keyboard, a) is some(one) and label(keyboard, b) is some(other) {
        one != other
          and (keyboard.layout.words.is_empty() or unicode.nfd(one) != unicode.nfd(other))
      }
    }
  }
}

// Without words, labels are distinct with no check.
pub proof fn a_usual_label_names_one_chord(keyboard: Keyboard, a: Chord, b: Chord) {
  require keyboard.layout.words.is_empty()
  require label(keyboard, a) is not none and label(keyboard, a) == label(keyboard, b)

  claim a == b

  if keyboard.key_name(a.key) is some(first) and keyboard.key_name(b.key) is some(second) {
    names_are_bare(keyboard, a.key)
    names_are_bare(keyboard, b.key)  // The next step needs this of both names.
    splits_one_way(keyboard, a.modifiers, first, b.modifiers, second)
    a_name_has_one_key(keyboard, a.key, b.key)
  }
}

// Whatever a layout types, these keys can be used. They have their signs on a Mac, and elsewhere
// the layout's words or else their usual names.
pub proof fn editing_keys_have_their_systems_names(keyboard: Keyboard, modifiers: Modifiers) {
  spec is_mac = keyboard.system.family is :mac
  spec backspace = if is_mac { "⌫" } else { word_or(keyboard, "Backspace", "Backspace") }
  spec delete = if is_mac { "⌦" } else { word_or(keyboard, "Delete", "Del") }
  spec enter = if is_mac { "↩" } else { word_or(keyboard, "Enter", "Enter") }
  claim is_called(keyboard, modifiers, :backspace, backspace)
  claim is_called(keyboard, modifiers, :delete, delete)
  claim is_called(keyboard, modifiers, :enter, enter)
}

// So do the other named keys, on a Mac too, apart from the Insert that it lacks.
pub proof fn other_keys_take_their_words(keyboard: Keyboard, modifiers: Modifiers, key: NamedKey) {
  require keyboard.system.family is not :mac or key is not :backspace | :delete | :enter | :insert

  claim is_called(keyboard, modifiers, key, word_or(keyboard, key.code, key.label))
}

spec fn word_or(keyboard: Keyboard, code: Str, usual: Str) -> Str {
  if keyboard.layout.words.get(code) is some(own) { own } else { usual }
}

spec fn is_called(keyboard: Keyboard, modifiers: Modifiers, key: NamedKey, name: Str) -> Bool {
  chord = Chord { modifiers, key: :named(key) }
  label(keyboard, chord) == prefix(keyboard, modifiers) + name
    and (keyboard.refusal(chord) is none or keyboard.is_reserved(chord))
}

// People read Ctrl+z as Ctrl+Z, so two keys' names have to differ by more than their case.
pub proof fn names_differ_by_more_than_case(keyboard: Keyboard, a: TypingKey, b: TypingKey) {
  require keyboard.key_name(:typing(a)) is not none and a != b

  claim if keyboard.layout.keycap(a).name() is some(one)
      and keyboard.layout.keycap(b).name() is some(other) {
    unicode.lower_char(one) != unicode.lower_char(other)
  }
}

// Whether a key's name can't be mistaken for a modifier and then another name.
spec fn is_bare(family: Family, name: Str) -> Bool {
  name.size > 0 and every modifier: Modifier {
    start = systems.usual_name(family, modifier) + family.separator
    not (name.starts_with(start) and name.size > start.size)
  }
}

proof fn names_are_bare(keyboard: Keyboard, key: Key) {
  require keyboard.layout.words.is_empty()

  claim if keyboard.key_name(key) is some(name) { is_bare(keyboard.system.family, name) }
}

proof fn splits_one_way(keyboard: Keyboard, a: Modifiers, first: Str, b: Modifiers, second: Str) {
  require keyboard.layout.words.is_empty()
  require is_bare(keyboard.system.family, first) and is_bare(keyboard.system.family, second)
  require prefix(keyboard, a) + first == prefix(keyboard, b) + second

  claim a == b and first == second
}

proof fn a_name_has_one_key(keyboard: Keyboard, a: Key, b: Key) {
  require keyboard.layout.words.is_empty()
  require keyboard.key_name(a) is not none and keyboard.key_name(a) == keyboard.key_name(b)

  claim a == b

  match (a, b) {
    (:typing(one), :typing(other)) => {
      prove keyboard.layout.keycap(one).name() == keyboard.layout.keycap(other).name()
    }
    (:typing(_), :function(_)) => prove false
    (:function(_), :typing(_)) => prove false
    (:typing(_), :named(named)) => prove false by { cases named }
    (:named(named), :typing(_)) => prove false by { cases named }
    (:function(one), :function(other)) => prove one == other
    (:function(_), :named(named)) => prove false by { cases named }
    (:named(named), :function(_)) => prove false by { cases named }
    (:named(one), :named(other)) => prove one == other by { cases one }
  }
}
