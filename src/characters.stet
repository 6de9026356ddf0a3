// How people read characters: which can be seen, how they're shown, and which read the same.
//
// Two functions decide what reads the same. `read_alike` is a quick one for the characters on keys,
// and `reading` is for whole labels. They must agree: characters that have one reading when they're
// shown have to be alike. Otherwise two labels could be confused with no layout's word to blame,
// and description.blame_word would panic. labels.tests checks this, character by character.
import unicode

pub fn is_mark(character: Char) -> Bool {
  unicode.category(character) is :nonspacing_mark | :spacing_mark | :enclosing_mark
}

// Some layouts have a key for a joiner or a no-break space.
pub fn can_be_seen(character: Char) -> Bool {
  not character.is_space() and not unicode.is_default_ignorable(character)
}

// Returns a character as a reader should see it. An accent or a vowel sign gets a dotted circle to
// sit on, or it would land on whatever comes before it.
pub fn shown(character: Char) -> Text {
  claim result == "{character}" or result == "◌{character}"

  is_am = character is '\u{0e33}' | '\u{0eb3}'  // This Thai and Lao letter begins with a mark.
  if is_mark(character) or is_am { "◌{character}" } else { "{character}" }
}

// Whether a reader would take one character for the other, as with z and Z, or ; and U+037E.
pub fn read_alike(a: Char, b: Char) -> Bool {
  usual_form(unicode.lower_char(a)) == usual_form(unicode.lower_char(b))
}

// Of the characters that Unicode calls equivalent to this one, returns the one that it prefers.
pub fn usual_form(character: Char) -> Char { usual_forms.get(character) else character }

// Keys' names are compared so often that normalizing them each time would triple a run's time.
const usual_forms = find_usual_forms()

// Returns each character that NFC turns into another, with that other.
fn find_usual_forms() -> Map<Char, Char> {
  // Whatever NFC changes, NFKC with case folding changes too. So the build only has to normalize
  // the few characters that have this property, and not the million others.
  candidates = unicode.property_ranges("Changes_When_NFKC_Casefolded") else panic("it's a property")
  var found = Map<Char, Char>()
  for range in candidates.chunks(2) {
    for code in range[0]..=range[1] {
      character = Char.of(u32(code)) else continue
      if unicode.nfc("{character}").char_list() is [usual] and usual != character {
        found[character] = usual
      }
    }
  }

  found
}

// Returns what a reader makes of a text, who minds neither case, nor what can't be seen, nor how an
// accent is written.
pub fn reading(text: Str) -> List<Char> { folded(unicode.nfd(text)) }

fn folded(decomposed: Str) -> List<Char> {
  var visible = ""
  for character in decomposed.chars {
    if can_be_seen(character) { visible.push_char(character) }
  }

  // Accents that an invisible character kept apart have to be put in order again.
  if visible.size < decomposed.size { visible = unicode.nfd(visible) }
  var letters = List<Char>(), is_on_i = false
  for character in visible.chars {
    small = unicode.lower_char(character)
    is_on_i = small == 'i' or (is_on_i and is_mark(small))

    // The small letter of İ is a plain i, however its dot is written.
    if not (is_on_i and small == '\u{307}') { letters.push(small) }
  }

  letters
}
