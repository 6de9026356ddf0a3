// Right-to-left text, and the invisible marks that keep it in its place in a line.
import unicode

const left_to_right_mark = '\u{200e}'
const left_to_right_embedding = '\u{202a}'
const right_to_left_embedding = '\u{202b}'
const end_of_embedding = '\u{202c}'

// Has a text read in the direction of its first letter, and stay where it's put. Otherwise
// right-to-left words change places with each other, and with the signs between them.
//
// Unicode's isolates, U+2068 and U+2069, should do the same, but librsvg's FriBidi 1.0.8 lets one
// isolated word move the signs in the next.
pub fn embedded(text: Str) -> Text {
  if not text.chars.any(is_right_to_left) { return text }
  is_leftward =
    text.char_list().first_where(unicode.is_letter) is some(first) and is_right_to_left(first)
  embedding = if is_leftward { right_to_left_embedding } else { left_to_right_embedding }
  "{left_to_right_mark}{embedding}{text}{end_of_embedding}{left_to_right_mark}"
}

// Whether what follows this character is drawn as a text of its own.
pub fn starts_embedding(character: Char) -> Bool {
  character == left_to_right_embedding or character == right_to_left_embedding
}

// Unicode keeps these blocks for the scripts that are written from right to left.
pub fn is_right_to_left(character: Char) -> Bool {
  character is '\u{590}'..='\u{8ff}' | '\u{fb1d}'..='\u{fdff}' | '\u{fe70}'..='\u{fefe}'
    or character is '\u{10800}'..='\u{10fff}' | '\u{1e800}'..='\u{1efff}'
}
