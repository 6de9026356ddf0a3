// How text in any script is put in the picture, so that it doesn't disturb what's beside it.
import markup
import unicode
import ./characters
import ./direction
import ./font { Style }

// Where a text goes. `x` is its left end, or its right one if it's set against a right edge, and
// `y` is its baseline.
pub data Slot { x: Int, y: Int, room: Int, is_flush_right: Bool = false }

// Draws the whole text, smaller than its style if it has to be.
pub fn draw(text: Str, style: Style, ink: Str, slot: Slot) -> Html {
  weight: Str? = if style.weight is :bold { "bold" } else { none }
  anchor: Str? = if slot.is_flush_right { "end" } else { none }
  """
    <text x="{slot.x}" y="{slot.y}" font-size="{style.size_to_fit(text, slot.room)}" font-weight="{weight}" text-anchor="{anchor}" fill="{ink}">{text}</text>
    """
}

// Prepares a word or a title from a description to share a line with others.
pub fn set_apart(text: Str) -> Text { direction.embedded(padded(text)) }

// Returns how much sooner a text has to end, if it's set against a right edge. A Hebrew or Arabic
// vowel may be drawn to the right of what it should sit on, as on a dotted circle after a Latin
// letter.
pub fn right_overhang(text: Str) -> Int {
  has_vowel = text.chars.any(each => direction.is_right_to_left(each) and characters.is_mark(each))
  if has_vowel { 10 } else { 0 }
}

// Puts a wide space at each end of a text whose ink may reach well past its ends. A dotted circle
// is wide enough for any mark.
fn padded(text: Str) -> Text {
  may_overhang = text.chars.any(is_wide_mark)
    or text.words().any(word => word.char_list().first() is some(first) and needs_own_letter(first))
  if may_overhang and not text.starts_with("◌") { "\u{2003}{text}\u{2003}" } else { text }
}

// One script's vowel sign isn't placed on anything but that script's letters. Lao's AM has one too.
fn needs_own_letter(character: Char) -> Bool {
  character == '\u{eb3}'
    or (characters.is_mark(character) and unicode.script(character) is not :inherited)
}

// These marks strike a letter through, enclose it or join it to the next.
fn is_wide_mark(character: Char) -> Bool {
  character is '\u{334}'..='\u{338}' | '\u{35c}'..='\u{362}' | '\u{487}'..='\u{489}'
    | '\u{20d0}'..='\u{20f0}'
}
