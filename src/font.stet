// How much room text takes in DejaVu Sans, which is wider than most sans-serif fonts. A picture is
// drawn later, by another program, so these are upper bounds. Sizes and room are in its units.
import unicode
import ./characters
import ./direction

pub type Weight = regular | bold
pub data Style { size: Int, weight: Weight = :regular } where size > 0

// Widths and heights are in hundredths of the font's size.
const widths_table: Str = embed "font_widths.txt"
const widths = read_widths(widths_table)
const line_height = 105
const accent_height = 22

fn read_widths(table: Str) -> Map<Char, [Int; 2]> {
  var found = Map<Char, [Int; 2]>()
  for line in table.lines().filter(line => not line.starts_with("#")) {
    words = line.words().list()
    first = words[0].parse_digits(16) else panic("a line begins with a code point")
    numbers = words[1..].map(word => word.to_int() else panic("a width is a number"))
    for at in 0..numbers.size / 2 {
      character = Char.of(u32(first + at)) else panic("the font only has characters")
      found[character] = [numbers[2 * at], numbers[2 * at + 1]]
    }
  }

  found
}

fn character_width(character: Char, weight: Weight) -> Int {
  if widths.get(character) is some(both) { return both[Int(weight)] }

  // It's left to another font, or else drawn as a box with its code in it.
  if unicode.char_width(character) == 2 or character > '\u{ffff}' { 100 } else { 72 }
}

// A letter and its accent may be drawn as written, or as one character with a width of its own.
fn width(text: Str, weight: Weight) -> Int {
  if text.is_ascii() { return width_as_written(text, weight) }
  max(width_as_written(text, weight), width_as_written(unicode.nfc(text), weight))
}

fn width_as_written(text: Str, weight: Weight) -> Int {
  var total = 0, is_first = true
  for character in text.chars {
    // An accent that has nothing to sit on is given a dotted circle.
    if is_first and characters.is_mark(character) { total += character_width('◌', weight) }
    total += character_width(character, weight)
    is_first = direction.starts_embedding(character)
  }

  total
}

// A line has room for two accents on a letter, but any more are piled on top.
fn height(text: Str) -> Int { line_height + max(most_accents(text) - 2, 0) * accent_height }

// Whether it may reach further up or down than É and ç do.
pub fn is_tall(text: Str) -> Bool {
  most_accents(text) > 1 or unicode.nfc(text).chars.any(characters.is_mark)
}

fn most_accents(text: Str) -> Int {
  var most = 0, pile = 0
  for character in unicode.nfd(text).chars {
    pile = if characters.is_mark(character) { pile + 1 } else { 0 }
    most = max(most, pile)
  }

  most
}

// It's never 0, so even text that can't be seen has room to be fitted to.
pub fn Style.room_for(self, text: Str) -> Int { width(text, @weight) * @size / 100 + 1 }

// Returns the full size if the whole text fits, or else a smaller one at which it does.
pub fn Style.size_to_fit(self, text: Str, room: Int) -> F64 {
  require room > 0

  by_width = F64(100 * room) / F64(width(text, @weight))
  by_height = F64(@size * line_height) / F64(height(text))
  size = min(by_width, by_height)

  // It's rounded down to tenths, or to two digits if it's tiny.
  var scale = 10.0
  while size * scale < 10.0 { scale *= 10.0 }
  (size * scale).floor() / scale
}

// Returns the text if it fits, or else as much of it as fits with an ellipsis.
pub fn Style.shortened(self, text: Str, room: Int) -> Text {
  if @room_for(text) <= room { return text }
  var start = "", used = width("…", @weight)
  for grapheme in unicode.graphemes(text) {
    used += width(grapheme, @weight)
    if used * @size > 100 * room { break }
    start.add(grapheme)
  }

  start + "…"
}
