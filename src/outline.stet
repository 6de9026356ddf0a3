// The shape of a description file: headings at the margin, each with indented lines below it.
import ./mistakes { Mistake }

pub data Source { name: Text, text: Text }

// A line's first word is its keyword, and `words` is the rest.
pub data Line { file: Text, number: Int, keyword: Text, words: List<Text> }
pub data Block { heading: Line, body: List<Line> = [] }

// A mistake whose message says where it is.
pub data Invalid { message: Text }

pub fn Line.invalid(self, message: Str) -> Invalid {
  Invalid { message: "{@file}:{@number}: {message}" }
}

// Runs `parse`, and blames this line for its mistake.
pub fn Line.blaming<T>(self, parse: fn() -> T fails Mistake) -> T {
  parse() catch e { fail @invalid(e.message) }
}

// Only a whole line can be a comment, since # is also a key.
pub fn blocks(source: Source) -> List<Block> {
  var found = List<Block>()
  for index, text in source.text.trim_prefix("\u{feff}").lines() {
    words = text.words().map(word => "{word}")
    keyword = words.first() else continue
    line = Line { file: source.name, number: index + 1, keyword, words: words[1..] }

    // What an editor shows as the next line mustn't become part of a title or a comment.
    if text.trim().char_list().any(is_line_break) {
      fail line.invalid("lines have to end with LF or CR LF")
    }

    if keyword.starts_with("#") { continue }
    if words.any(word => word.char_list().any(character => character.is_unsafe_to_print())) {
      fail line.invalid("there's a control character in this line")
    }

    if text[0].is_space() {
      edit block =
        found.last() else fail line.invalid("this line is indented, but has no heading above it")
      block.body.push(line)
    } else {
      found.push(Block { heading: line })
    }
  }

  found
}

fn is_line_break(character: Char) -> Bool {
  character is '\r' | '\u{b}' | '\u{c}' | '\u{85}' | '\u{2028}' | '\u{2029}'
}
