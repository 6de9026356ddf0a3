// A printable SVG sheet: the keyboard with its commands on the keys, and then a list of them all.
import markup
import unicode
import ./geometry { Spot }
import ./keyboards { Keyboard }
import ./keymaps { Keymap }
import ./keys { Chord, Key, Modifiers }
import ./labels
import ./layouts { Keycap, Legend }
import ./modes { Scope }
import ./systems { Family }

const margin = 30
const quarter_width = 24
const row_height = 88
const keyboard_top = 84
const page_width = 2 * margin + geometry.width * quarter_width
const list_top = keyboard_top + geometry.height * row_height + 34
const list_columns = 4
const list_line_height = 21
const lines_per_key = 4

// These are in characters at full size. The longest label without a layout's words just fits.
const legend_room = 80
const label_room = 30

// Each scope has a color. They're all dark enough to print in gray.
const inks: [Str; 8] = [
  "#1c2430", "#0b5cad", "#b3420e", "#1a7034", "#8a2b9c", "#0a6e78", "#b01848", "#6e5a00",
]

data Entry { title: Text, chord: Chord, label: Text, scope: Scope, ink: Text }

pub fn svg(keymap: Keymap) -> Text {
  keyboard = with_isolated_words(keymap.keyboard)
  shown = entries(keymap, keyboard)
  drawn_keys = geometry.spots(keyboard.layout.board, keyboard.system.family)
    .map(spot => draw_key(keyboard, spot, shown))
  columns = in_columns(list_lines(shown))
  var list = List<Html>()
  for across, column in columns {
    x = margin + 4 + across * (page_width - 2 * margin) / list_columns
    for down, line in column {
      list.push(draw_list_line(line, x, list_top + down * list_line_height))
    }
  }

  page_height = list_top + (columns.map(column => column.size).max() else 0) * list_line_height + 10
  title = "{keyboard.layout.title} on {keyboard.system.title}"
  heading = "{isolated(keyboard.layout.title)} on {isolated(keyboard.system.title)}"
  marks_legend = legend(keyboard)
  page: Html = """
    <svg xmlns="http://www.w3.org/2000/svg" viewBox="0 0 {page_width} {page_height}" font-family="sans-serif">
    <title>{title}</title>
    <rect width="{page_width}" height="{page_height}" fill="#fff"/>
    <text x="{margin + 4}" y="56" font-size="28" font-weight="bold" fill="#1c2430">{heading}</text>
    <text x="{page_width - margin - 4}" y="56" font-size="{size_to_fit(marks_legend, 14, legend_room)}" text-anchor="end" fill="#56606e">{marks_legend}</text>
    {drawn_keys}{list}</svg>

    """
  page.xml()
}

// Has a text read in the direction of its first letter, and stay where it's put. Otherwise
// right-to-left words change places with each other, and with the signs between them.
//
// It's an embedding between two left-to-right marks. U+2068 and U+2069 should do the same, but
// librsvg's FriBidi 1.0.8 lets one such word move the signs in the next.
fn isolated(text: Str) -> Text {
  if not text.chars.any(is_right_to_left) { return text }
  is_leftward =
    text.char_list().first_where(unicode.is_letter) is some(first) and is_right_to_left(first)
  embedding = if is_leftward { '\u{202b}' } else { '\u{202a}' }
  "\u{200e}{embedding}{text}\u{202c}\u{200e}"
}

// Unicode keeps these blocks for the scripts that are written from right to left.
fn is_right_to_left(character: Char) -> Bool {
  character is '\u{590}'..='\u{8ff}' | '\u{fb1d}'..='\u{fdff}' | '\u{fe70}'..='\u{fefe}'
    or character is '\u{10800}'..='\u{10fff}' | '\u{1e800}'..='\u{1efff}'
}

fn with_isolated_words(take keyboard: Keyboard) -> Keyboard {
  for _, edit word in keyboard.layout.words { word = isolated(word) }
  keyboard
}

// `keyboard` is the keymap's, with its words isolated.
fn entries(keymap: Keymap, keyboard: Keyboard) -> List<Entry> {
  var scopes: List<Scope> = [:everywhere], found = List<Entry>()
  for placement in keymap.placements {
    scope = placement.group.scope
    for index, chord in placement.chords {
      scopes.push_unique(scope)
      color = scopes.find(scope) else panic("the scope was just added")
      name = keymap.keyboard.key_name(chord.key) else panic("a key that's given out has a name")
      found.push(Entry {
        title: placement.group.commands[index].title,
        chord,
        label: labels.prefix(keyboard, chord.modifiers) + isolated(name),
        scope,
        ink: inks[color % inks.size],
      })
    }
  }

  found
}

// Keys are too small for the modifiers' names, so every system borrows the Mac's marks.
fn marks(family: Family, modifiers: Modifiers) -> Text {
  text = labels.those_held(Family.mac.words, modifiers)
  if family is :mac { text } else { text.replace("⌘", "❖") }
}

fn modifier_name(keyboard: Keyboard, modifier: Modifiers) -> Text {
  family = keyboard.system.family
  if family is :mac { return marks(family, modifier) }
  "{marks(family, modifier)} {labels.prefix(keyboard, modifier).trim_suffix("+")}"
}

fn legend(keyboard: Keyboard) -> Text {
  if keyboard.system.family is :mac { return "⌃ Control · ⌥ Option · ⇧ Shift · ⌘ Command" }
  [
    Modifiers { ctrl: true },
    Modifiers { alt: true },
    Modifiers { shift: true },
    Modifiers { meta: true },
  ]
    .map(modifier => modifier_name(keyboard, modifier))
    .join(" · ")
}

fn draw_key(keyboard: Keyboard, spot: Spot, shown: [Entry]) -> Html {
  family = keyboard.system.family
  (name, others) = match spot.face {
    :key(:typing(key)) => printed_on(keyboard.layout.keycap(key))
    :key(key) =>
      (keyboard.key_name(key) else panic("only a typing key is drawn without a name"), "")
    :modifier(modifier) => (modifier_name(keyboard, modifier), "")
    :caps_lock => ("Caps Lock", "")
  }

  here = shown
    .filter(entry => spot.face == :key(entry.chord.key))
    .sorted_by(entry => marks(family, entry.chord.modifiers).size)
  x = margin + spot.x * quarter_width + 2
  y = keyboard_top + spot.y * row_height + 2
  width = spot.wide * quarter_width - 4
  var lines = List<Html>()
  for at, (text, ink) in key_lines(family, here, width / 6 + 1) {
    lines.push("""
      <text x="{x + 5}" y="{y + 38 + 13 * at}" font-size="10" fill="{ink}">{text}</text>
      """)
  }

  fill = if not here.is_empty() {
    "#fff6d9"
  } else if spot.face is :key(:typing(_)) {
    "#fff"
  } else {
    "#eef0f3"
  }

  size = if spot.face is :key(:typing(_)) { 17 } else { size_to_fit(name, 13, width / 9) }
  """
    <g><rect x="{x}" y="{y}" width="{width}" height="{spot.tall * row_height - 4}" rx="7" fill="{fill}" stroke="#8b94a1"/>
    <text x="{x + 6}" y="{y + 20}" font-size="{size}" font-weight="bold" fill="#1c2430">{name}</text>
    <text x="{x + width - 6}" y="{y + 19}" font-size="13" text-anchor="end" fill="#6b7482">{others}</text>
    {lines}</g>

    """
}

// A layout's words are never shortened, so text that's too long for its room gets a smaller font.
fn size_to_fit(text: Str, full_size: Int, room: Int) -> Int {
  needed = unicode.display_width(text)
  if needed <= room { full_size } else { max(full_size * room / needed, 1) }
}

// Returns a key's main legend, and those that it has with Shift and AltGr.
fn printed_on(keycap: Keycap) -> (Text, Text) {
  others: List<Legend> = if keycap.is_cased() {
    [keycap.alt_gr]
  } else {
    [keycap.shifted, keycap.alt_gr]
  }

  main = keycap.name() else keycap.plain.character()
  (
    if main is some(character) { layouts.shown(character) } else { "" },
    others
      .filter_map(other => other.character())
      .map(character => isolated(layouts.shown(character)))
      .join(" "),
  )
}

// Returns each line's text and color. What doesn't fit on the key is still in the list.
fn key_lines(family: Family, here: [Entry], room: Int) -> List<(Text, Text)> {
  var lines = here.map(entry => {
    held = marks(family, entry.chord.modifiers)
    (held + isolated(unicode.truncate(entry.title, room - held.char_count())), entry.ink)
  })

  if lines.size > lines_per_key {
    lines.truncate(lines_per_key - 1)
    lines.push(("and {here.size - lines.size} more", inks[0]))
  }

  lines
}

type ListLine = heading(Entry) | item(Entry)

fn list_lines(shown: [Entry]) -> List<ListLine> {
  var lines = List<ListLine>()
  for _, section in shown.group_by(entry => scope_title(entry.scope)) {
    lines.push(:heading(section[0]))
    for entry in section { lines.push(:item(entry)) }
  }

  lines
}

// A column runs one line over, sooner than end with a heading.
fn in_columns(lines: [ListLine]) -> List<List<ListLine>> {
  var columns = List<List<ListLine>>(), column = List<ListLine>()
  for line in lines {
    column.push(line)
    if column.size >= lines.size.ceil_div(list_columns) and line is :item(_) {
      columns.push(replace(edit column, []))
    }
  }

  if not column.is_empty() { columns.push(column) }
  columns
}

fn scope_title(scope: Scope) -> Text {
  match scope {
    :everywhere => "Everywhere"
    :in_modes(names) => "In {names.join(" or ")}"
  }
}

fn draw_list_line(line: ListLine, x: Int, y: Int) -> Html {
  match line {
    :heading(entry) => """
      <text x="{x}" y="{y}" font-size="14" font-weight="bold" fill="{entry.ink}">{unicode.truncate(scope_title(entry.scope), 40)}</text>

      """
    :item(entry) => """
      <text x="{x + 10}" y="{y}" font-size="13" fill="{entry.ink}">{isolated(unicode.truncate(entry.title, 42 - min(unicode.display_width(entry.label), label_room)))}</text>
      <text x="{x + 320}" y="{y}" font-size="{size_to_fit(entry.label, 13, label_room)}" text-anchor="end" fill="{entry.ink}">{entry.label}</text>
      <rect x="{x + 10}" y="{y + 5}" width="310" height="1" fill="#d9dde3"/>

      """
  }
}
