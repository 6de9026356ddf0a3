// A printable SVG sheet: the keyboard with its commands on the keys, and then a list of them all.
import markup
import ./characters
import ./font { Style }
import ./geometry { Spot }
import ./keyboards { Keyboard }
import ./keymaps { Keymap }
import ./keys { Chord, Key, Modifier, Modifiers }
import ./labels
import ./layouts { Keycap, Legend }
import ./lettering { Slot, draw, right_overhang, set_apart }
import ./modes { Scope }
import ./systems { Family }

const margin = 30
const text_margin = margin + 4
const gap = 10  // It parts two texts on one line.
const heading_baseline = 56
const keyboard_top = 84
const quarter_width = 24
const row_height = 88
const page_width = 2 * margin + geometry.width * quarter_width
const list_top = keyboard_top + geometry.height * row_height + 34
const bottom_margin = 10

const heading_style = Style { size: 28, weight: :bold }
const legend_style = Style { size: 14 }
const plain_ink = "#1c2430"
const legend_ink = "#56606e"

const lines_per_key = 4
const character_style = Style { size: 17, weight: :bold }
const key_name_style = Style { size: 13, weight: :bold }
const other_levels_style = Style { size: 13 }
const key_line_style = Style { size: 10 }
const tall_key_line_style = Style { size: 9 }

const list_columns = 4
const list_line_height = 21
const list_indent = 10
const list_width = 310       // This leaves out the indent.
const least_title_room = 90  // A long label leaves this much of its line to the title.
const list_heading_style = Style { size: 14, weight: :bold }
const list_item_style = Style { size: 13 }

// Each scope has a color. They're all dark enough to print in gray.
const inks: [Str; 8] = [
  plain_ink,
  "#0b5cad",
  "#b3420e",
  "#1a7034",
  "#8a2b9c",
  "#0a6e78",
  "#b01848",
  "#6e5a00",
]

data Entry { title: Text, chord: Chord, label: Text, scope: Scope, ink: Text }

pub fn svg(keymap: Keymap) -> Text {
  keyboard = keymap.keyboard
  shown = entries(keymap)
  drawn_keys = geometry.spots(keyboard.layout.board, keyboard.system.family)
    .map(spot => draw_key(keyboard, spot, shown))
  columns = in_columns(list_lines(shown))
  var list = List<Html>()
  for across, column in columns {
    x = text_margin + across * (page_width - 2 * margin) / list_columns
    for down, line in column {
      list.push(draw_list_line(line, x, list_top + down * list_line_height))
    }
  }

  page_height =
    list_top + (columns.map(column => column.size).max() else 0) * list_line_height + bottom_margin
  title = "{keyboard.layout.title} on {keyboard.system.title}"
  page: Html = """
    <svg xmlns="http://www.w3.org/2000/svg" viewBox="0 0 {page_width} {page_height}" font-family="sans-serif">
    <title>{title}</title>
    <rect width="{page_width}" height="{page_height}" fill="#fff"/>
    {draw_heading(keyboard)}
    {drawn_keys}{list}</svg>

    """
  page.xml()
}

// The legend may have half of the line, or more if the heading leaves it.
fn draw_heading(keyboard: Keyboard) -> Html {
  heading = "{set_apart(keyboard.layout.title)} on {set_apart(keyboard.system.title)}"
  signs_legend = legend(keyboard)
  room = page_width - 2 * text_margin - 3 * gap
  legend_room = max(room / 2, room - heading_style.room_for(heading))
  heading_room = room - min(legend_room, legend_style.room_for(signs_legend))
  left = Slot { x: text_margin, y: heading_baseline, room: heading_room }
  right = Slot { ..left, x: page_width - text_margin, room: legend_room, is_flush_right: true }
  """
    {draw(heading, heading_style, plain_ink, left)}
    {draw(signs_legend, legend_style, legend_ink, right)}
    """
}

fn entries(keymap: Keymap) -> List<Entry> {
  var scopes: List<Scope> = [:everywhere], found = List<Entry>()
  for placement in keymap.placements {
    scope = placement.group.scope
    for index, chord in placement.chords {
      scopes.push_unique(scope)
      color = scopes.find(scope) else panic("the scope was just added")
      found.push(Entry {
        title: placement.group.commands[index].title,
        chord,
        label: label(keymap.keyboard, chord),
        scope,
        ink: inks[color % inks.size],
      })
    }
  }

  found
}

// Returns the menu's label, with each of its names set apart.
fn label(keyboard: Keyboard, chord: Chord) -> Text {
  prefix = labels.prefix_by(keyboard.system.family, chord.modifiers, modifier => {
    set_apart(keyboard.modifier_name(modifier))
  })

  prefix + set_apart(keyboard.key_name(chord.key) else panic("a key that's given out has a name"))
}

// Keys are too small for the modifiers' names, so every system has signs for them, as a Mac does.
table sign(family: Family, modifier: Modifier) -> Str {
  :windows or :linux | :meta => "❖"
  _                  | _     => modifier.sign
}

fn signs(family: Family, modifiers: Modifiers) -> Text {
  modifiers.list().map(modifier => sign(family, modifier)).join("")
}

// Returns what's printed on a modifier's own key.
fn modifier_caption(keyboard: Keyboard, modifier: Modifier) -> Text {
  if keyboard.system.family is :mac { modifier.sign } else { explained(keyboard, modifier) }
}

fn legend(keyboard: Keyboard) -> Text {
  Modifier.all.map(modifier => explained(keyboard, modifier)).join(" · ")
}

// Returns a modifier's sign, and then its name.
fn explained(keyboard: Keyboard, modifier: Modifier) -> Text {
  family = keyboard.system.family
  name: Text = if family is :mac { modifier.mac_name } else { keyboard.modifier_name(modifier) }
  "{sign(family, modifier)} {set_apart(name)}"
}

fn draw_key(keyboard: Keyboard, spot: Spot, shown: [Entry]) -> Html {
  family = keyboard.system.family
  (name, others) = match spot.face {
    :key(:typing(key)) => printed_on(keyboard.layout.keycap(key))
    :key(key) =>
      (set_apart(keyboard.key_name(key) else panic("only a typing key lacks a name")), "")
    :modifier(modifier) => (modifier_caption(keyboard, modifier), "")
    :caps_lock => ("Caps Lock", "")
  }

  here = shown
    .filter(entry => spot.face == :key(entry.chord.key))
    .sorted_by(entry => signs(family, entry.chord.modifiers).size)
  x = margin + spot.x * quarter_width + 2
  y = keyboard_top + spot.y * row_height + 2
  width = spot.wide * quarter_width - 4
  var lines = List<Html>()
  line_room = width - 7
  for at, (text, ink) in key_lines(family, here, line_room) {
    style = if font.is_tall(text) { tall_key_line_style } else { key_line_style }
    lines.push(draw(text, style, ink, Slot { x: x + 5, y: y + 38 + 13 * at, room: line_room }))
  }

  fill = if not here.is_empty() {
    "#fff6d9"
  } else if spot.face is :key(:typing(_)) {
    "#fff"
  } else {
    "#eef0f3"
  }

  // A key that types has one character for a name, and the others share its line.
  name_room = width - 12
  name_style = if spot.face is :key(:typing(_)) { character_style } else { key_name_style }
  others_room = name_room
    - if others.is_empty() { 0 } else { name_style.room_for(name) + gap + right_overhang(others) }
  left = Slot { x: x + 6, y: y + 20, room: name_room }
  right = Slot {
    x: x + width - 6 - right_overhang(others),
    y: y + 19,
    room: others_room,
    is_flush_right: true,
  }

  """
    <g><rect x="{x}" y="{y}" width="{width}" height="{spot.tall * row_height - 4}" rx="7" fill="{fill}" stroke="#8b94a1"/>
    {draw(name, name_style, plain_ink, left)}
    {draw(others, other_levels_style, "#6b7482", right)}
    {lines}</g>

    """
}

// Returns a key's main legend, and those that it has with Shift and AltGr.
fn printed_on(keycap: Keycap) -> (Text, Text) {
  others: List<Legend> = if keycap.is_cased() {
    [keycap.alt_gr]
  } else {
    [keycap.shifted, keycap.alt_gr]
  }

  main = keycap.name() else keycap.plain.character()
  (
    if main is some(character) { characters.shown(character) } else { "" },
    others
      .filter_map(other => other.character())
      .map(character => set_apart(characters.shown(character)))
      .join(" "),
  )
}

// Returns each line's text and color. What doesn't fit on the key is still in the list.
fn key_lines(family: Family, here: [Entry], room: Int) -> List<(Text, Text)> {
  var lines = here.map(entry => {
    held = signs(family, entry.chord.modifiers)
    title = key_line_style.shortened(entry.title, room - key_line_style.room_for(held))
    (held + set_apart(title), entry.ink)
  })

  if lines.size > lines_per_key {
    lines.truncate(lines_per_key - 1)
    lines.push(("and {here.size - lines.size} more", plain_ink))
  }

  lines
}

type ListLine = heading(Entry) | item(Entry)

fn list_lines(shown: [Entry]) -> List<ListLine> {
  var lines = List<ListLine>()
  for _, section in shown.group_by(entry => scope_title(entry.scope)) {
    lines.push(:heading(section[0]))
    for entry in section { lines.push(:item(entry)) }
  }

  lines
}

// A column runs one line over, sooner than end with a heading.
fn in_columns(lines: [ListLine]) -> List<List<ListLine>> {
  var columns = List<List<ListLine>>(), column = List<ListLine>()
  for line in lines {
    column.push(line)
    if column.size >= lines.size.ceil_div(list_columns) and line is :item(_) {
      columns.push(replace(edit column, []))
    }
  }

  if not column.is_empty() { columns.push(column) }
  columns
}

fn scope_title(scope: Scope) -> Text {
  match scope {
    :everywhere => "Everywhere"
    :in_modes(names) => "In {names.join(" or ")}"
  }
}

fn draw_list_line(line: ListLine, x: Int, y: Int) -> Html {
  match line {
    :heading(entry) => draw_list_heading(entry, x, y)
    :item(entry) => draw_list_item(entry, x + list_indent, y)
  }
}

fn draw_list_heading(entry: Entry, x: Int, y: Int) -> Html {
  room = list_indent + list_width
  title = list_heading_style.shortened(scope_title(entry.scope), room)
  "{draw(title, list_heading_style, entry.ink, Slot { x, y, room })}\n"
}

fn draw_list_item(entry: Entry, x: Int, y: Int) -> Html {
  style = list_item_style
  label_end = list_width - right_overhang(entry.label)
  room = label_end - gap
  label_room = room - min(style.room_for(entry.title), least_title_room)
  title_room = room - min(style.room_for(entry.label), label_room)
  title = set_apart(style.shortened(entry.title, title_room))
  left = Slot { x, y, room: title_room }
  right = Slot { x: x + label_end, y, room: label_room, is_flush_right: true }
  """
    {draw(title, style, entry.ink, left)}
    {draw(entry.label, style, entry.ink, right)}
    <rect x="{x}" y="{y + 5}" width="{list_width}" height="1" fill="#d9dde3"/>

    """
}
