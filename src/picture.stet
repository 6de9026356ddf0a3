// A printable SVG sheet: the keyboard with its commands on the keys, and then a list of them all.
part picture_keys, picture_list

import markup
import ./characters
import ./font { Style }
import ./geometry { Face, Spot }
import ./keyboards { Keyboard }
import ./keymaps { Keymap }
import ./keys { Chord, Key, Modifier, Modifiers }
import ./labels
import ./layouts { Keycap, Legend }
import ./lettering { Slot, draw, right_overhang, set_apart }
import ./modes { Scope }
import ./systems { Family }

const margin = 30
const text_margin = margin + 4
const gap = 10  // It parts two texts on one line.
const heading_baseline = 56
const keyboard_top = 84
const quarter_width = 24  // An ordinary key is four of these wide.
const row_height = 88
const page_width = 2 * margin + geometry.width * quarter_width
const list_top = keyboard_top + geometry.height * row_height + 34
const bottom_margin = 10

const heading_style = Style { size: 28, weight: :bold }
const legend_style = Style { size: 14 }
const plain_ink = "#1c2430"
const legend_ink = "#56606e"

// Each scope has a color. They're all dark enough to print in gray.
const inks: [Str; 8] = [
  plain_ink,
  "#0b5cad",
  "#b3420e",
  "#1a7034",
  "#8a2b9c",
  "#0a6e78",
  "#b01848",
  "#6e5a00",
]

// A command that has a shortcut.
data Entry { title: Text, chord: Chord, label: Text, scope: Scope, ink: Text }

pub fn svg(keymap: Keymap) -> Text {
  keyboard = keymap.keyboard
  shown = entries(keymap)
  drawn_keys = geometry.spots(keyboard.layout.board, keyboard.system.family)
    .map(spot => draw_key(keyboard, spot, shown))
  columns = in_columns(list_lines(shown))
  page_height = list_top + list_height(columns) + bottom_margin
  title = "{keyboard.layout.title} on {keyboard.system.title}"
  page: Html = """
    <svg xmlns="http://www.w3.org/2000/svg" viewBox="0 0 {page_width} {page_height}" font-family="sans-serif">
    <title>{title}</title>
    <rect width="{page_width}" height="{page_height}" fill="#fff"/>
    {draw_heading(keyboard)}
    {drawn_keys}{draw_list(columns)}</svg>

    """
  page.xml()
}

// The legend may have half of the line, or more if the heading leaves it.
fn draw_heading(keyboard: Keyboard) -> Html {
  heading = "{set_apart(keyboard.layout.title)} on {set_apart(keyboard.system.title)}"
  signs_legend = legend(keyboard)
  room = page_width - 2 * text_margin - 3 * gap
  legend_room = max(room / 2, room - heading_style.room_for(heading))
  heading_room = room - min(legend_room, legend_style.room_for(signs_legend))
  left = Slot { x: text_margin, y: heading_baseline, room: heading_room }
  right = Slot { ..left, x: page_width - text_margin, room: legend_room, is_flush_right: true }
  """
    {draw(heading, heading_style, plain_ink, left)}
    {draw(signs_legend, legend_style, legend_ink, right)}
    """
}

fn entries(keymap: Keymap) -> List<Entry> {
  var scopes: List<Scope> = [:everywhere], found = List<Entry>()
  for placement in keymap.placements {
    scope = placement.group.scope
    for index, chord in placement.chords {
      scopes.push_unique(scope)
      color = scopes.find(scope) else panic("the scope was just added")
      found.push(Entry {
        title: placement.group.commands[index].title,
        chord,
        label: label(keymap.keyboard, chord),
        scope,
        ink: inks[color % inks.size],
      })
    }
  }

  found
}

// Returns the menu's label, with each of its names set apart.
fn label(keyboard: Keyboard, chord: Chord) -> Text {
  prefix = labels.prefix_by(keyboard.system.family, chord.modifiers, modifier => {
    set_apart(keyboard.modifier_name(modifier))
  })

  prefix + set_apart(keyboard.key_name(chord.key) else panic("a key that's given out has a name"))
}

// Keys are too small for the modifiers' names, so every system has signs for them, as a Mac does.
table sign(family: Family, modifier: Modifier) -> Str {
  :windows or :linux | :meta => "❖"
  _                  | _     => modifier.sign
}

fn signs(family: Family, modifiers: Modifiers) -> Text {
  modifiers.list().map(modifier => sign(family, modifier)).join("")
}

fn legend(keyboard: Keyboard) -> Text {
  Modifier.all.map(modifier => explained(keyboard, modifier)).join(" · ")
}

// Returns a modifier's sign, and then its name.
fn explained(keyboard: Keyboard, modifier: Modifier) -> Text {
  family = keyboard.system.family
  name: Text = if family is :mac { modifier.mac_name } else { keyboard.modifier_name(modifier) }
  "{sign(family, modifier)} {set_apart(name)}"
}
