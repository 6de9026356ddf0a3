// One key of the picture: its outline, what's printed on it, and a line for each of its commands.
part of picture

const key_inset = 2  // It parts a key from its neighbors, on every side.

// These are measured from a key's outline.
const caption_margin = 6
const name_baseline = 20
const other_levels_baseline = 19
const line_left_margin = 5
const line_right_margin = 2
const first_line_baseline = 38

const key_line_height = 13
const lines_per_key = 4

const character_style = Style { size: 17, weight: :bold }
const key_name_style = Style { size: 13, weight: :bold }
const other_levels_style = Style { size: 13 }
const other_levels_ink = "#6b7482"
const key_line_style = Style { size: 10 }
const tall_key_line_style = Style { size: 9 }

data Outline { x: Int, y: Int, width: Int, height: Int }

// What's printed on a real key. `other_levels` is what it types with Shift and AltGr.
data Caption { name: Text, style: Style = key_name_style, other_levels: Text = "" }

fn draw_key(keyboard: Keyboard, spot: Spot, shown: [Entry]) -> Html {
  outline = outline_of(spot)
  here = entries_on(spot.face, shown)
  """
    <g><rect x="{outline.x}" y="{outline.y}" width="{outline.width}" height="{outline.height}" rx="7" fill="{key_color(spot.face, here)}" stroke="#8b94a1"/>
    {draw_caption(caption_of(keyboard, spot.face), outline)}
    {draw_key_lines(keyboard.system.family, here, outline)}</g>

    """
}

fn outline_of(spot: Spot) -> Outline {
  Outline {
    x: margin + spot.x * quarter_width + key_inset,
    y: keyboard_top + spot.y * row_height + key_inset,
    width: spot.wide * quarter_width - 2 * key_inset,
    height: spot.tall * row_height - 2 * key_inset,
  }
}

// Those with the fewest modifiers come first.
fn entries_on(face: Face, shown: [Entry]) -> List<Entry> {
  shown
    .filter(entry => face == :key(entry.chord.key))
    .sorted_by(entry => Modifier.all.count(modifier => entry.chord.modifiers.has(modifier)))
}

fn key_color(face: Face, here: [Entry]) -> Str {
  if not here.is_empty() { return "#fff6d9" }
  if face is :key(:typing(_)) { "#fff" } else { "#eef0f3" }
}

fn caption_of(keyboard: Keyboard, face: Face) -> Caption {
  match face {
    :key(:typing(key)) => typing_caption(keyboard.layout.keycap(key))
    :key(key) => {
      name = keyboard.key_name(key) else panic("only a typing key is drawn without a name")
      Caption { name: set_apart(name) }
    }
    :modifier(modifier) if keyboard.system.family is :mac => Caption { name: modifier.sign }
    :modifier(modifier) => Caption { name: explained(keyboard, modifier) }
    :caps_lock => Caption { name: "Caps Lock" }
  }
}

fn typing_caption(keycap: Keycap) -> Caption {
  others: List<Legend> = if keycap.is_cased() {
    [keycap.alt_gr]
  } else {
    [keycap.shifted, keycap.alt_gr]
  }

  main = keycap.name() else keycap.plain.character()
  Caption {
    name: if main is some(character) { characters.shown(character) } else { "" },
    style: character_style,
    other_levels: others
      .filter_map(other => other.character())
      .map(character => set_apart(characters.shown(character)))
      .join(" "),
  }
}

// The other levels have what the name leaves of its line.
fn draw_caption(caption: Caption, outline: Outline) -> Html {
  others = caption.other_levels
  overhang = right_overhang(others)
  room = outline.width - 2 * caption_margin
  taken = if others.is_empty() { 0 } else { caption.style.room_for(caption.name) + gap + overhang }
  left = Slot { x: outline.x + caption_margin, y: outline.y + name_baseline, room }
  right = Slot {
    x: left.x + room - overhang,
    y: outline.y + other_levels_baseline,
    room: room - taken,
    is_flush_right: true,
  }

  """
    {draw(caption.name, caption.style, plain_ink, left)}
    {draw(others, other_levels_style, other_levels_ink, right)}
    """
}

fn draw_key_lines(family: Family, here: [Entry], outline: Outline) -> List<Html> {
  x = outline.x + line_left_margin
  room = outline.width - line_left_margin - line_right_margin
  var drawn = List<Html>()
  for at, (text, ink) in key_lines(family, here, room) {
    y = outline.y + first_line_baseline + at * key_line_height
    style = if font.is_tall(text) { tall_key_line_style } else { key_line_style }
    drawn.push(draw(text, style, ink, Slot { x, y, room }))
  }

  drawn
}

// Returns each line's text and color. What doesn't fit on the key is still in the list.
fn key_lines(family: Family, here: [Entry], room: Int) -> List<(Text, Text)> {
  var lines = here.map(entry => {
    held = signs(family, entry.chord.modifiers)
    title = key_line_style.shortened(entry.title, room - key_line_style.room_for(held))
    (held + set_apart(title), entry.ink)
  })

  if lines.size > lines_per_key {
    lines.truncate(lines_per_key - 1)
    lines.push(("and {here.size - lines.size} more", plain_ink))
  }

  lines
}
