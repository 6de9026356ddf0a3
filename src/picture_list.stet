// The list below the keyboard, which has every shortcut under a heading for its modes.
part of picture

const list_columns = 4
const list_line_height = 21
const list_indent = 10
const list_width = 310       // This leaves out the indent.
const least_title_room = 90  // A long label leaves this much of its line to the title.
const rule_drop = 5          // A rule is this far below its item's baseline.
const list_heading_style = Style { size: 14, weight: :bold }
const list_item_style = Style { size: 13 }

type ListLine = heading(Entry) | item(Entry)

fn list_lines(shown: [Entry]) -> List<ListLine> {
  var lines = List<ListLine>()
  for _, section in shown.group_by(entry => scope_title(entry.scope)) {
    lines.push(:heading(section[0]))
    for entry in section { lines.push(:item(entry)) }
  }

  lines
}

// A column runs one line over, sooner than end with a heading.
fn in_columns(lines: [ListLine]) -> List<List<ListLine>> {
  var columns = List<List<ListLine>>(), column = List<ListLine>()
  for line in lines {
    column.push(line)
    if column.size >= lines.size.ceil_div(list_columns) and line is :item(_) {
      columns.push(replace(edit column, []))
    }
  }

  if not column.is_empty() { columns.push(column) }
  columns
}

fn scope_title(scope: Scope) -> Text {
  match scope {
    :everywhere => "Everywhere"
    :in_modes(names) => "In {names.join(" or ")}"
  }
}

fn list_height(columns: [List<ListLine>]) -> Int {
  (columns.map(column => column.size).max() else 0) * list_line_height
}

fn draw_list(columns: [List<ListLine>]) -> List<Html> {
  var drawn = List<Html>()
  for across, column in columns {
    x = text_margin + across * (page_width - 2 * margin) / list_columns
    for down, line in column {
      drawn.push(draw_list_line(line, x, list_top + down * list_line_height))
    }
  }

  drawn
}

fn draw_list_line(line: ListLine, x: Int, y: Int) -> Html {
  match line {
    :heading(entry) => draw_list_heading(entry, x, y)
    :item(entry) => draw_list_item(entry, x + list_indent, y)
  }
}

fn draw_list_heading(entry: Entry, x: Int, y: Int) -> Html {
  room = list_indent + list_width
  title = list_heading_style.shortened(scope_title(entry.scope), room)
  "{draw(title, list_heading_style, entry.ink, Slot { x, y, room })}\n"
}

fn draw_list_item(entry: Entry, x: Int, y: Int) -> Html {
  style = list_item_style
  label_end = list_width - right_overhang(entry.label)
  room = label_end - gap
  label_room = room - min(style.room_for(entry.title), least_title_room)
  title_room = room - min(style.room_for(entry.label), label_room)
  title = set_apart(style.shortened(entry.title, title_room))
  left = Slot { x, y, room: title_room }
  right = Slot { x: x + label_end, y, room: label_room, is_flush_right: true }
  """
    {draw(title, style, entry.ink, left)}
    {draw(entry.label, style, entry.ink, right)}
    <rect x="{x}" y="{y + rule_drop}" width="{list_width}" height="1" fill="#d9dde3"/>

    """
}
