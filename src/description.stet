// Reads contributors' files, whose format README.md gives. They may come in any order, apart from
// that an earlier command wins a clash.
import ./groups { Command, Group, Preference }
import ./keyboards { Keyboard }
import ./keys { Chord }
import ./labels
import ./layouts { Board, Layout, Level }
import ./outline { Block, Invalid, Line, Source }
import ./shortcuts { Follow }
import ./systems { Family, Reservation, System }

pub data Description {
  exclusive_sets: List<Set<Text>> = [],  // There's one for each `exclusive` line.
  systems: List<System> = [],
  layouts: List<Layout> = [],
  groups: List<Group> = [],
}

// Returns every combination of a system and a layout that it has.
pub fn Description.keyboards(self) -> List<Keyboard> {
  @systems.flat_map(system => {
    @layouts.filter(layout => is_on(layout, system)).map(layout => Keyboard { system, layout })
  })
}

pub fn Description.has_command(self, id: Str) -> Bool {
  @groups.any(group => group.commands.any(command => command.id == id))
}

fn is_on(layout: Layout, system: System) -> Bool {
  layout.systems.is_empty() or layout.systems.has(system.id)
}

pub fn parse(sources: [Source]) -> Description {
  claim if succeeds {
    every keyboard in result.keyboards() { labels.has_distinct_labels(keyboard) }
  }

  blocks = sources.flat_map(source => outline.blocks(source))
  var described = Description {}, names = Names {}

  // Modes and systems are read first, since the other blocks refer to them.
  for block in blocks {
    if block.heading.keyword == "modes" {
      for mode in one_line(block).words { names.declare(:mode, mode, block.heading) }
    } else if block.heading.keyword == "system" {
      described.systems.push(parse_system(block, edit names))
    }
  }

  for block in blocks {
    match block.heading.keyword {
      "modes" | "system" => {}
      "exclusive" => described.exclusive_sets.push(parse_exclusive(one_line(block), names))
      "layout" => described.layouts.push(parse_layout(block, edit names))
      "command" => described.groups.push(parse_group(block, edit names))
      else => fail unexpected(block.heading, "modes, exclusive, system, layout or command")
    }
  }

  if described.systems.is_empty() { fail Invalid { message: "no system is described" } }
  for system in described.systems {
    if not described.layouts.any(layout => is_on(layout, system)) {
      fail Invalid { message: "no layout is described for the system '{system.id}'" }
    }
  }

  for keyboard in described.keyboards() {
    if labels.find_lookalikes(keyboard) is some((a, b)) { fail blame_word(blocks, keyboard, a, b) }
  }

  described
}

// Blames the last of the layout's lines without which the two chords could be told apart.
fn blame_word(blocks: [Block], keyboard: Keyboard, a: Chord, b: Chord) -> Invalid {
  block = blocks.first_where(block => {
    block.heading.keyword == "layout" and block.heading.words[0] == keyboard.layout.id
  }) else panic("a layout is read from a block")

  // Some word is to blame, since keys that would be read alike are twins, and have no label.
  line = block.body.filter(line => line.keyword == "call").last_where(line => {
    var without = copy keyboard
    without.layout.words.retain((code, _) => code != line.words[0])
    labels.as_read(without, a) != labels.as_read(without, b)
  }) else panic("the usual labels can be told apart")

  usual = Keyboard { ..keyboard, layout: Layout { ..keyboard.layout, words: Map() } }
  both = [a, b].filter_map(chord => labels.label(usual, chord)).join(" and ")
  line.invalid("with this word, {both} would have the same label on {keyboard.id()}")
}

type Kind = mode | system | layout | command

// Where each name was declared.
type Names { lines: Map<(Kind, Text), Text> = Map() }

// Some names become folders, so they're kept to what every file system tells apart.
fn Names.declare(edit self, kind: Kind, name: Str, line: Line) {
  is_plain = name.bytes.all(byte => byte is 'a'..='z' | '0'..='9' | '-' | '_' | '.')
  if not is_plain or name.starts_with(".") or name.ends_with(".") {
    fail line.invalid(
      "'{name}' can't be a name: use a to z, 0 to 9, - and _, and dots between them"
    )
  }

  if @lines.get((kind, "{name}")) is some(earlier) {
    fail line.invalid("the {kind.name} '{name}' is already described at {earlier}")
  }

  @lines[(kind, "{name}")] = "{line.file}:{line.number}"
}

// Returns the words, which have to be one or more declared names.
fn Names.known(self, kind: Kind, words: [Text], line: Line) -> List<Text> {
  if words.is_empty() { fail line.invalid("expected the name of a {kind.name}") }
  for name in words {
    if not @lines.has((kind, name)) { fail line.invalid("there's no {kind.name} named '{name}'") }
  }

  words
}

fn unexpected(line: Line, keywords: Str) -> Invalid {
  line.invalid("expected {keywords}, but found '{line.keyword}'")
}

fn one_line(block: Block) -> Line {
  if block.body.first() is some(extra) {
    fail extra.invalid("nothing goes below '{block.heading.keyword}'")
  }

  block.heading
}

fn parse_exclusive(line: Line, names: Names) -> Set<Text> {
  exclusive = Set.of(names.known(:mode, line.words, line))
  if exclusive.size < 2 { fail line.invalid("expected two or more modes") }
  exclusive
}

fn parse_system(block: Block, edit names: Names) -> System {
  heading = block.heading
  [id, kind, _, ..] = heading.words else fail heading.invalid("expected 'system NAME FAMILY TITLE'")
  family = Family.from_name(kind) else fail heading.invalid("'{kind}' isn't windows, mac or linux")
  names.declare(:system, id, heading)
  System {
    id,
    title: heading.words[2..].join(" "),
    family,
    reserved: block.body.flat_map(parse_reservations),
  }
}

fn parse_reservations(line: Line) -> List<Reservation> {
  if line.keyword != "reserve" { fail unexpected(line, "reserve") }
  [kind, _, ..] =
    line.words else fail line.invalid("expected 'reserve letter|position|modifiers KEYS...'")
  written = line.words[1..]
  if kind == "modifiers" {
    return line.blaming(
      () => written.map(word => Reservation.modifiers(shortcuts.parse_held(word)))
    )
  }

  follow =
    Follow.from_name(kind) else fail line.invalid("'{kind}' isn't letter, position or modifiers")
  line.blaming(() => written.map(word => Reservation.shortcut(shortcuts.parse(word, follow))))
}

fn parse_layout(block: Block, edit names: Names) -> Layout {
  heading = block.heading
  [id, kind, _, ..] = heading.words else fail heading.invalid("expected 'layout NAME BOARD TITLE'")
  board = Board.from_name(kind) else fail heading.invalid("'{kind}' isn't ansi, iso, abnt or jis")
  names.declare(:layout, id, heading)
  rows = block.body.count(line => line.keyword == "keys")
  if rows != layouts.row_count {
    fail heading.invalid("expected {layouts.row_count} 'keys' lines, but found {rows}")
  }

  var layout = Layout { id, title: heading.words[2..].join(" "), board }
  var row = -1, levels_given = List<Level>()
  for line in block.body {
    if line.keyword == "on" {
      layout.systems += names.known(:system, line.words, line)
      continue
    }

    if line.keyword == "call" {
      [code, word] = line.words else fail line.invalid("expected 'call KEY WORD'")
      line.blaming(() => layout.set_word(code, word))
      continue
    }

    level = level_of(line.keyword) else fail unexpected(line, "keys, shift, altgr, call or on")
    if level is :plain {
      row += 1
      levels_given.clear()
    } else if row < 0 or levels_given.has(level) {
      fail line.invalid("each '{line.keyword}' line needs its own 'keys' line above it")
    }

    levels_given.push(level)
    line.blaming(() => layout.set_row(row, level, line.words.map(word => word[..])))
  }

  layout
}

table level_of(keyword: Str) -> Level? {
  "keys"  => :plain
  "shift" => :shifted
  "altgr" => :alt_gr
  else    => none
}

fn parse_group(block: Block, edit names: Names) -> Group {
  var group = Group { commands: [parse_command(block.heading, edit names)] }
  for line in block.body {
    if line.keyword == "with" { group.commands.push(parse_command(line, edit names)) }
  }

  var applies_in = List<Text>()
  for line in block.body {
    if Follow.from_name(line.keyword) is some(follow) {
      group.preferences.push(parse_preference(line, follow, group.commands.size, names))
    } else if line.keyword == "in" {
      applies_in += names.known(:mode, line.words, line)
    } else if line.keyword != "with" {
      fail unexpected(line, "letter, position, in or with")
    }
  }

  if not applies_in.is_empty() { group.scope = :in_modes(applies_in) }
  group
}

fn parse_command(line: Line, edit names: Names) -> Command {
  [id, _, ..] = line.words else fail line.invalid("expected '{line.keyword} NAME TITLE'")
  names.declare(:command, id, line)
  Command { id, title: line.words[1..].join(" ") }
}

fn parse_preference(line: Line, follow: Follow, command_count: Int, names: Names) -> Preference {
  on = line.words.find_where(word => word == "on")
  written = line.words[..(on else line.words.size)]
  if written.size != command_count {
    fail line.invalid(
      "expected {command_count.with_noun("shortcut", "shortcuts")}, one for each command"
    )
  }

  Preference {
    shortcuts: line.blaming(() => written.map(word => shortcuts.parse(word, follow))),
    systems: if on is some(at) { names.known(:system, line.words[at + 1..], line) } else { [] },
  }
}
