// Tells contributors which commands missed their first preference or have changed, and why.
import unicode
import ./changes { Change }
import ./characters
import ./groups { Group, Preference }
import ./keyboards { Keyboard }
import ./keymaps { Keymap, Obstacle }
import ./keys { Chord }
import ./labels
import ./old_keymaps { OldKeymap }
import ./planner { Plan, Setback }

pub fn text(plan: Plan) -> Text {
  keymap = plan.keymap
  var as_preferred = 0, moved = 0, without = 0
  set_back = Set.of(plan.setbacks.map(setback => setback.at))
  for at, placement in keymap.placements {
    if not set_back.has(at) {
      as_preferred += placement.chords.size
    } else if keymap.is_placed(at) {
      moved += placement.chords.size
    } else {
      without += placement.group.commands.size
    }
  }

  var heading = "{keymap.keyboard.id()}: {as_preferred} as preferred, {moved} moved"
  if without > 0 { heading.add(", {without} left without a shortcut") }
  section(heading, rows(plan))
}

fn section(heading: Str, cells: [List<Text>]) -> Text {
  table = unicode.format_table(cells, [])
  "{heading}\n" + table.lines().map(line => "  {line}\n").join("")
}

fn rows(plan: Plan) -> List<List<Text>> {
  // Every command that's left without a shortcut is named.
  claim every at, placement in plan.keymap.placements {
    if plan.goes_without(at) {
      any cells in result {
        cells.size == 3 and cells[0] == names(placement.group) and cells[1] == "(none)"
      }
    }
  }

  plan.setbacks.map(setback => row(plan.keymap, setback))
}

fn names(group: Group) -> Text { group.commands.map(command => command.id).join(" ") }

fn row(keymap: Keymap, setback: Setback) -> List<Text> {
  placement = keymap.placements[setback.at]
  given = placement.chords.map(chord => describe(keymap.keyboard, chord))
  [
    names(placement.group),
    if given.is_empty() { "(none)" } else { given.join(" ") },
    reason(keymap, setback.at, setback.obstacle),
  ]
}

pub fn since_last_time(plan: Plan, learned: OldKeymap) -> Text {
  all = changes.since(learned, plan.keymap)
  gained = all.count(change => change.before is none)
  lost = all.count(change => change.after is none)
  changed = all.size - gained - lost
  same = learned.shortcuts.size - changed - lost
  counts = "{same} same, {changed} changed, {gained} new, {lost} lost"
  section("{plan.keymap.keyboard.id()} since last time: {counts}", change_rows(plan, all))
}

fn change_rows(plan: Plan, all: [Change]) -> List<List<Text>> {
  claim every change in all {
    any cells in result { cells.size == 4 and cells[0] == change.command }
  }

  all.map(change => change_row(plan, change))
}

fn change_row(plan: Plan, change: Change) -> List<Text> {
  keyboard = plan.keymap.keyboard
  [
    change.command,
    change.before.map(chord => describe(keyboard, chord)) else "(none)",
    change.after.map(chord => describe(keyboard, chord)) else "(none)",
    why_changed(plan, change),
  ]
}

fn why_changed(plan: Plan, change: Change) -> Text {
  if change.before is none { return "new" }
  at = change.at else return "no longer described"
  match plan.verdicts[at] {
    :no_preference => "no preference here"
    :renewed => "renewed"
    :incomplete | :parted => "partners move together"
    :blocked(obstacle) => reason(plan.keymap, at, obstacle)
    :kept => panic("a shortcut that's kept doesn't change")
  }
}

// Says what was in the way of the group at this position, which has a preference here.
fn reason(keymap: Keymap, at: Size, obstacle: Obstacle) -> Text {
  keyboard = keymap.keyboard
  first = keymap.placements[at].group.preferences_on(keyboard.system)[0]
  match obstacle {
    :unreachable => why_unreachable(keyboard, first)
    :repeated(chord) => "{describe(keyboard, chord)} is asked for twice"
    :refused(chord, refusal) => "{describe(keyboard, chord)} {refusal.reason}"
    :taken(chord, holder) => {
      rival = keymap.placements[holder]
      i = rival.chords.find(chord) else panic("a chord that was given out is never taken back")
      "{describe(keyboard, chord)} is taken by {rival.group.commands[i].id}"
    }
    :kept => {
      is_free = first.as_written(keyboard) is some(wanted) and keymap.could_have(at, wanted)
      if is_free { "kept, though its first preference is free" } else { "kept" }
    }
  }
}

fn why_unreachable(keyboard: Keyboard, preference: Preference) -> Text {
  var awkward = List<Text>()
  for shortcut in preference.shortcuts {
    if shortcut.target is :letter(letter) and keyboard.resolve(shortcut) is none {
      shown = characters.shown(letter)
      if keyboard.chord_for(letter) is not none {
        return "{shown} already needs {keyboard.word_for(:shift) else "Shift"}"
      }

      awkward.push(shown)
    }
  }

  "there's no easy key for {awkward.join(" ")}"
}

// A key that has no name on this layout goes by its code.
fn describe(keyboard: Keyboard, chord: Chord) -> Text {
  labels.label(keyboard, chord) else (labels.prefix(keyboard, chord.modifiers) + chord.key.code())
}
