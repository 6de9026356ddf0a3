// The chords that have been given out on one keyboard. Only `place` gives them out, so the rules
// hold however the planner searches.
import ./groups { Group }
import ./keyboards { Keyboard, Refusal }
import ./keys { Chord }
import ./labels
import ./modes { Exclusions, Scope }
import ./moves { Move }

// `chords` has one for each of the group's commands, or is empty. They're `wanted`, after `move`.
pub data Placement {
  group: Group,
  wanted: List<Chord> = [],
  move: Move = Move {},
  chords: List<Chord> = [],
  is_kept: Bool = false,  // The chords are from an earlier run.
}

pub type Keymap {
  pub readonly keyboard: Keyboard,
  pub readonly exclusions: Exclusions,
  pub readonly placements: List<Placement>,
  holders: Map<Chord, List<Size>>,  // The positions of the placements that have each chord.
}
  // Commands that can be active together never share a chord.
  claim every a, first in @placements {
    every b, second in @placements {
      every chord in first.chords {
        if a != b and second.chords.has(chord) {
          not @exclusions.can_overlap(first.group.scope, second.group.scope)
        }
      }
    }
  }
  claim every placement in @placements {
    every i, chord in placement.chords {
      every j in 0..i { placement.chords[j] != chord }
    }
  }

  // No chord is reserved or awkward.
  claim every placement in @placements {
    every chord in placement.chords { @keyboard.refusal(chord) is none }
  }

  // A group's commands all have a chord, by the same move, or none of them has.
  claim every placement in @placements {
    placement.chords.is_empty()
      or (placement.chords.size == placement.group.commands.size
        and placement.chords.size == placement.wanted.size
        and every i, chord in placement.chords {
          placement.move.apply(@keyboard.layout.board, placement.wanted[i]) == chord
        })
  }

  claim every placement in @placements {
    if placement.is_kept { not placement.chords.is_empty() }
  }

  claim every at, placement in @placements {
    every chord in placement.chords { is_holder(@holders, chord, at) }
  }
  claim every chord: Chord {
    every at: Size {
      if is_holder(@holders, chord, at) {
        at < @placements.size and @placements[at].chords.has(chord)
      }
    }
  }

pub type Obstacle =
  | unreachable      // The letter can't be typed, or the move leads nowhere.
  | repeated(Chord)  // Two of the group's own commands would have it.
  | refused(Chord, Refusal)
  | taken(Chord, holder: Size)
  | kept  // The group stays on the chords that it had in an earlier run.

pub fn Keymap.new(take keyboard: Keyboard, take exclusions: Exclusions, all: [Group]) -> Keymap {
  Keymap { keyboard, exclusions, placements: all.map(group => Placement { group }), holders: Map() }
}

pub fn Keymap.is_placed(self, at: Size) -> Bool { not @placements[at].chords.is_empty() }

// Returns the menu label of one of a group's commands, or none if it has no shortcut.
pub fn Keymap.label(self, at: Size, command: Size) -> Text? {
  require at < @placements.size and command < @placements[at].group.commands.size
  claim (result is not none) == @is_placed(at)
  claim if @is_placed(at) {
    result == labels.label(@keyboard, @placements[at].chords[command])
  }

  labels.label(@keyboard, try @placements[at].chords.get(command))
}

// Gives the group at this position its wanted chords, after the move, or says what's in the way.
pub fn Keymap.place(edit self, at: Size, wanted: [Chord], move: Move) -> Obstacle? {
  require at < @placements.size and not @is_placed(at)
  require wanted.size == @placements[at].group.commands.size

  claim @extends(old self)

  // Chords that are free are always given, and nothing else changes.
  claim (result is none) == (old self).fits(at, wanted, move)
  claim if result is none {
    @is_placed(at) and @placements[at].wanted == wanted and @placements[at].move == move
  } else {
    identical(self, old self)
  }

  claim every other, placement in @placements {
    if other != at { placement == (old @placements)[other] }
  }

  claim every moved: List<Chord> {
    if result is some(obstacle) and move.takes(@keyboard.layout.board, wanted, moved) {
      @is_in_the_way(obstacle, at, moved)
    }
  }

  chords = @free_chords(at, wanted, move) catch obstacle { return obstacle }
  record(edit @holders, chords, at)
  edit placement = @placements[at]
  placement.wanted = wanted
  placement.move = move
  placement.chords = chords
  none
}

// Does the same for chords that the group had in an earlier run.
pub fn Keymap.keep(edit self, at: Size, wanted: [Chord], move: Move) -> Obstacle? {
  require at < @placements.size and not @is_placed(at)
  require wanted.size == @placements[at].group.commands.size

  claim @has_setting_of(old self)
  claim if result is none {
    @placements[at].is_kept and @placements[at].wanted == wanted and @placements[at].move == move
  } else {
    identical(self, old self)
  }

  claim every other, placement in @placements {
    if other != at { placement == (old @placements)[other] }
  }

  claim every moved: List<Chord> {
    if result is some(obstacle) and move.takes(@keyboard.layout.board, wanted, moved) {
      @is_in_the_way(obstacle, at, moved)
    }
  }

  obstacle = @place(at, wanted, move)
  if obstacle is none { @placements[at].is_kept = true }
  obstacle
}

// Whether it's about the same keyboard, modes and commands.
pub spec fn Keymap.has_setting_of(self, earlier: Keymap) -> Bool {
  identical(@keyboard, earlier.keyboard)
    and identical(@exclusions, earlier.exclusions)
    and @placements.size == earlier.placements.size
    and every at, before in earlier.placements { @placements[at].group == before.group }
}

// Whether it has also taken no shortcut back, and counts the same ones as kept.
pub spec fn Keymap.extends(self, earlier: Keymap) -> Bool {
  @has_setting_of(earlier) and every at, before in earlier.placements {
    @placements[at].is_kept == before.is_kept
      and (before.chords.is_empty() or @placements[at] == before)
  }
}

// Returns the wanted chords after the move, or fails with what's in the way of one of them.
inline fn Keymap.free_chords(self, at: Size, wanted: [Chord], move: Move) -> List<Chord> {
  require at < @placements.size
  claim succeeds == @fits(at, wanted, move)
  claim if succeeds {
    result.size == wanted.size
      and every i, chord in result { move.apply(@keyboard.layout.board, wanted[i]) == chord }
  }

  claim every moved: List<Chord> {
    if fails Obstacle(obstacle) and move.takes(@keyboard.layout.board, wanted, moved) {
      @is_in_the_way(obstacle, at, moved)
    }
  }

  var chords = List<Chord>()
  for done, original in wanted {
    invariant chords.size == done
      and every i, chord in chords { move.apply(@keyboard.layout.board, wanted[i]) == chord }

    // This is why the new chords clash with none that were given out before.
    invariant every chord in chords { @is_free(@placements[at].group.scope, chord) }

    chord = move.apply(@keyboard.layout.board, original) else fail Obstacle.unreachable
    if chords.has(chord) { fail Obstacle.repeated(chord) }
    if @rival(@placements[at].group.scope, chord) is some(holder) {
      fail Obstacle.taken(chord, holder)
    }

    if @keyboard.refusal(chord) is some(refusal) { fail Obstacle.refused(chord, refusal) }
    chords.push(chord)
  }

  chords
}

// Whether the move takes the wanted chords to different ones, which are all usable and free.
pub spec fn Keymap.fits(self, at: Int, wanted: [Chord], move: Move) -> Bool {
  board = @keyboard.layout.board
  0 <= at < @placements.size and every i, original in wanted {
    move.apply(board, original) is some(chord)
      and @keyboard.refusal(chord) is none
      and @is_free(@placements[at].group.scope, chord)
      and every j in 0..i { move.apply(board, wanted[j]) != chord }
  }
}

// Whether the obstacle really stops the group from having these chords.
pub spec fn Keymap.is_in_the_way(self, obstacle: Obstacle, at: Int, chords: [Chord]) -> Bool {
  asker = @placements.get(at) else return false
  match obstacle {
    :repeated(chord) => any i in 0..chords.size {
      chords[i] == chord and any j in 0..i { chords[j] == chord }
    }
    :refused(chord, refusal) => chords.has(chord) and @keyboard.refusal(chord) == refusal
    :taken(chord, holder) => chords.has(chord)
      and @placements.get(holder) is some(rival)
      and rival.chords.has(chord)
      and @exclusions.can_overlap(asker.group.scope, rival.group.scope)
    :unreachable | :kept => false
  }
}

spec fn is_holder(holders: Map<Chord, List<Size>>, chord: Chord, at: Int) -> Bool {
  holders.get(chord) is some(positions) and any position in positions { position == at }
}

fn record(edit holders: Map<Chord, List<Size>>, chords: [Chord], at: Size) {
  claim every chord: Chord {
    every other: Size {
      is_holder(holders, chord, other)
        == (is_holder(old holders, chord, other) or (other == at and chords.has(chord)))
    }
  }

  for added in chords { holders.get_or_insert(added, []).push(at) }
}

// Whether the group could have these chords in place of its own, with no other group moving.
pub fn Keymap.could_have(self, at: Size, chords: [Chord]) -> Bool {
  require at < @placements.size
  claim result == every i, chord in chords {
    not chords[..i].has(chord)
      and @keyboard.refusal(chord) is none
      and every other, placement in @placements {
        if other != at and placement.chords.has(chord) {
          not @exclusions.can_overlap(@placements[at].group.scope, placement.group.scope)
        }
      }
  }

  for i, chord in chords {
    if chords[..i].has(chord) or @keyboard.refusal(chord) is not none { return false }

    // If the group has the chord itself, no rival can have it too.
    if @rival(@placements[at].group.scope, chord) is some(holder) and holder != at { return false }
  }

  true
}

// Returns the position of a group that has the chord, and can be active in this scope.
fn Keymap.rival(self, scope: Scope, chord: Chord) -> Size? {
  claim (result is none) == @is_free(scope, chord)

  holders = try @holders.get(chord)
  holders.first_where(holder => @exclusions.can_overlap(scope, @placements[holder].group.scope))
}

pub spec fn Keymap.is_free(self, scope: Scope, chord: Chord) -> Bool {
  every placement in @placements {
    if placement.chords.has(chord) { not @exclusions.can_overlap(scope, placement.group.scope) }
  }
}
