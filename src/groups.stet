// Commands, and the shortcuts that contributors would like for them.
import ./keyboards { Keyboard }
import ./keys { Chord }
import ./modes { Scope }
import ./shortcuts { Shortcut }
import ./systems { System }

pub data Command { id: Text, title: Text }

// It has a shortcut for each command of its group. With no `systems`, it applies on all of them.
pub data Preference { shortcuts: List<Shortcut>, systems: List<Text> = [] }

// A command by itself, or commands that move together. The best preference comes first.
pub data Group {
  commands: List<Command>,
  scope: Scope = :everywhere,
  preferences: List<Preference> = [],
} where not commands.is_empty()

pub fn Group.preferences_on(self, system: System) -> List<Preference> {
  claim result == @ranked_on(system)

  @preferences.filter(
    preference => preference.systems.is_empty() or preference.systems.has(system.id)
  )
}

// The preferences that apply on this system, in the order in which they were written.
pub spec fn Group.ranked_on(self, system: System) -> [Preference] {
  @preferences.filter(
    preference => preference.systems.size == 0 or preference.systems.has(system.id)
  )
}

// Returns the chords that the preference asks for, or none unless the layout can type all of them.
pub fn Preference.as_written(self, keyboard: Keyboard) -> List<Chord>? {
  claim if result is some(chords) {
    @asks_for(keyboard, chords)
  } else {
    not @can_be_typed(keyboard)
  }

  var chords = List<Chord>()
  for shortcut in @shortcuts { chords.push(try keyboard.resolve(shortcut)) }
  chords
}

// Returns the chords that the preference would have on a US keyboard.
pub fn Preference.at_us_positions(self, keyboard: Keyboard) -> List<Chord>? {
  claim if result is some(chords) {
    @has_us_positions(keyboard, chords)
  } else {
    any shortcut in @shortcuts { keyboard.us_position(shortcut) is none }
  }

  var chords = List<Chord>()
  for shortcut in @shortcuts { chords.push(try keyboard.us_position(shortcut)) }
  chords
}

// Returns the chords from which the preference's fallbacks set out.
pub fn Preference.fallback_start(self, keyboard: Keyboard) -> List<Chord>? {
  claim if result is some(chords) { @starts_from(keyboard, chords) }
  claim every chords: List<Chord> {
    if @starts_from(keyboard, chords) { result == chords }
  }

  @as_written(keyboard) else @at_us_positions(keyboard)
}

// Whether a fallback may set out from these chords. If any shortcut goes to its US position, all
// do.
pub spec fn Preference.starts_from(self, keyboard: Keyboard, chords: [Chord]) -> Bool {
  if @can_be_typed(keyboard) {
    @asks_for(keyboard, chords)
  } else {
    @has_us_positions(keyboard, chords)
  }
}

pub spec fn Preference.can_be_typed(self, keyboard: Keyboard) -> Bool {
  every shortcut in @shortcuts { keyboard.resolve(shortcut) is not none }
}

pub spec fn Preference.asks_for(self, keyboard: Keyboard, chords: [Chord]) -> Bool {
  chords.size == @shortcuts.size
    and every i, shortcut in @shortcuts { keyboard.resolve(shortcut) == chords[i] }
}

spec fn Preference.has_us_positions(self, keyboard: Keyboard, chords: [Chord]) -> Bool {
  chords.size == @shortcuts.size
    and every i, shortcut in @shortcuts { keyboard.us_position(shortcut) == chords[i] }
}
