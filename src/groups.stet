// Commands, and the shortcuts that contributors would like for them.
import ./keyboards { Keyboard }
import ./keys { Chord }
import ./modes { Scope }
import ./shortcuts { Shortcut }
import ./systems { System }

pub data Command { id: Text, title: Text }

// It has a shortcut for each command of its group. With no `systems`, it applies on all of them.
pub data Preference { shortcuts: List<Shortcut>, systems: List<Text> = [] }

// A command by itself, or commands that move together. The best preference comes first.
pub data Group {
  commands: List<Command>,
  scope: Scope = :everywhere,
  preferences: List<Preference> = [],
} where not commands.is_empty()

pub fn Group.preferences_on(self, system: System) -> List<Preference> {
  @preferences.filter(
    preference => preference.systems.is_empty() or preference.systems.has(system.id)
  )
}

// Returns the chords that the preference asks for, or none unless the layout can type all of them.
pub fn Preference.as_written(self, keyboard: Keyboard) -> List<Chord>? {
  var chords = List<Chord>()
  for shortcut in @shortcuts { chords.push(try keyboard.resolve(shortcut)) }
  chords
}

// Returns the chords that the preference would have on a US keyboard.
pub fn Preference.at_us_positions(self, keyboard: Keyboard) -> List<Chord>? {
  var chords = List<Chord>()
  for shortcut in @shortcuts { chords.push(try keyboard.us_position(shortcut)) }
  chords
}
