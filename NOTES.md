# Notes

## Open questions
None.

## Rules that must always hold
1. One keystroke never triggers two commands: commands that can be active together never share a
   shortcut.
2. A key combination that my system has reserved is never taken.
3. Paired commands move together: both get the same preference, changed in the same way, or neither
   gets a shortcut.
4. A menu label names exactly the keys that trigger its command on my system and layout, and no two
   key combinations there have the same label, however its accents are written.
5. Every shortcut can be pressed on my keyboard, without a dead key or AltGr.
6. No command loses a preferred shortcut that was free, unless `--keep` keeps its old one, and I'm
   told of any that's left without one.
7. On a Mac, no command ever gets Insert, and I'm told of any that's left without a shortcut for it.
8. With `--keep`, a shortcut that I've learned only changes or goes for one of five reasons, and the
   report always tells me. Its command is no longer described, has no preference here, is renewed or
   has to move with its partners, or else an old shortcut of theirs is now taken or unusable.
9. Whatever the old keymaps hold, nothing clashes, nothing reserved or unpressable is given out, and
   partners move together.
10. Keeping a run's own output, with the same descriptions and no `--renew`, writes the same files
    again.
11. A layout's words change no shortcut: keymap.json is the same with them or without.
12. A layout's words appear on that layout alone, and are the same in its menu, report and picture.
13. A run never writes one keyboard's files into another's folder.
14. The picture shows every label whole, with its keys in order.

## Other rules that a user would notice
- Any two modes can be on together, unless an `exclusive` line names both. A forgotten line then
  costs a fallback, and never causes a clash.
- In a clash, a kept shortcut beats any preference, a higher preference beats a lower one, and any
  preference beats a fallback. Of two old shortcuts, one whose command and partners have the same
  sets of modes as before beats one whose don't. Between equals, the command that's described first
  wins.
- What's kept is the key's position and the modifiers. If a layout is edited so that the key types
  something else, the label changes, and the shortcut still counts as the same.
- Partners' old shortcuts are a possible fallback if the steps that settle a clash lead to them on
  today's layout, whether or not they're free. So adding Win, or moving to a key that the board now
  lacks, isn't one.
- A keyboard also has no old keymap if its folder is a plain file, or if a link there leads nowhere
  but stays inside the kept folder.
- An old shortcut only counts as taken if another command has kept it.
- An old keymap needs every field that the program writes, and any others are ignored. The order of
  its modifiers and modes doesn't matter, and nor do repeats. `Primary` is an unknown modifier there.
- A dead key, or a character that needs AltGr, is awkward and isn't used.
- A letter from A to Z that the layout lacks, as Russian does, is at its US position. That counts as
  getting the preference, unless the key has another letter from A to Z. Then it's only a fallback.
- A character that needs Shift gets it, and a label names the key by what it types alone. So
  `letter Primary+1` is Ctrl+Shift+& in French. Use `position` for digits that shouldn't need Shift.
- A capital that needs Shift doesn't count as its letter, since Hebrew has all the Latin ones there.
- A character that's on several keys means one of them: one that isn't dead, invisible or a twin, if
  there is one, then one that needs no Shift, and then the first from the top left. The others aren't
  tried if that one is taken or reserved, or types by AltGr.
- A reserved letter covers every way to type it, and also its US position if it's harder to type
  than on a US keyboard. Its capital with Shift is only covered if the reservation has Shift too.
- Ctrl+Alt on Windows, and Option on a Mac, act as AltGr. They aren't used on a key that has an
  `altgr` character, with or without Shift.
- A key that types a space or an invisible character, such as a joiner, isn't used.
- Two keys are twins if their names in a label would be the same, apart from case, or canonically
  equivalent. Neither is used.
- A dead key is no twin. Ctrl+^ means the key that types ^ at once, though the picture shows ^ on both.
- A Mac calls Backspace ⌫, Delete ⌦ and Enter ↩, in its menu, report and picture. There a key that
  types one of those signs alone counts as a twin and isn't used, but the real key still is.
- Where a Mac spells a modifier out, it doesn't use the layout's word. Its legend says "⇧ Shift", and
  its report "already needs Shift".
- On a Mac, Insert is a missing key, with any modifiers, and isn't in the picture. A description may
  still name it anywhere. A preference that has it has no fallback there, but the command's others do.
- Words are refused only if two key combinations would get the same label, apart from case, invisible
  characters and how accents are written, on a system that has the layout. So two keys may swap names,
  and a word may have a plus sign, as `Bild+` does. A word may also be what's on a dead key or a twin,
  which no label names, and a modifier may share one with a key that isn't a modifier, since that
  always comes last.
- The small letter of İ is i, so a dot above an i doesn't make another label.
- Any space, even a no-break one, makes a word into several, and invisible characters alone are no word.
- A character in Unicode's category M, or the Thai or Lao sign AM, comes after a dotted circle (◌) in
  labels, in the report's reasons and at every level of a key in the picture. Descriptions write it
  bare, and titles and a layout's words are left as written.
- A key types one character at each level. Write `--` for one that types more, except in an `altgr`
  line. There `--` frees the key for shortcuts, so write some character for a key that types anything
  at all with AltGr, even if it needs Shift too. Shift+AltGr has no line of its own.
- Modifiers are added in this order: Shift, Alt, Primary, Primary+Shift, Alt+Shift, Primary+Alt, and
  all three. Of two keys that are as near, the one in the nearer row comes first, then the upper, and
  then the left. Each change is tried on all of a command's preferences before the next.
- A fallback never drops a modifier. So on Windows, if every key has an AltGr character, Ctrl+Alt+E
  has nowhere to go, and is reported. A function key only moves to another, and Tab, Enter and the
  like only gain modifiers.
- A preference that the layout has no easy keys for has no fallback of its own, unless a US keyboard
  has all its characters. In German that goes for `€`, `Shift+§` and the pair `ö ]`.
- A shortcut that's been given out isn't taken back to make room for another command.
- A command with no preference for a system has no shortcut there, which isn't an error.
- Keymaps and menus are JSON, and a keymap's keys have their W3C `KeyboardEvent.code` names on every
  system.
- The example's reserved keys are a sample, and aren't complete.
- The example gives a Mac its own layouts, `us-mac`, `dvorak-mac` and `de-mac`, which list Option's
  dead keys. On the first two, those are the keys that type `` ` ``, e, u, i and n.
- A run that's cut short may leave a folder with files missing, but never with files from two runs,
  apart from a hidden unfinished one. It never leaves a keyboard without the keymap.json that it had.
- If a described folder in `--out` becomes a link during a run, the run stops there and exits with 3.
- Runs whose `--keep` folder is also their `--out` folder take turns. Each prints a keyboard's part of
  the report before it replaces that keymap, and stops if it can't, so no change goes untold.
- Folders of systems and layouts that are no longer described stay in the output, with their old
  keymaps, since the folder may hold other things.
- The picture shortens long titles and lists of modes, and a key shows at most four lines. Its list
  has every shortcut. A long label leaves its title about ten letters, and a long legend leaves the
  heading half of their line.
- Text with more than two accents on a letter is printed smaller. On a key, so is a line that has two,
  or one that Unicode can't join to its letter. Text with an enclosing mark, or with a vowel sign that
  has no letter, gets a space at each end.
- In the picture, a word or a title reads in the direction of its first letter, and direction marks
  keep it in its place. The heading and the lines on a key go from left to right, as labels do.
