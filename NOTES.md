# Notes

## Open questions
None.

## Rules that must always hold
They hold with `--keep` too, whatever the old keymaps have in them.

1. One keystroke never triggers two commands: commands that can be active together never share a
   shortcut.
2. A key combination that my system has reserved is never taken.
3. Paired commands move together: both get the same preference, changed in the same way, or neither
   gets a shortcut.
4. A menu label names exactly the keys that trigger its command on my system and layout, and no two
   key combinations there have the same label, however its accents are written.
5. Every shortcut can be pressed on my keyboard, without a dead key, AltGr or a key that it lacks.
6. No command loses a preferred shortcut that was free, unless `--keep` keeps its old one, and I'm
   told of any that's left without one.
7. With `--keep`, a shortcut that I've learned only changes or goes for one of the five reasons in
   README.md, and the report always tells me.
8. Keeping a run's own output, with the same descriptions and no `--renew`, writes the same files
   again.
9. A layout's words change no shortcut. They appear on that layout alone, and are the same in its
   menu, report and picture.
10. A run never writes one keyboard's files into another's folder.
11. The picture shows every label whole, with its keys in order.

## Other rules that a user would notice

### Which key a shortcut gets
- A character that needs Shift gets it, and a label names the key by what it types alone. So
  `letter Primary+1` is Ctrl+Shift+& in French. Use `position` for digits that shouldn't need Shift.
- A capital that needs Shift doesn't count as its letter, since Hebrew has all the Latin ones there.
- A key that types a space or an invisible character, such as a joiner, isn't used.
- Two keys are *twins* if their names in a label would be the same, apart from case, or canonically
  equivalent. Neither is used. A dead key is no twin, so Ctrl+^ means the key that types ^ at once,
  though the picture shows ^ on both.
- On a Mac, a key that types ⌫, ⌦ or ↩ alone is a twin too, but the real key with that sign is used.
- A character that's on several keys means one of them: one that isn't dead, invisible or a twin, if
  there is one, then one that needs no Shift, and then the first from the top left. The others aren't
  tried if that one is taken or reserved, or types by AltGr.
- Ctrl+Alt on Windows, and Option on a Mac, act as AltGr, with or without Shift.
- In an `altgr` line, `--` frees the key for shortcuts. So write some character for a key that types
  anything at all with AltGr, even if it needs Shift too, since Shift+AltGr has no line of its own. In
  the other lines, write `--` for a key that types more than one character.
- A reserved letter's US position is reserved too if the letter is harder to type than it is there.
- A command with no preference for a system has no shortcut there, which isn't an error.

### Fallbacks
- Modifiers are added in this order: Shift, Alt, Primary, Primary+Shift, Alt+Shift, Primary+Alt, and
  all three. Of two keys that are as near, the one in the nearer row comes first, then the upper, and
  then the left. Each change is tried on all of a command's preferences before the next.
- A function key only moves to another, and Tab, Enter and the like only gain modifiers.
- A preference that the layout has no easy keys for has no fallback of its own, unless a US keyboard
  has all its characters. In German that goes for `€`, `Shift+§` and the pair `ö ]`.
- A shortcut that's been given out isn't taken back to make room for another command.

### Old keymaps
- What's kept is the key's position and the modifiers. If a layout is edited so that the key types
  something else, the label changes, and the shortcut still counts as the same.
- Partners' old shortcuts are a possible fallback if the steps that settle a clash lead to them on
  today's layout, whether or not they're free. So adding Win, or moving to a key that the board now
  lacks, isn't one.
- A keyboard also has no old keymap if its folder is a plain file, or if a link there leads nowhere
  but stays inside the kept folder.
- An old keymap needs every field that the program writes, and any others are ignored. The order of
  its modifiers and modes doesn't matter, and nor do repeats. `Primary` is an unknown modifier there.

### Labels and a layout's words
- Words are refused only if two key combinations would get the same label, apart from case, invisible
  characters and how accents are written, on a system that has the layout. So two keys may swap names,
  and a word may have a plus sign, as `Bild+` does. A word may also be what's on a dead key or a twin,
  which no label names, and a modifier may share one with a key that isn't a modifier, since that
  always comes last.
- The small letter of İ is i, so a dot above an i doesn't make another label.
- Any space, even a no-break one, makes a word into several, and invisible characters alone are no word.
- Where a Mac spells a modifier out, it doesn't use the layout's word. Its legend says "⇧ Shift", and
  its report "already needs Shift".
- The characters that get a dotted circle are those in Unicode's category M, and the Thai and Lao sign
  AM. They get it in labels, in the report's reasons and at every level of a key in the picture, but
  not in a title or a layout's word.

### The output folder
- A run that's cut short may leave a folder with files missing, but never with files from two runs,
  apart from a hidden unfinished one. It never leaves a keyboard without the keymap.json that it had.
- If a described folder in `--out` becomes a link during a run, the run stops there and exits with 3.
- Runs whose `--keep` folder is also their `--out` folder take turns. Each prints a keyboard's part of
  the report before it replaces that keymap, and stops if it can't, so no change goes untold.
- Folders of systems and layouts that are no longer described stay in the output, with their old
  keymaps, since the folder may hold other things.

### The picture
- A key shows at most four lines, and a Mac's picture has no Insert key. A long label leaves its title
  about ten letters, and a long legend leaves the heading half of their line.
- Text with more than two accents on a letter is printed smaller. On a key, so is a line that has two,
  or one that Unicode can't join to its letter. Text with an enclosing mark, or with a vowel sign that
  has no letter, gets a space at each end.
- A word or a title reads in the direction of its first letter, and direction marks keep it in its
  place. The heading and the lines on a key go from left to right.

### The example
- Its reserved keys are a sample, and aren't complete.
- It gives a Mac its own layouts, `us-mac`, `dvorak-mac` and `de-mac`, which list Option's dead keys.
  On the first two, those are the keys that type `` ` ``, e, u, i and n.
