# Notes

## Open questions
SPEC.md is a short brief, so these were decided without the owner.
- **Which modes can be active together?** Any two, unless an `exclusive` line names both. A forgotten
  line then costs a fallback, and never causes a clash.
- **Who wins a clash?** A higher preference beats a lower one, and any preference beats a fallback.
  Between equals, the command that's described first wins.
- **What's an awkward key?** A dead key, or a character that needs AltGr. Neither is used.
- **What format does the paint program read?** None was named, so keymaps and menus are JSON, and
  keys have their W3C `KeyboardEvent.code` names.
- **Are the example's reserved keys complete?** No. They're a sample, written from memory.

## Rules that must always hold
1. One keystroke never triggers two commands: commands that can be active together never share a
   shortcut.
2. A key combination that my system has reserved is never taken.
3. Paired commands move together: both get the same preference, changed in the same way, or neither
   gets a shortcut.
4. A menu label names exactly the keys that trigger its command on my layout, and no others.
5. Every shortcut can be pressed on my keyboard, without a dead key or AltGr.
6. No command loses a preferred shortcut that was free, and I'm told of any that's left without one.

## Other rules that a user would notice
- A letter from A to Z that the layout lacks, as Russian does, is at its US position. That counts as
  getting the preference, unless the key has another letter from A to Z. Then it's only a fallback.
- A character that needs Shift gets it, and a label names the key by what it types alone. So
  `letter Primary+1` is Ctrl+Shift+& in French. Use `position` for digits that shouldn't need Shift.
- A character that's on several keys means one of them: a key that can be used, if there is one, then
  one that needs no Shift, and then the first from the top left.
- A reserved letter covers every way to type it, and also its US position if it's harder to type
  than on a US keyboard. Its capital with Shift is only covered if the reservation has Shift too.
- Ctrl+Alt on Windows, and Option on a Mac, act as AltGr. They aren't used on a key that has an
  `altgr` character, with or without Shift.
- A key that types a space or an invisible character, such as a joiner, isn't used.
- If two keys would have the same name in a label, or differ only by case, neither is used.
- A key types one character at each level. Write `--` for one that types more.
- Modifiers are added in this order: Shift, Alt, Primary, Primary+Shift, Alt+Shift, Primary+Alt, and
  all three. Of two keys that are as near, the one in the nearer row comes first, then the upper, and
  then the left. Each change is tried on all of a command's preferences before the next.
- A fallback never drops a modifier. A function key only moves to another, and Tab, Enter and the
  like only gain modifiers.
- A character that's on neither the layout nor a US keyboard has no fallback of its own.
- A shortcut that's been given out isn't taken back to make room for another command.
- A command with no preference for a system has no shortcut there, which isn't an error.
- Folders for systems and layouts that are no longer described are left in the output. A run that's
  cut short may leave a folder with files missing, but never with files from two runs.
- The picture shortens long titles, and a key shows at most four lines. Its list has every shortcut.
