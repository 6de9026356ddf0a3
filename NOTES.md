# Notes

## Open questions
SPEC.md is a short brief, so these were decided without the owner.
- **Which modes can be active together?** Any two, unless an `exclusive` line names both. A forgotten
  line then costs a fallback, and never causes a clash.
- **Who wins a clash?** A higher preference beats a lower one, and any preference beats a fallback.
  Between equals, the command that's described first wins.
- **What's an awkward key?** A dead key, or a character that needs AltGr. Neither is used.
- **What format does the paint program read?** None was named, so keymaps and menus are JSON, and
  keys have their W3C `KeyboardEvent.code` names.

## Rules that must always hold
1. One keystroke never triggers two commands: commands that can be active together never share a
   shortcut.
2. A key combination that my system has reserved is never taken.
3. Paired commands move together: both get the same preference, changed in the same way, or neither
   gets a shortcut.
4. A menu label names exactly the keys that trigger its command on my layout, and no others.
5. Every shortcut can be pressed on my keyboard, and doesn't take a character that I need to type.
6. No command loses a preferred shortcut that was free, and I'm told of any that's left without one.
