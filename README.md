# Shortcut maps

Turns a paint program's preferred shortcuts into a keymap, menu labels and a printable keyboard
picture for every system and keyboard layout. Clashes are settled by which tools can be active
together.

    stet build                              # writes tmp/main
    tmp/main example/*.keys                 # only reports what had to move
    tmp/main example/*.keys --out tmp/maps  # also writes the files

Part of the report:

    windows/de: 30 as preferred, 8 moved
      export                           Strg+Alt+W             Strg+Alt+E types a character
      brush-smaller brush-larger       Ü +                    there's no easy key for [ ]

Each folder, such as tmp/maps/windows/de, gets three files:
- `keymap.json` has each command's `key` (a W3C `KeyboardEvent.code`), the exact `modifiers` to
  hold, and its `modes`, which is empty if it applies everywhere.
- `menu.json` has each command's `title` and, if it has one, its `shortcut` label.
- `keyboard.svg` is the picture, with a list of all the shortcuts below it.

It exits with 1 if a command was left without a shortcut (the files are still written), with 2 for a
mistake in the input (nothing is written), and with 3 if it couldn't write.

## From one release to the next
Save each release's output, and name it with `--keep` when you make the next. Commands then keep the
shortcuts that people have learned, even if their preferences have changed, and new ones fit around
them.

    tmp/main example/*.keys --out tmp/1.0
    # Edit the descriptions, and then:
    tmp/main example/*.keys --keep tmp/1.0                # only reports what would change
    tmp/main example/*.keys --keep tmp/1.0 --out tmp/1.1
    tmp/main example/*.keys --keep tmp/1.0 --out tmp/1.1 --renew export  # plans export afresh

`--renew` may be repeated, and the `--keep` folder may also be the `--out` folder. A keyboard that has
no keymap.json there is planned afresh. Each other one gets a part in the report for release notes:

    windows/us since last time: 30 same, 1 changed, 1 new, 1 lost
      curves  Ctrl+M  Ctrl+Shift+M  Ctrl+M is reserved
      mixer   (none)  Ctrl+K        new
      print   Ctrl+P  (none)        no longer described

A shortcut only changes or goes for one of these reasons, and the report gives the first that applies.

| Reason | Meaning |
|-|-|
| no longer described | The command is gone, or has another name. |
| no preference here | It has none for this system. |
| renewed | `--renew` names it or a partner. |
| partners move together | One of them had no shortcut, or their old ones are neither a preference of theirs nor a possible fallback of one. |
| Ctrl+M is reserved, and the like | Its old shortcut, or a partner's, is now taken, reserved or otherwise unusable. |

In the usual part of the report, a kept command that lacks its first preference counts as moved, with
the reason "kept". If that says "kept, though its first preference is free", you may want to renew it.

A changed or lost shortcut doesn't itself change the exit code. It's a mistake in the input if no
described keyboard has an old keymap, if one is unreadable, malformed or for another keyboard, or if
`--renew` names no described command or comes without `--keep`.

A system or layout that's renamed starts afresh. To carry its keymaps over, rename its folders in a
copy of the old output, and change `"system"` or `"layout"` in each of their keymap.json files. If `de`
is now `german`:

    cp -R tmp/1.0 tmp/renamed
    for folder in tmp/renamed/*/de; do
      sed -i.bak 's/"layout": "de"/"layout": "german"/' "$folder/keymap.json"
      mv "$folder" "${folder%/de}/german"
    done
    tmp/main example/*.keys --keep tmp/renamed --out tmp/1.1

Each keyboard that was carried over has a "since last time" part in the report.

## Describing things
Split a description among as many files as you like. Indented lines belong to the heading above, and
a line that begins with `#` is a comment. Lines end with LF or CR LF. Names use a-z, 0-9, `-`, `_`
and dots.

    modes brush eraser select
    exclusive brush eraser select

    command undo Undo
      letter Alt+Backspace on windows
      letter Primary+Z
    command brush-smaller Smaller Brush
      with brush-larger Larger Brush
      in brush eraser
      letter [ ]
      position , .

    system windows windows Windows
      reserve letter Alt+Tab Alt+F4
      reserve position Ctrl+Shift+0
      reserve modifiers Meta

    layout de iso German
      keys  (^) 1 2 3 4 5 6 7 8 9 0 ß (´)
      keys  q w e r t z u i o p ü +
      shift Q W E R T Z U I O P Ü *
      altgr @ -- € -- -- -- -- -- -- -- -- ~
      keys  a s d f g h j k l ö ä #
      keys  < y x c v b n m , . -
      call  Ctrl Strg
      call  Delete Entf

| Line | Meaning |
|-|-|
| `modes NAME...` | Declares tools and other states. |
| `exclusive MODE...` | At most one of these is on at a time. Any other modes may be on together. |
| `command NAME TITLE` | A command. |
| · `with NAME TITLE` | A partner, which shares its modes and moves with it. There may be several. |
| · `in MODE...` | It's active while any of these is on. Without this line, it's always active. |
| · `letter KEYS... [on SYSTEM...]` | A preference that follows the character, with a shortcut for the command and each partner. The best comes first. |
| · `position KEYS... [on SYSTEM...]` | The same, but it stays where a US keyboard has that character. A code such as `IntlBackslash` works too. |
| `system NAME FAMILY TITLE` | FAMILY is `windows`, `mac` or `linux`. |
| · `reserve letter KEYS...`, `reserve position KEYS...` | Shortcuts that the system keeps. |
| · `reserve modifiers HELD...` | It keeps everything that holds those, as in `Meta` or `Ctrl+Alt`. |
| `layout NAME BOARD TITLE` | BOARD is `ansi`, `iso`, `abnt` or `jis`. |
| · `keys`, `shift`, `altgr` | Four `keys` rows from the digits down, each with what it types with Shift and AltGr if you like. `(^)` is a dead key, and `--` is nothing. |
| · `on SYSTEM...` | Only these systems have the layout. |
| · `call KEY WORD` | What the layout calls `Ctrl`, `Alt`, `Shift`, `Meta` or one of the fifteen keys from `Escape` to `ArrowRight` below. WORD is one word, in any script, and a key has at most one line. |

The modifiers are `Ctrl`, `Alt`, `Shift`, `Meta` (Windows, Super or Command) and `Primary`, which is
Command on a Mac and Ctrl elsewhere. Besides characters, the keys are `F1` to `F12`, `Escape`, `Tab`,
`Space`, `Enter`, `Backspace`, `Insert`, `Delete`, `Home`, `End`, `PageUp`, `PageDown`, `ArrowUp`,
`ArrowDown`, `ArrowLeft` and `ArrowRight`. A Mac has no Insert, so a command that asks for it needs
another preference there.

A Mac's labels call Backspace ⌫, Delete ⌦ and Enter ↩. An accent or a vowel sign is written bare in a
description, and shown on a dotted circle, as in Ctrl+◌ื.

A layout's words replace the usual ones in its menu, report and picture, so Ctrl+Del becomes Strg+Entf.
A Mac keeps its signs (⌃ ⌥ ⇧ ⌘ ⌫ ⌦ ↩) and reports its missing Insert as Insert, but its other keys take
their words. Descriptions and keymap.json always use the English names. Words change no shortcut, and
with `--keep` the old labels use today's. It's a mistake if they'd give two key combinations the same
label, as `call Ctrl Shift` or `call Delete E` would.

## How a clash is settled
Every command has its turn at one step before any goes on to the next. Within a step, the command
that's described first goes first.
1. Its first preference, then its second, and so on.
2. If the layout has no easy key for a preferred character, that character's US position.
3. The same key, with Shift, Alt or Primary added.
4. The nearest free key, and then those keys with modifiers added.

With `--keep`, commands get their old shortcuts back before step 1. Those whose set of modes is
unchanged, and their partners' too, go first.

## What's proved, and what's tested
The proofs hold for any commands, modes, systems, layouts and old keymaps. They begin once the
descriptions and old keymaps have been read, and end before the files and the report are written out.

| Rule | Proved | Only tested |
|-|-|-|
| No clashes | Whichever modes are on, a keystroke triggers at most one command. Two commands only count as clashing if their modes can be on together. | |
| Reserved keys | No command gets a chord that holds reserved modifiers, a reserved position, or a key that has a reserved letter alone, with Shift or with AltGr. Its capital counts too, but with Shift only if Shift was reserved. A chord only counts as reserved if a reservation concerns it. | Just when a reserved character's US position is reserved too. |
| Letter or position | A position stays on its key. A letter is looked for on a key that types it, and on one that isn't dead, invisible or a twin if there is one. A missing letter from A to Z is at its US position, unless that key has another, so no two of them ask for the same chord. | Which of several such keys is chosen. |
| Pairs | Partners all get a shortcut or none does. They set out from one preference, all as written or all at their US positions. A fallback changes them in the same way: it drops no modifier, and they keep their difference in modifiers and their distance. | The tables of where keys are, and what they type in the US. |
| Labels | A command has a label just when it has a shortcut, and no other chord on that keyboard has that label. Where a layout has words, that's checked as the description is read, and the check is proved to miss nothing. A label names a typing key by its character, or by its capital, with at most a dotted circle before it, and no other typing key's name differs just by case. Backspace, Delete and Enter are ⌫, ⌦ and ↩ on a Mac, and elsewhere the layout's words or else Backspace, Del and Enter, whatever the layout types. The other keys from Escape to ArrowRight have the layout's word if there is one, apart from a Mac's Insert. | The words for modifiers, and the usual ones for other keys such as PageUp. That words are refused if labels differ just by case or invisible characters. Which characters count as invisible, and which get the circle. |
| A layout's words | They change neither which chord a preference asks for, nor which chords may be given out. | That the whole keymap.json is the same without them. That they're on that layout alone, and the same in its menu, report and picture. |
| Shortcuts can be pressed | A shortcut's key is never blank or dead, nor dead with Shift if Shift is held. It never holds what acts as AltGr on a key that has an `altgr` character. On a Mac, it's never Insert. | That a layout has just the keys of its board. |
| Free preferences are given | A command only misses a preference if it gets a better one or keeps its old shortcut, if the keyboard rules it out or partners would share a chord, or if a command that can be active with it kept one of its chords, or won it by a higher preference or by an equal one that's described earlier. | The order of the fallbacks, and that one is found whenever there is one. |
| Learned shortcuts stay | A described command has exactly its old shortcut unless it has no preference here, it or a partner is renewed, a partner had none, no preference or fallback leads the partners there, or one of their old shortcuts is unusable, is shared between them, or was kept by a command that can be active with them. | Which of two clashing commands is kept. That a kept pair's fallback is one that the planner would try. That keeping a run's own output writes the same files. |
| You're told | A command that asked for a shortcut and has none gets a row in the report, and the exit code isn't 0. Every command whose shortcut differs from the old keymap's gets a row too, even if it's no longer described. | Printing the rows, their reasons and the counts, and that the code is 1. |

Reading descriptions, writing the JSON and drawing the picture are only tested, apart from the check
of a layout's words and a proof that no two keys or sets of modifiers have the same names in
keymap.json. No rule rests on a check of the finished keymap at run time.

test/rules.py runs the built program on random descriptions of up to about 1,900 commands, with every
kind of key and reservation, on the example's layouts and on odd ones for all four boards. It checks
the rules again from the files and the report alone, and compares every keymap with the one from a
plain planner in test/model.py. test/releases.py does the same with `--keep`, after random edits to
the descriptions and the old keymaps. test/words.py gives layouts awkward words, and checks which are
refused and that the rest change no keymap. test/example.py checks that none of Option's dead keys is
given out on the example's Mac layouts. Replacing a kept folder is tested with simulated crashes and
disk failures, and with two runs at once.
