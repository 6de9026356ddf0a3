# Shortcut maps

Turns a paint program's preferred shortcuts into a keymap, menu labels and a printable keyboard
picture for every system and keyboard layout. Clashes are settled by which tools can be active
together.

    stet build                              # writes tmp/main
    tmp/main example/*.keys                 # only reports what had to move
    tmp/main example/*.keys --out tmp/maps  # also writes the files

Part of the report:

    windows/de: 30 as preferred, 8 moved
      export                           Strg+Alt+W             Strg+Alt+E types a character
      brush-smaller brush-larger       Ü +                    there's no easy key for [ ]

Each folder, such as tmp/maps/windows/de, gets three files:
- `keymap.json` has each command's `key` (a W3C `KeyboardEvent.code`), the exact `modifiers` to
  hold, and its `modes`, which is empty if it applies everywhere.
- `menu.json` has each command's `title` and, if it has one, its `shortcut` label.
- `keyboard.svg` is the picture, with a list of all the shortcuts below it.

It exits with 1 if a command was left without a shortcut (the files are still written), with 2 for a
mistake in the input (nothing is written), and with 3 if it couldn't write.

Inside the `--out` folder, a link in place of a described system's or keyboard's folder is a mistake,
wherever it leads. The `--out` folder itself may be a link.

The picture is laid out for DejaVu Sans, where no text leaves its key, its column or the page, or
overlaps other text. Words, labels and the heading stay whole, and are printed smaller if need be.
Commands' titles and lists of modes may be shortened. The picture only asks for a sans-serif font, and
other fonts may differ, as may characters that DejaVu Sans lacks. In any script, the legend and each
label go from left to right, and each word reads in its own direction.

## From one release to the next
Save each release's output, and name it with `--keep` when you make the next. Commands then keep the
shortcuts that people have learned, even if their preferences have changed, and new ones fit around
them.

    tmp/main example/*.keys --out tmp/1.0
    # Edit the descriptions, and then:
    tmp/main example/*.keys --keep tmp/1.0                # only reports what would change
    tmp/main example/*.keys --keep tmp/1.0 --out tmp/1.1
    tmp/main example/*.keys --keep tmp/1.0 --out tmp/1.1 --renew export  # plans export afresh

`--renew` may be repeated, and the `--keep` folder may also be the `--out` folder. A keyboard that has
no keymap.json there is planned afresh. Each other one gets a part in the report for release notes:

    windows/us since last time: 30 same, 1 changed, 1 new, 1 lost
      curves  Ctrl+M  Ctrl+Shift+M  Ctrl+M is reserved
      mixer   (none)  Ctrl+K        new
      print   Ctrl+P  (none)        no longer described

A shortcut only changes or goes for one of these reasons, and the report gives the first that applies.

| Reason | Meaning |
|-|-|
| no longer described | The command is gone, or has another name. |
| no preference here | It has none for this system. |
| renewed | `--renew` names it or a partner. |
| partners move together | One of them had no shortcut, or their old ones are neither a preference of theirs nor a possible fallback of one. |
| Ctrl+M is reserved, and the like | Its old shortcut, or a partner's, is now taken, reserved or otherwise unusable. |

In the usual part of the report, a kept command that lacks its first preference counts as moved, with
the reason "kept". If that says "kept, though its first preference is free", you may want to renew it.

A changed or lost shortcut doesn't itself change the exit code. It's a mistake in the input if no
described keyboard has an old keymap, if one is unreadable, malformed or for another keyboard, or if
`--renew` names no described command or comes without `--keep`.

A system or layout that's renamed starts afresh. To carry its keymaps over, rename its folders in a
copy of the old output, and change `"system"` or `"layout"` in each of their keymap.json files. If `de`
is now `german`:

    cp -R tmp/1.0 tmp/renamed
    for folder in tmp/renamed/*/de; do
      sed -i.bak 's/"layout": "de"/"layout": "german"/' "$folder/keymap.json"
      mv "$folder" "${folder%/de}/german"
    done
    tmp/main example/*.keys --keep tmp/renamed --out tmp/1.1

Each keyboard that was carried over has a "since last time" part in the report.

## Describing things
Split a description among as many files as you like. Indented lines belong to the heading above, and
a line that begins with `#` is a comment. Lines end with LF or CR LF. Names use a-z, 0-9, `-`, `_`
and dots.

    modes brush eraser select
    exclusive brush eraser select

    command undo Undo
      letter Alt+Backspace on windows
      letter Primary+Z
    command brush-smaller Smaller Brush
      with brush-larger Larger Brush
      in brush eraser
      letter [ ]
      position , .

    system windows windows Windows
      reserve letter Alt+Tab Alt+F4
      reserve position Ctrl+Shift+0
      reserve modifiers Meta

    layout de iso German
      keys  (^) 1 2 3 4 5 6 7 8 9 0 ß (´)
      keys  q w e r t z u i o p ü +
      shift Q W E R T Z U I O P Ü *
      altgr @ -- € -- -- -- -- -- -- -- -- ~
      keys  a s d f g h j k l ö ä #
      keys  < y x c v b n m , . -
      call  Ctrl Strg
      call  Delete Entf

| Line | Meaning |
|-|-|
| `modes NAME...` | Declares tools and other states. |
| `exclusive MODE...` | At most one of these is on at a time. Any other modes may be on together. |
| `command NAME TITLE` | A command. |
| · `with NAME TITLE` | A partner, which shares its modes and moves with it. There may be several. |
| · `in MODE...` | It's active while any of these is on. Without this line, it's always active. |
| · `letter KEYS... [on SYSTEM...]` | A preference that follows the character, with a shortcut for the command and each partner. The best comes first. |
| · `position KEYS... [on SYSTEM...]` | The same, but it stays where a US keyboard has that character. A code such as `IntlBackslash` works too. |
| `system NAME FAMILY TITLE` | FAMILY is `windows`, `mac` or `linux`. |
| · `reserve letter KEYS...`, `reserve position KEYS...` | Shortcuts that the system keeps. |
| · `reserve modifiers HELD...` | It keeps everything that holds those, as in `Meta` or `Ctrl+Alt`. |
| `layout NAME BOARD TITLE` | BOARD is `ansi`, `iso`, `abnt` or `jis`. |
| · `keys`, `shift`, `altgr` | Four `keys` rows from the digits down, each with what it types with Shift and AltGr if you like. `(^)` is a dead key, and `--` is nothing. |
| · `on SYSTEM...` | Only these systems have the layout. |
| · `call KEY WORD` | What the layout calls `Ctrl`, `Alt`, `Shift`, `Meta` or one of the fifteen keys from `Escape` to `ArrowRight` below. WORD is one word, in any script, and a key has at most one line. |

The modifiers are `Ctrl`, `Alt`, `Shift`, `Meta` (Windows, Super or Command) and `Primary`, which is
Command on a Mac and Ctrl elsewhere. Besides characters, the keys are `F1` to `F12`, `Escape`, `Tab`,
`Space`, `Enter`, `Backspace`, `Insert`, `Delete`, `Home`, `End`, `PageUp`, `PageDown`, `ArrowUp`,
`ArrowDown`, `ArrowLeft` and `ArrowRight`. A Mac has no Insert, so a command that asks for it needs
another preference there.

A Mac's labels call Backspace ⌫, Delete ⌦ and Enter ↩. An accent or a vowel sign is written bare in a
description, and shown on a dotted circle, as in Ctrl+◌ื.

A layout's words replace the usual ones in its menu, report and picture, so Ctrl+Del becomes Strg+Entf.
A Mac keeps its signs (⌃ ⌥ ⇧ ⌘ ⌫ ⌦ ↩) and reports its missing Insert as Insert, but its other keys take
their words. Descriptions and keymap.json always use the English names. Words change no shortcut, and
with `--keep` the old labels use today's. It's a mistake if they'd give two key combinations the same
label, as `call Ctrl Shift` or `call Delete E` would.

Labels that Unicode calls canonically equivalent are the same, such as é and e with U+0301, or `;` and
U+037E. Letters that only look alike, such as Latin E and Cyrillic Е, differ. A word that's accepted is
printed as written.

## How a clash is settled
Every command has its turn at one step before any goes on to the next. Within a step, the command
that's described first goes first.
1. Its first preference, then its second, and so on.
2. If the layout has no easy key for a preferred character, that character's US position.
3. The same key, with Shift, Alt or Primary added.
4. The nearest free key, and then those keys with modifiers added.

With `--keep`, commands get their old shortcuts back before step 1. Those whose set of modes is
unchanged, and their partners' too, go first.

## Limits
- `--keep` refuses a link that points out of its folder, even one that leads nowhere.
- A description can't contain a direction mark, such as U+200E. Write `--` for a key that types one.
- A key types one character, so Arabic's lam-alef key is usable if it's written ﻻ (U+FEFB).
- A kept bare letter stays when its command gains modes, until it's renewed. So check that it isn't
  now active while text is being typed.
- The picture's colors repeat after eight sets of modes.

## What's proved, and what's tested
The proofs are about the plan for one keyboard. They hold for any commands, modes, system, layout and
old keymap, but take the description's word for what's reserved and what each key types.

The work around that plan is only tested, for every rule below: reading the descriptions and old
keymaps, planning each keyboard with the right ones, and writing the files, the picture and the report.
So are the tables of where keys are and what they type in the US, and which characters are invisible.

Here a *combination* is a key with its modifiers. A key's *twin* is another key that would have the
same name in a label.

**No clashes**
- Proved: whichever modes are on, a keystroke triggers at most one command. Two commands only count as
  clashing if they can be active together. Two modes exclude each other just if an `exclusive` line
  names both.

**Reserved keys are never taken**
- Proved: no command gets reserved modifiers, a reserved position or a reserved letter. The letter is
  covered on every key that has it, alone, with Shift or with AltGr. So is its capital, though Meta+Q
  doesn't reserve Meta+Shift+Q. Nothing else counts as reserved, except perhaps the letter's US position.
- Only tested: when that US position is reserved too.

**A preference follows its letter or its position**
- Proved: a position asks for the same key on every layout. A letter asks for a key that types it, and
  avoids a dead key, an invisible one or a twin if it can. A letter from A to Z that the layout lacks
  asks for its US position, unless that key has another of them. So two of those letters, with the same
  modifiers, never ask for the same combination.
- Only tested: which key is chosen if several type the letter.

**Partners move together**
- Proved: they all get a shortcut, or none does. They start from the same preference, all as written or
  all at their US positions. A fallback drops no modifier, and keeps the distance between their keys
  and the difference in their modifiers.

**A label names the keys that trigger its command**
- Proved: a command has a label exactly when it has a shortcut, and no other combination on that
  keyboard has the same label. A layout's words are checked for this on every run, and the check is
  proved to miss no labels that are identical or canonically equivalent.
- Only tested: that no two labels are canonically equivalent on a layout without words, since keys
  that type equivalent characters are twins.
- Proved: a key that types a character is named by it or by its capital, perhaps on a dotted circle,
  and no two such names differ only by case.
- Proved: a Mac calls Backspace, Delete and Enter ⌫, ⌦ and ↩. Elsewhere they have the layout's words,
  or else Backspace, Del and Enter. The other keys from Escape to ArrowRight take the layout's words
  too, apart from a Mac's Insert.
- Only tested: that a label names the right modifiers, the usual names of keys such as F1 and PageUp,
  and which characters get the circle.
- Only tested: that harmless words are accepted, and that words are refused if two labels would differ
  only by case or by invisible characters.

**A layout's words change no shortcut**
- Proved: they change neither the combination that a preference asks for, nor which ones may be given
  out.
- Only tested: that the whole keymap.json is the same without them, that they appear on that layout
  alone, and that they're the same in its menu, report and picture.

**Every shortcut can be pressed**
- Proved: its key is never blank or dead, nor dead with Shift if Shift is held. It never holds what acts
  as AltGr on a key that has an `altgr` character. On a Mac, it's never Insert.
- Only tested: that a layout has just the keys of its board.

**A free preference is given**
- Proved: a command only misses a preference for one of these reasons.
  - It got a better one, or kept its old shortcut.
  - The preference can't be used on this keyboard, or would give two partners the same combination.
  - A command that can be active with it got there first: by keeping an old shortcut, by a higher
    preference, or by an equal one that's described earlier.
- Only tested: the order of the fallbacks, and that one is found whenever there is one.

**Learned shortcuts stay**
- Proved: with `--keep`, a command that's still described has exactly its old shortcut, unless one of
  these applies.
  - It has no preference here, or it or a partner is renewed.
  - A partner had no shortcut, or the partners' old ones are neither a preference nor a fallback of one.
  - Its old shortcut, or a partner's, can't be used now, is shared between partners, or was kept by a
    command that can be active with it.
- Only tested: which of two clashing commands is kept, that partners only keep a fallback that the
  planner would try, and that keeping a run's own output writes the same files.

**You're told**
- Proved: if a command asked for a shortcut and has none, a row is made for the report, and the exit
  code isn't 0. A row is also made for every command whose shortcut differs from the old keymap's, even
  if it's no longer described.
- Only tested: that the rows are printed, that they name every partner and give the right shortcuts and
  reasons, the counts above them, and that the exit code is 1.

**A keyboard's files stay in its own folder**
- Only tested: that a link in place of a described folder is refused before anything is printed or
  written, and that no other link, nor one that's made during the run, leads a file astray.

**The picture shows every label whole, with its keys in order**
- Only tested, with the libraries that librsvg draws text with, and not in a browser.

It's also proved that no two keys, or sets of modifiers, have the same names in keymap.json. No rule
rests on a check of the finished keymap at run time.

test/check_rules.py runs the built program on random descriptions of up to about 1,900 commands, with every
kind of key and reservation, on the example's layouts and on odd ones for all four boards. It checks
the rules again from the files and the report alone, and compares every keymap with the one from a
plain planner in test/model.py. test/check_releases.py does the same with `--keep`, after random edits to
the descriptions and the old keymaps. test/check_words.py gives layouts awkward words, and checks which are
refused and that the rest change no keymap. test/check_example.py checks that none of Option's dead keys is
given out on the example's Mac layouts. Replacing a kept folder is tested with simulated crashes and
disk failures, and with two runs at once.

test/check_links.py puts links all over the `--out` folder. test/check_exclusion_speed.py times 2,000 commands, with
their exclusions written in lines of many lengths. test/check_text_order.py checks the order in which random
scripts are drawn, and test/check_text_fit.py measures random pictures and every character of DejaVu Sans.
Those two are skipped on a machine that lacks FriBidi, Pango or that font.
