# Shortcut maps

This command works out a paint program's shortcuts for every operating system and keyboard layout.
The bracket keys that resize a brush in English are hard to reach in German, and a Mac keeps ⌘H for
itself. So you describe the commands, the shortcuts that you'd prefer, and the systems and layouts.
The program gives each command keys that are free and easy to press, and tells you which had to move.

For each *keyboard*, which here means one layout on one system, it writes a keymap, menu labels and a
printable picture.

## A first run
Save this description as `paint.keys`, in the project's folder.

```
modes brush text
exclusive brush text

command undo Undo
  letter Primary+Z
command hide Hide Edges
  letter Primary+H
command smaller Smaller Brush
  with larger Larger Brush
  in brush
  letter [ ]
command blend Blend
  in brush
  letter Primary+B
command bold Bold
  in text
  letter Primary+B
command zoom Zoom
  position Primary+Y

system windows windows Windows
system macos mac macOS
  reserve letter Meta+H Meta+Q

layout de iso German
  keys  (^) 1 2 3 4 5 6 7 8 9 0 ß (´)
  keys  q w e r t z u i o p ü +
  shift Q W E R T Z U I O P Ü *
  keys  a s d f g h j k l ö ä #
  shift A S D F G H J K L Ö Ä '
  keys  < y x c v b n m , . -
  shift > Y X C V B N M ; : _
  call  Ctrl Strg
```

Then build the program, and run it.

```
stet build
tmp/main paint.keys --out tmp/maps
```

It prints this report. Each row has the commands that moved, the shortcuts that they got, and why.

```
windows/de: 4 as preferred, 3 moved
  smaller larger  Ü +           there's no easy key for [ ]
  zoom            Strg+Shift+Z  Strg+Z is taken by undo
macos/de: 3 as preferred, 4 moved
  hide            ⇧⌘H  ⌘H is reserved
  smaller larger  Ü +  there's no easy key for [ ]
  zoom            ⇧⌘Z  ⌘Z is taken by undo
```

Smaller Brush and Larger Brush moved together. Zoom asked for the position of Y on a US keyboard, which
is Z in German. Blend and Bold both got their B, since the brush and text tools are never on together.

Each keyboard's folder, such as tmp/maps/windows/de, now has three files.
- `keymap.json` has each command's `key` (a W3C `KeyboardEvent.code`), the exact `modifiers` to
  hold, and its `modes`, which is empty if it applies everywhere.
- `menu.json` has each command's `title` and, if it has one, its `shortcut` label.
- `keyboard.svg` is the picture, with a list of all the shortcuts below it.

There's a larger description, for 13 keyboards, which you can run with `tmp/main example/*.keys`.

## Options and exit codes
The command is `tmp/main FILE... [options]`.

| Option | Meaning |
|-|-|
| `-o FOLDER`, `--out FOLDER` | Writes each keyboard's files in FOLDER/SYSTEM/LAYOUT. Without it, the program only reports. |
| `--keep FOLDER` | Keeps the shortcuts that an earlier run wrote in FOLDER, which may also be the `--out` folder. |
| `--renew NAME` | Plans this command afresh, in spite of `--keep`. It may be repeated. |
| `-h`, `--help` | Lists the options. |

| Exit code | Meaning |
|-|-|
| 0 | Every command that asked for a shortcut has one. |
| 1 | A command was left without a shortcut. The files are still written. |
| 2 | There's a mistake in the input, and nothing is written. |
| 3 | The output couldn't be written. |

## The format of a description
You can split a description among as many files as you like. Indented lines belong to the heading
above, and a line that begins with `#` is a comment. Lines end with LF or CR LF. Names use a-z, 0-9,
`-`, `_` and dots. In this table, a dot marks an indented line.

| Line | Meaning |
|-|-|
| `modes NAME...` | Declares tools and other states. |
| `exclusive MODE...` | At most one of these is on at a time. Any other modes may be on together. |
| `command NAME TITLE` | Describes a command. |
| · `with NAME TITLE` | Adds a *partner*, which is a command that shares its modes and moves with it. There may be several. |
| · `in MODE...` | It's active while any of these is on. Without this line, it's always active. |
| · `letter KEYS... [on SYSTEM...]` | Adds a preference that follows the character, with a shortcut for the command and each partner. The best comes first. |
| · `position KEYS... [on SYSTEM...]` | Adds a preference that stays where a US keyboard has that character. A code such as `IntlBackslash` works too. |
| `system NAME FAMILY TITLE` | Describes a system. FAMILY is `windows`, `mac` or `linux`. |
| · `reserve letter KEYS...`, `reserve position KEYS...` | The system keeps these shortcuts. |
| · `reserve modifiers HELD...` | It keeps everything that holds those, as in `Meta` or `Ctrl+Alt`. |
| `layout NAME BOARD TITLE` | Describes a layout. BOARD is `ansi`, `iso`, `abnt` or `jis`. |
| · `keys`, `shift`, `altgr` | There are four `keys` rows, from the digits down. Each may be followed by what it types with Shift and with AltGr. `(^)` is a dead key, which starts an accent, and `--` types nothing. |
| · `on SYSTEM...` | Only these systems have the layout. |
| · `call KEY WORD` | Gives the layout's own *word* for `Ctrl`, `Alt`, `Shift`, `Meta` or one of the fifteen keys from `Escape` to `ArrowRight` below. WORD is one word, in any script, and a key has at most one line. |

The modifiers are `Ctrl`, `Alt`, `Shift`, `Meta` (Windows, Super or Command) and `Primary`, which is
Command on a Mac and Ctrl elsewhere. Besides characters, the keys are `F1` to `F12`, `Escape`, `Tab`,
`Space`, `Enter`, `Backspace`, `Insert`, `Delete`, `Home`, `End`, `PageUp`, `PageDown`, `ArrowUp`,
`ArrowDown`, `ArrowLeft` and `ArrowRight`. A Mac has no Insert, so a preference with that key has no
fallback there, and the command needs another.

### Labels
A Mac's labels call Backspace ⌫, Delete ⌦ and Enter ↩. An accent or a vowel sign is written bare in a
description, and shown on a dotted circle, as in Ctrl+◌ื.

A layout's words replace the usual ones in its menu, report and picture, so Ctrl+Del becomes Strg+Entf.
They're printed as written. A Mac keeps its signs (⌃ ⌥ ⇧ ⌘ ⌫ ⌦ ↩) and reports its missing Insert as
Insert, but its other keys take their words. Descriptions and keymap.json always use the English names.

It's a mistake if words would give two key combinations the same label, as `call Ctrl Shift` or
`call Delete E` would. Labels also count as the same if they're *equivalent*, which means that Unicode
calls them canonically equivalent, as with é and e with U+0301, or `;` and U+037E. Letters that only
look alike, such as Latin E and Cyrillic Е, differ.

## How a clash is settled
Two commands only clash if they can be active together. Every command has its turn at one of these
steps before any goes on to the next, and within a step, the command that's described first goes first.
1. With `--keep`, it tries its old shortcut. Commands whose set of modes is unchanged, and their
   partners' too, go before the others.
2. It tries its preferences, and every command tries its first before any tries its second, and so on.
   If the layout lacks a letter from A to Z, as Russian does, the preference means that letter's US
   position, unless that key has another of them.
3. If a preferred character has no easy key, because it's missing, dead or needs AltGr, it tries that
   character's US position.
4. It tries the same key, with Shift, Alt or Primary added.
5. It tries the nearest free key, and then those keys with modifiers added.

A shortcut from one of the last three steps is a *fallback*.

## From one release to the next
Save each release's output, and name it with `--keep` when you make the next. Commands then keep the
shortcuts that people have learned, even if their preferences have changed, and new ones fit around
them.

```
tmp/main example/*.keys --out tmp/1.0
# Edit the descriptions, and then:
tmp/main example/*.keys --keep tmp/1.0                # only reports what would change
tmp/main example/*.keys --keep tmp/1.0 --out tmp/1.1
tmp/main example/*.keys --keep tmp/1.0 --out tmp/1.1 --renew export  # plans export afresh
```

A keyboard that has no keymap.json in the kept folder is planned afresh. Each other one gets a part in
the report for release notes, such as this one. Its old labels use the layout's words of today.

```
windows/us since last time: 30 same, 1 changed, 1 new, 1 lost
  curves  Ctrl+M  Ctrl+Shift+M  Ctrl+M is reserved
  mixer   (none)  Ctrl+K        new
  print   Ctrl+P  (none)        no longer described
```

A shortcut only changes or goes for one of these reasons, and the report gives the first that applies.

| Reason | Meaning |
|-|-|
| no longer described | The command is gone, or has another name. |
| no preference here | It has none for this system. |
| renewed | `--renew` names it or a partner. |
| partners move together | One of them had no shortcut, or their old ones are neither a preference of theirs nor a possible fallback of one. |
| Ctrl+M is reserved, and the like | Its old shortcut, or a partner's, is now taken, reserved or otherwise unusable. |

In the usual part of the report, a kept command that lacks its first preference counts as moved, with
the reason "kept". If that says "kept, though its first preference is free", you may want to renew it.

A changed or lost shortcut doesn't itself change the exit code. It's a mistake in the input if no
described keyboard has an old keymap, if one is unreadable, malformed or for another keyboard, or if
`--renew` names no described command or comes without `--keep`.

A system or layout that's renamed starts afresh. To carry its keymaps over, rename its folders in a
copy of the old output, and change `"system"` or `"layout"` in each of their keymap.json files. If `de`
is now `german`:

```
cp -R tmp/1.0 tmp/renamed
for folder in tmp/renamed/*/de; do
  sed -i.bak 's/"layout": "de"/"layout": "german"/' "$folder/keymap.json"
  mv "$folder" "${folder%/de}/german"
done
tmp/main example/*.keys --keep tmp/renamed --out tmp/1.1
```

Each keyboard that was carried over has a "since last time" part in the report.

## Limits
- Inside the `--out` folder, a link in place of a described system's or keyboard's folder is a mistake,
  wherever it leads. The `--out` folder itself may be a link.
- `--keep` refuses a link that points out of its folder, even one that leads nowhere.
- A description can't contain a direction mark, such as U+200E. Write `--` for a key that types one.
- A key types one character, so Arabic's lam-alef key is usable if it's written ﻻ (U+FEFB).
- A kept bare letter stays when its command gains modes, until it's renewed. So check that it isn't
  now active while text is being typed.
- The picture's colors repeat after eight sets of modes.
- The picture is laid out for DejaVu Sans, where no text leaves its key, its column or the page, or
  overlaps other text. It only asks for a sans-serif font, and other fonts may differ, as may
  characters that DejaVu Sans lacks.
- The picture may shorten commands' titles and lists of modes. Words, labels and the heading stay whole,
  and are printed smaller if need be. In any script, the legend and each label go from left to right,
  and each word reads in its own direction.

## What's proved, and what's only tested
The compiler proves these things about the plan for one keyboard. They hold for any commands, modes,
system, layout and old keymap, but take the description's word for what's reserved and what each key
types. None rests on a check of the finished keymap at run time.

- **Nothing clashes.** Whichever modes are on, a keystroke triggers at most one command. Commands only
  count as clashing if they can be active together, and two modes exclude each other just if an
  `exclusive` line names both.
- **Reserved modifiers, positions and letters are never taken.** A letter, or its capital, is covered on
  every key that has it, alone, with Shift or with AltGr, though Meta+Q doesn't reserve Meta+Shift+Q.
  Nothing else counts as reserved, except perhaps the letter's US position.
- **Every shortcut can be pressed.** Its key isn't blank, dead, dead with a Shift that's held, or a Mac's
  Insert. It never holds what acts as AltGr on a key that has an `altgr` character.
- **A preference follows its position or its letter.** A letter asks for a key that types it, and if it
  can, for one that a label can name. A missing letter from A to Z asks for its US position as in step 2.
  Two of those 26 letters, with the same modifiers, never ask for the same keys.
- **Partners move together.** They all get a shortcut or none does, and they start from one preference,
  all as written or all at their US positions. A fallback drops no modifier, and keeps the distance
  between their keys and the difference in their modifiers.
- **A free preference is given,** unless the command got a better one or kept its old shortcut, the
  keyboard rules it out, it gives two partners the same keys, or a clashing command had an earlier turn
  and got there first.
- **Learned shortcuts stay,** with `--keep`, unless one of the five reasons above applies. An old
  shortcut only counts as taken if a partner had it too, or a clashing command has kept it.
- **No two key combinations have the same label,** and a command has one just if it has a shortcut. A
  layout's words are checked for this on every run, and that check is proved to miss no labels that are
  identical or equivalent.
- **A key has the right name.** One that types is named by its character or that one's capital, perhaps
  on a dotted circle, and no two such names differ only by case. The keys from Escape to ArrowRight take
  a Mac's signs and a layout's words as above. With neither, Backspace, Delete and Enter are called
  Backspace, Del and Enter.
- **A layout's words** change neither the keys that a preference asks for, nor which may be given out.
- **You're told.** A row is made for the report if a command asked for a shortcut and has none, and then
  the exit code isn't 0. One is also made for each command whose shortcut differs from the old keymap's,
  even if it's no longer described.
- **keymap.json's names are distinct,** for keys and for sets of modifiers.

Everything else is only tested. That includes:
- **The work around the plan,** which is reading descriptions and old keymaps, planning each keyboard
  with the right ones, and writing the files and the report, with its rows, reasons and counts and the
  exit code 1. So are the tables of each board's keys, where they are and what they type in the US, and
  which characters are invisible.
- **The choices within the rules.** These are when a reserved letter's US position is reserved too, which
  key is chosen if several type a letter, the order of the fallbacks, that one is found whenever there is
  one, which of two clashing old shortcuts is kept, and that partners only keep a fallback that the
  planner would try.
- **The rest of a label,** which is its modifiers, the usual names of keys such as F1 and PageUp, which
  characters get the circle, and that no two labels are equivalent on a layout without words.
- **The rest of what words do.** Harmless ones are accepted, and they're refused if two labels would
  differ only by case or by invisible characters. They leave the whole keymap.json the same, appear on
  their layout alone, and are the same in its menu, report and picture.
- **The folders.** Keeping a run's own output writes the same files. A link in place of a described
  folder is refused before anything is printed or written, and no other link leads a file astray, even
  one that's made during the run.
- **The picture,** which is tested with the libraries that librsvg draws text with, and not in a browser.

## Running the checks
`stet prove --thorough` proves the claims, and `stet test --thorough --scripts` runs all the tests.

- `src/main_*.tests` run the whole command on a simulated machine, with a file for each subject. They
  include crashes, disk failures and two runs at once. `src/samples.tests` has the shared layouts.
- `test/check_*.py` run the built program, and each says at its top what it checks. Two of them compare
  random keymaps, of up to about 1,900 commands, with those from the plain planner in `test/model.py`.
  The two for the picture's text are skipped on a machine that lacks FriBidi, Pango or DejaVu Sans.
- `test/helpers/` has what those scripts share, and `test/generate_font_widths.py` prints
  `src/font_widths.txt`.
