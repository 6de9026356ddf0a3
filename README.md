# Shortcut maps

Turns a paint program's preferred shortcuts into a keymap, menu labels and a printable keyboard
picture for every system and keyboard layout. Clashes are settled by which tools can be active
together.

    stet build                              # writes tmp/main
    tmp/main example/*.keys                 # only reports what had to move
    tmp/main example/*.keys --out tmp/maps  # also writes the files

Part of the report:

    windows/de: 30 as preferred, 8 moved
      export                           Ctrl+Alt+W       Ctrl+Alt+E types a character
      brush-smaller brush-larger       Ü +              there's no easy key for [ ]

Each folder, such as tmp/maps/windows/de, gets three files:
- `keymap.json` has each command's `key` (a W3C `KeyboardEvent.code`), the exact `modifiers` to
  hold, and its `modes`, which is empty if it applies everywhere.
- `menu.json` has each command's `title` and, if it has one, its `shortcut` label.
- `keyboard.svg` is the picture, with a list of all the shortcuts below it.

It exits with 1 if a command was left without a shortcut (the files are still written), with 2 for a
mistake in the input (nothing is written), and with 3 if it couldn't write.

## Describing things
Split a description among as many files as you like. Indented lines belong to the heading above, and
a line that begins with `#` is a comment. Names use a-z, 0-9, `-`, `_` and dots.

    modes brush eraser select
    exclusive brush eraser select

    command undo Undo
      letter Alt+Backspace on windows
      letter Primary+Z
    command brush-smaller Smaller Brush
      with brush-larger Larger Brush
      in brush eraser
      letter [ ]
      position , .

    system windows windows Windows
      reserve letter Alt+Tab Alt+F4
      reserve position Ctrl+Shift+0
      reserve modifiers Meta

    layout de iso German
      keys  (^) 1 2 3 4 5 6 7 8 9 0 ß (´)
      keys  q w e r t z u i o p ü +
      shift Q W E R T Z U I O P Ü *
      altgr @ -- € -- -- -- -- -- -- -- -- ~
      keys  a s d f g h j k l ö ä #
      keys  < y x c v b n m , . -

| Line | Meaning |
|-|-|
| `modes NAME...` | Declares tools and other states. |
| `exclusive MODE...` | At most one of these is on at a time. Any other modes may be on together. |
| `command NAME TITLE` | A command. |
| · `with NAME TITLE` | A partner, which shares its modes and moves with it. There may be several. |
| · `in MODE...` | It's active while any of these is on. Without this line, it's always active. |
| · `letter KEYS... [on SYSTEM...]` | A preference that follows the character, with a shortcut for the command and each partner. The best comes first. |
| · `position KEYS... [on SYSTEM...]` | The same, but it stays where a US keyboard has that character. A code such as `IntlBackslash` works too. |
| `system NAME FAMILY TITLE` | FAMILY is `windows`, `mac` or `linux`. |
| · `reserve letter KEYS...`, `reserve position KEYS...` | Shortcuts that the system keeps. |
| · `reserve modifiers HELD...` | It keeps everything that holds those, as in `Meta` or `Ctrl+Alt`. |
| `layout NAME BOARD TITLE` | BOARD is `ansi`, `iso`, `abnt` or `jis`. |
| · `keys`, `shift`, `altgr` | Four `keys` rows from the digits down, each with what it types with Shift and AltGr if you like. `(^)` is a dead key, and `--` is nothing. |
| · `on SYSTEM...` | Only these systems have the layout. |

The modifiers are `Ctrl`, `Alt`, `Shift`, `Meta` (Windows, Super or Command) and `Primary`, which is
Command on a Mac and Ctrl elsewhere. Besides characters, the keys are `F1` to `F12`, `Escape`, `Tab`,
`Space`, `Enter`, `Backspace`, `Insert`, `Delete`, `Home`, `End`, `PageUp`, `PageDown`, `ArrowUp`,
`ArrowDown`, `ArrowLeft` and `ArrowRight`.

## How a clash is settled
Every command has its turn at one step before any goes on to the next. Within a step, the command
that's described first goes first.
1. Its first preference, then its second, and so on.
2. If the layout has no easy key for a preferred character, that character's US position.
3. The same key, with Shift, Alt or Primary added.
4. The nearest free key, and then those keys with modifiers added.

## What's proved, and what's tested
Proved, for any commands, modes, systems and layouts:
- Whichever modes are on, a keystroke triggers at most one command.
- No command gets a chord that counts as reserved, and the chord that a reserved shortcut lands on
  in a layout does count. Finding where it lands, and the further places that are reserved to be
  safe, is only tested.
- Paired commands all get a shortcut or none does. A fallback changes them in the same way, so they
  keep their difference in modifiers, and character keys stay as far apart as they were. That they
  set out from the same preference is only tested.
- A command has a label just when it has a shortcut, the label is made from that shortcut, and no
  other chord on that keyboard has the same label. That it uses the character printed on the key is
  only tested.

Only tested: reading descriptions, that a free shortcut is found at all, the order of preferences
and fallbacks, which keys are awkward, the report, and writing the JSON and the picture.
test/rules.py checks the rules again from the written files alone, on random descriptions of up to
about 1,600 commands.
