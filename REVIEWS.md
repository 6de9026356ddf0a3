# Reviews

## 2027-01-09, at b0066e1
I found three bugs: two in the picture, and one in reading `--keep`. I found no wrong keymap.json or
menu.json, no lost data and no panic.

What I tried:
- The example on 577 real layouts converted from XKB, and then `--keep` on that output.
- 2,500 damaged copies of the example, many with awkward `call` lines.
- Words in Hebrew, Persian and Russian, and markup in words and titles. I drew the pictures with
  librsvg and DejaVu Sans, and checked the order of right-to-left text with FriBidi. There was no
  browser to try.
- Pipes, a file given twice, a keymap cut short, links, one output inside another, a full or closed
  standard output, 12 runs at once, runs killed early, and README.md's way to carry a keymap over.
- 5,000 command groups on 13 keyboards, which take up to 3 s, and 20,000, which take 21 s.

### Bugs
**1. With right-to-left words, the picture's legend puts the Ctrl mark beside the word for Shift.**
Run this with `--out maps`, and look at maps/windows/he/keyboard.svg.

    system windows windows Windows
    layout he ansi Hebrew
      keys ; 1 2 3 4 5 6 7 8 9 0 - =
      keys / ' ק ר א ט ו ן ם פ ] [ \
      keys ש ד ג כ ע י ח ל ך ף ,
      keys ז ס ב ה נ מ צ ת ץ .
      call Ctrl קונטרול
      call Alt אלט
      call Shift שיפט
    command help Help
      letter Primary+Shift+F1

- Right: each mark is beside its own word, and modifiers keep their order. The ticket allows a word
  "in any script", and the legend is what explains the marks on the keys.
- Seen: from left to right, with CTRL, ALT and SHIFT for the Hebrew words, the legend is drawn as
  `⌃ SHIFT ⇧ · ALT ⌥ · CTRL · ❖ Win`. So it says that ⌃ is Shift, and Ctrl has no mark. The list draws
  Help's label as `SHIFT+CTRL+F1`, which is out of order from either end. It exits with 0. A
  contributor can't mend it with a direction mark in the word, since that's refused.

**2. A word with wide letters is cut off by the next key.** Add these to the example's `ru` layout,
at the end of example/layouts.keys, and look at windows/ru/keyboard.svg.

      call PageUp Предыдущая
      call PageDown СЛЕДУЮЩАЯ

- Right: both can be read whole. NOTES.md says "A layout's word is never shortened, but is printed
  smaller if it doesn't fit", and rule 12 has the same words in the menu and the picture.
- Seen: both are printed at full size, and the next key hides the last letter. They read Предыдуща and
  СЛЕДУЮЩА. A narrower font may need a longer word to show it.
- In the list, a wide title and its label are printed over each other. On the example's windows/de,
  `command dup Дублировать выделенный слой` with `letter Primary+Shift+Backspace` runs into the start
  of Strg+Umschalt+Rücktaste.

**3. A link that leads nowhere stops `--keep`, if its target is absolute or outside the folder.**

    tmp/main example/*.keys --out tmp/1.0
    ln -sf ../../../gone/keymap.json tmp/1.0/windows/de/keymap.json
    tmp/main example/*.keys --keep tmp/1.0

- Right: windows/de is planned afresh, and the other twelve are kept. The ticket says "a link that
  leads nowhere counts as no keymap", and so does NOTES.md.
- Seen: it plans nothing, and exits with 2 and "access is denied", after a paragraph that tells the
  user to edit package.stet. So does a link with an absolute target that's missing, and such a link in
  place of the folder `de`. A relative link that stays inside the kept folder works as promised.

### For the owner to decide
- **Should `--keep` follow a link to a keymap in another folder?** If keymap.json is a link to the
  last release's, the run is refused as in bug 3. README.md doesn't mention it.
- **Should a layout be allowed to list a direction mark?** The standard Hebrew, Persian and Urdu
  layouts have keys for them, such as U+200E. They're refused with "there's a control character in
  this line", though NOTES.md only says that a key with an invisible character isn't used. The message
  doesn't say which character, and it can't be seen. 21 of the 577 layouts got that message.
- **Should the report keep its columns apart for right-to-left keys?** On bug 1's layout without its
  words, renew a command from `letter A` to `letter S`. The row's bytes are right, but a viewer that
  lays out Hebrew shows the new key in the old one's column, and the old in the new one's. These rows
  are meant for release notes.
- **Should a word be refused if it only looks like another key?** On `us`, `call ArrowLeft <` gives
  the label Ctrl+<, though the key that's marked < triggers another command, as Ctrl+Shift+comma.
  `call Delete Е`, with a Cyrillic letter, gives two commands labels that both read Ctrl+E.
- **Should a run name the folders that it leaves behind?** Remove the layout `ru`, reserve Ctrl+N on
  GNOME, and run with the same `--keep` and `--out`. gnome/ru stays, as NOTES.md says, and still gives
  out Ctrl+N. The report doesn't mention it, so it could be shipped with the rest.

## 2027-01-09, second review, at 468bd81
I looked where the first review didn't, and found three more bugs: one in writing the files, one in
the picture, and one slow case. I found no wrong plan and no panic. The code hasn't changed since the
first review, so its bugs are still open.

What I tried:
- Links in the `--out` folder, copies of a release made of hard or symbolic links, a file where a
  folder should be and the reverse, and a lock that another program holds for 15 s.
- 18 odd names for systems, layouts and commands, 18 odd paths, repeated and empty options, and
  descriptions with other encodings, line endings and spaces.
- 22 old keymaps with fields that are missing, null or repeated, deep nesting, or control characters.
- Up to 100 modes with 3,000 commands, and 1,300 keyboards written and then kept in place (2.5 s each).
- Pictures with long headings, 13 sets of modes and a JIS board, drawn with librsvg and DejaVu Sans.
  I saw none in a browser.
- The gaps that NOTES.md names for dead keys, keys that type two characters, and kept shortcuts.

### Bugs
**1. If one keyboard's folder is a link to another's, it overwrites that keyboard's files.** Say that
Austria has shared the German files through a link, and now gets its own layout, in at.keys:

    layout at iso Austrian
      on windows
      keys (^) 1 2 3 4 5 6 7 8 9 0 ß (´)
      keys q w e r t z u i o p ü +
      keys a s d f g h j k l ö ä #
      keys < y x c v b n m , . -

Then run:

    tmp/main example/*.keys --out tmp/maps
    cp -R tmp/maps tmp/1.0
    ln -s de tmp/maps/windows/at
    tmp/main example/*.keys at.keys --keep tmp/1.0 --out tmp/maps

- Right: windows/de has the German files, or else the run fails and says why. Rule 8 says that the
  report tells of every changed shortcut, and rule 12 that a layout's words are in its menu.
- Seen: it exits with 0, and reports "windows/de since last time: 38 same, 0 changed". But all three
  files in windows/de are Austria's. Export has gone from Strg+Alt+W to Ctrl+Alt+E, which types € in
  German, and the menu has lost its German words. A later `--keep tmp/maps` exits with 2, since the
  keymap is "for windows/at". Without `--keep` the files are overwritten too, and so is a whole
  system's, with a link such as `gnome -> windows`.

**2. A long heading is printed over the picture's legend.** In the example, give `de` the title
`German (Switzerland, Macintosh, no dead keys)` and `gnome` the title `Ubuntu 24.04 LTS (GNOME)`, and
look at gnome/de/keyboard.svg.

- Right: both can be read. NOTES.md says "The picture shortens long titles", and the legend is what
  explains the marks on the keys.
- Seen: the heading is printed whole, at full size, and "⌃ Strg · ⌥" is lost in the letters of
  "GNOME)". It happens without words too, with XKB's `Hungarian (QWERTZ, 102-key, comma, no dead keys)`
  on that system. A narrower font needs a longer heading to show it.

**3. Exclusions that are written a pair to a line take minutes.** That's how they'd come from a table
of which tools go together. Run what this prints with example/systems.keys and example/layouts.keys.

    import itertools, random
    r, tools = random.Random(1), [f"tool-{i}" for i in range(100)]
    print("modes", *tools)
    for pair in itertools.combinations(tools, 2):
        print("exclusive", *pair)
    for i in range(2000):
        print(f"command c{i} Command {i}\n  in", *r.sample(tools, r.randint(1, 10)))
        print("  letter", r.choice(["", "Shift+", "Primary+"]) + r.choice("ABCDEFGHIJKLMNOPQRSTUVWXYZ"))

- Right: a few seconds. With one `exclusive` line for all the tools, which means the same, it takes
  0.5 s and prints the same report.
- Seen: 168 s. It takes a large description, though: 80 tools and 1,500 commands take 54 s, 50 and
  1,000 take 11 s, and 30 and 500 take 1 s.

### For the owner to decide
- **Should `--keep` keep a bare letter for a command that's now active while typing?** In the example,
  remove `in canvas` from brush-tool, and change its preference to `letter Primary+Shift+B`. It keeps
  plain B, now in every mode, so typing a b picks the brush. Rule 8 asks for that. The report counts it
  among "38 same", and only says "kept, though its first preference is free".
- **Should a key that types two characters be usable?** NOTES.md says to write `--` for it, as for
  Arabic's lam-alef, which is where the US has B. Then `letter Primary+B` moves to the US N key, with
  the reason "Ctrl+KeyB is missing", though the key is there.
- **Does a character on Shift of a dead key have an "easy key"?** BÉPO has `!` there. The program
  refuses that key, but skips README.md's step 2, the US position. So `letter Primary+!` gets the
  neighbor, Ctrl+Shift+È, though the US position is free.
- **Should each set of modes have its own color?** On a key, only the color says when a command
  applies, and there are eight. Add two tools to the example, with a command each, and the second's
  command is drawn in the color of "Everywhere". The list is right, but it cuts two long sets to the
  same heading, "In brush or eraser or pencil or airbrus…".
- **Should `--out` follow a link to another folder?** With `maps/macos -> ../platform/mac`, it writes
  Windows's files, prints no report, and exits with 3 and "access is denied", after a paragraph that
  tells the user to edit package.stet. The first review asks the same of `--keep`.
