# Reviews

## 2027-01-09, at b0066e1
I found three bugs: two in the picture, and one in reading `--keep`. I found no wrong keymap.json or
menu.json, no lost data and no panic.

What I tried:
- The example on 577 real layouts converted from XKB, and then `--keep` on that output.
- 2,500 damaged copies of the example, many with awkward `call` lines.
- Words in Hebrew, Persian and Russian, and markup in words and titles. I drew the pictures with
  librsvg and DejaVu Sans, and checked the order of right-to-left text with FriBidi. There was no
  browser to try.
- Pipes, a file given twice, a keymap cut short, links, one output inside another, a full or closed
  standard output, 12 runs at once, runs killed early, and README.md's way to carry a keymap over.
- 5,000 command groups on 13 keyboards, which take up to 3 s, and 20,000, which take 21 s.

### Bugs
**1. With right-to-left words, the picture's legend puts the Ctrl mark beside the word for Shift.**
Run this with `--out maps`, and look at maps/windows/he/keyboard.svg.

    system windows windows Windows
    layout he ansi Hebrew
      keys ; 1 2 3 4 5 6 7 8 9 0 - =
      keys / ' ק ר א ט ו ן ם פ ] [ \
      keys ש ד ג כ ע י ח ל ך ף ,
      keys ז ס ב ה נ מ צ ת ץ .
      call Ctrl קונטרול
      call Alt אלט
      call Shift שיפט
    command help Help
      letter Primary+Shift+F1

- Right: each mark is beside its own word, and modifiers keep their order. The ticket allows a word
  "in any script", and the legend is what explains the marks on the keys.
- Seen: from left to right, with CTRL, ALT and SHIFT for the Hebrew words, the legend is drawn as
  `⌃ SHIFT ⇧ · ALT ⌥ · CTRL · ❖ Win`. So it says that ⌃ is Shift, and Ctrl has no mark. The list draws
  Help's label as `SHIFT+CTRL+F1`, which is out of order from either end. It exits with 0. A
  contributor can't mend it with a direction mark in the word, since that's refused.

**2. A word with wide letters is cut off by the next key.** Add these to the example's `ru` layout,
at the end of example/layouts.keys, and look at windows/ru/keyboard.svg.

      call PageUp Предыдущая
      call PageDown СЛЕДУЮЩАЯ

- Right: both can be read whole. NOTES.md says "A layout's word is never shortened, but is printed
  smaller if it doesn't fit", and rule 12 has the same words in the menu and the picture.
- Seen: both are printed at full size, and the next key hides the last letter. They read Предыдуща and
  СЛЕДУЮЩА. A narrower font may need a longer word to show it.
- In the list, a wide title and its label are printed over each other. On the example's windows/de,
  `command dup Дублировать выделенный слой` with `letter Primary+Shift+Backspace` runs into the start
  of Strg+Umschalt+Rücktaste.

**3. A link that leads nowhere stops `--keep`, if its target is absolute or outside the folder.**

    tmp/main example/*.keys --out tmp/1.0
    ln -sf ../../../gone/keymap.json tmp/1.0/windows/de/keymap.json
    tmp/main example/*.keys --keep tmp/1.0

- Right: windows/de is planned afresh, and the other twelve are kept. The ticket says "a link that
  leads nowhere counts as no keymap", and so does NOTES.md.
- Seen: it plans nothing, and exits with 2 and "access is denied", after a paragraph that tells the
  user to edit package.stet. So does a link with an absolute target that's missing, and such a link in
  place of the folder `de`. A relative link that stays inside the kept folder works as promised.

### For the owner to decide
- **Should `--keep` follow a link to a keymap in another folder?** If keymap.json is a link to the
  last release's, the run is refused as in bug 3. README.md doesn't mention it.
- **Should a layout be allowed to list a direction mark?** The standard Hebrew, Persian and Urdu
  layouts have keys for them, such as U+200E. They're refused with "there's a control character in
  this line", though NOTES.md only says that a key with an invisible character isn't used. The message
  doesn't say which character, and it can't be seen. 21 of the 577 layouts got that message.
- **Should the report keep its columns apart for right-to-left keys?** On bug 1's layout without its
  words, renew a command from `letter A` to `letter S`. The row's bytes are right, but a viewer that
  lays out Hebrew shows the new key in the old one's column, and the old in the new one's. These rows
  are meant for release notes.
- **Should a word be refused if it only looks like another key?** On `us`, `call ArrowLeft <` gives
  the label Ctrl+<, though the key that's marked < triggers another command, as Ctrl+Shift+comma.
  `call Delete Е`, with a Cyrillic letter, gives two commands labels that both read Ctrl+E.
- **Should a run name the folders that it leaves behind?** Remove the layout `ru`, reserve Ctrl+N on
  GNOME, and run with the same `--keep` and `--out`. gnome/ru stays, as NOTES.md says, and still gives
  out Ctrl+N. The report doesn't mention it, so it could be shipped with the rest.
