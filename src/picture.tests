import ./groups { Command, Group }
import ./layouts { Layout }
import ./modes { Exclusions }
import ./planner
import ./samples { calling, french, group, keyboard }

// Each pair is a command's title and its shortcut.
fn drawn(family: Family, commands: [(Str, Str)], layout: Layout = french()) -> Text {
  all = commands.map(((title, shortcut)) => Group {
    ..group("untitled", [shortcut]),
    commands: [Command { id: title, title }],
  })

  svg(planner.plan(keyboard(family, layout), Exclusions(), all).keymap)
}

fn key_named(picture: Str, name: Str) -> Text {
  picture.split_text("<g>").first_where(key => key.contains(">{name}</text>"))?.cut_text("</g>").0
    else ""
}

test "a command is on its key, and in the list with its menu label" {
  picture = drawn(:windows, [("Undo", "Primary+Z")])
  expect key_named(picture, "Z").contains(">⌃Undo<")
  expect not key_named(picture, "W").contains("Undo")
  expect picture.contains(">Ctrl+Z<")
  expect key_named(drawn(:mac, [("Undo", "Primary+Z")]), "Z").contains(">⌘Undo<")
}

test "a key's line has a mark for each modifier that's held, and for no other" {
  family = each(Family.all)
  (ctrl, ctrl_mark) = each(("", ""), ("Ctrl+", "⌃"))
  (alt, alt_mark) = each(("", ""), ("Alt+", "⌥"))
  (shift, shift_mark) = each(("", ""), ("Shift+", "⇧"))
  (meta, meta_mark) = each(("", ""), ("Meta+", if family is :mac { "⌘" } else { "❖" }))
  picture = drawn(family, [("Undo", "{ctrl}{alt}{shift}{meta}Z")])
  expect key_named(picture, "Z").contains(">{ctrl_mark}{alt_mark}{shift_mark}{meta_mark}Undo<")
}

test "the picture says which keyboard it is, and what each key types with Shift and AltGr" {
  picture = drawn(:mac, [])
  expect picture.count(">fr on mac<") == 2
  expect key_named(picture, "à").contains(">0 @<") and key_named(picture, "E").contains(">€<")
}

test "a key shows an accent on a dotted circle at every level, but a title is left as written" {
  var odd = french()
  odd.keycaps[:key_a] = Keycap {
    plain: :symbol('\u{301}'),
    shifted: :symbol('\u{302}'),
    alt_gr: :dead('\u{303}'),
  }

  odd.keycaps[:key_s] = Keycap { plain: :dead('\u{304}') }
  picture = drawn(:linux, [("\u{305}e\u{306}", "\u{301}")], odd)
  expect key_named(picture, "◌\u{301}").contains(">◌\u{302} ◌\u{303}<")
  expect picture.contains(">◌\u{304}<") and picture.count(">\u{305}e\u{306}<") == 2
}

test "the legend says what each mark stands for" {
  expect drawn(:windows, []).contains(">⌃ Ctrl · ⌥ Alt · ⇧ Shift · ❖ Win<")
  expect drawn(:linux, []).contains(">⌃ Ctrl · ⌥ Alt · ⇧ Shift · ❖ Super<")
  expect drawn(:mac, []).contains(">⌃ Control · ⌥ Option · ⇧ Shift · ⌘ Command<")
}

test "a layout's words are on the keys, in the legend and in the list" {
  layout = calling(french(), ["Shift Maj", "Meta <&>+", "Delete Suppr", "Space Espace"])
  commands = [("Clear", "Shift+Delete"), ("Pan", "Shift+Space")]
  picture = drawn(:windows, commands, layout)
  expect picture.contains(">⌃ Ctrl · ⌥ Alt · ⇧ Maj · ❖ &lt;&amp;&gt;+<")
  expect picture.count(">⇧ Maj<") == 2 and key_named(picture, "Suppr").contains(">⇧Clear<")
  expect picture.contains(">Maj+Suppr<") and picture.contains(">Maj+Espace<")
  expect not ["Shift", "Win", "Del", "Space"].any(usual => picture.contains(usual))

  on_mac = drawn(:mac, commands, layout)
  expect on_mac == drawn(:mac, commands).replace("Space", "Espace")
}

test "a right-to-left word or title is set apart from what's beside it" {
  picture = drawn(:windows, [("עזרה", "Ctrl+Shift+F1")], calling(french(), ["Ctrl אב", "Shift גד"]))
  marked = picture.replace("\u{200e}\u{202b}", "[").replace("\u{202c}\u{200e}", "]")
  expect marked.contains(">⌃ [אב] · ⌥ Alt · ⇧ [גד] · ❖ Win<")
  expect marked.contains(">[אב]+[גד]+F1<") and key_named(marked, "F1").contains(">⌃⇧[עזרה]<")
}

test "a long title is shortened, but never its marks or its label" {
  picture = drawn(:linux, [("W".repeat(60), "Ctrl+Alt+Shift+Meta+Backspace")])
  expect key_named(picture, "Backspace").contains(">⌃⌥⇧❖WWW")
  expect picture.contains(">Ctrl+Alt+Shift+Super+Backspace<") and picture.count("W…<") == 2
}

// Returns the font size of the first element that has just this text.
fn size_of(picture: Str, text: Str) -> F64? {
  element = try picture.split_text("<text").first_where(each => each.contains(">{text}</text>"))
  (try element.cut_text(`font-size="`).1).cut('"').0.to_float()
}

test "a long word is printed whole but smaller, and leaves room for the title" {
  words = [
    "Ctrl Steuerungstaste",
    "PageDown Bild-nach-unten",
    "Home Anfang",
    "Meta {"W".repeat(999)}",
  ]
  commands = [("Merge Visible Layers", "Ctrl+Alt+PageDown"), ("Top", "Home"), ("Far", "Meta+F1")]
  picture = drawn(:linux, commands, calling(french(), words))
  expect size_of(picture, "Anfang") == 13.0 and size_of(picture, "Bild-nach-unten") == 8.8
  expect size_of(picture, "Steuerungstaste+Alt+Bild-nach-unten") == 10.7
  expect size_of(picture, "⌃ Steuerungstaste · ⌥ Alt · ⇧ Shift · ❖ {"W".repeat(999)}") == 1.2
  expect picture.contains(">Merge Visi…<") and picture.contains(">Far<")

  longest = "Ctrl+Alt+Shift+Super+Backspace"
  expect size_of(drawn(:linux, [("Clear", longest.replace("Super", "Meta"))]), longest) == 13.0
}

test "a crowded key says how many more it has, and the list has them all" {
  picture = drawn(:linux, List.filled(6, ("Brush", "B")))
  expect key_named(picture, "B").contains(">and 3 more<")
  expect picture.count(`text-anchor="end" fill="#1c2430"`) == 6
}

test "titles and legends can't break the markup" {
  picture = drawn(:linux, [("<b> & co", "B")])
  expect picture.contains("&lt;b&gt; &amp; co") and picture.contains(">&lt;</text>")
  expect not picture.contains("<b>")
}

test "a keyboard with no commands has no list" {
  expect not drawn(each(Family.all), []).contains("Everywhere")
}

test "a title that can't be seen, or a key's widest characters, still leave room for the rest" {
  var odd = calling(french(), ["Home {"W".repeat(99)}"])
  odd.keycaps[:key_a] = Keycap { plain: :symbol('\u{1d160}'), shifted: :symbol('\u{5b8}') }
  picture = drawn(:linux, [("\u{200d}", "Home")], odd)
  expect picture.count(">{"W".repeat(99)}<") == 2 and picture.contains("◌\u{5b8}")
}
