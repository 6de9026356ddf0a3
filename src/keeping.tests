import ./modes { Exclusions }
import ./old_keymaps { OldShortcut }
import ./planner { Plan }
import ./samples { chord, french, group, letter, us }

fn chord_list(text: Str) -> List<Chord> { text.words().map(word => chord(word)) }

// Each line has a command's name, its old chord and any modes.
fn having(lines: [Str]) -> Request {
  var request = Request {}
  for line in lines {
    words = line.words().map(word => "{word}")
    request.learned.shortcuts[words[0]] = OldShortcut {
      chord: chord(words[1]),
      modes: Set.of(words[2..]),
    }
  }

  request
}

fn replan(all: [Group], request: Request) -> Plan {
  exclusions = Exclusions([Set.of(["brush", "pen", "text"])])
  planner.plan(samples.keyboard(:linux, us(), [letter("Ctrl+Q")]), exclusions, all, request)
}

fn given(plan: Plan) -> List<Chord> {
  plan.keymap.placements.flat_map(placement => placement.chords)
}

test "an old shortcut beats any preference, even its own command's" {
  plan = replan([group("new", ["B"]), group("brush", ["N"])], having(["brush B", "gone Shift+B"]))
  expect plan.verdicts == [:incomplete, :kept]
  expect given(plan) == chord_list("Shift+B B")
}

test "of two old shortcuts that clash, the one that's described first is kept" {
  plan = replan([group("a", ["A"]), group("b", ["B"])], having(["b X", "a X"]))
  expect plan.verdicts == [:kept, :blocked(:taken(chord("X"), 0))]
  expect given(plan) == chord_list("X B")
}

test "a command whose set of modes has changed gives way, whether it grew or shrank" {
  (before, now) = each(("brush", "brush text"), ("brush", ""), ("", "text"), ("pen text", "text"))
  all = [group("a", ["A"], now), group("b", ["B"], "text pen text")]
  expect given(replan(all, having(["a X {before}", "b X pen text"]))) == chord_list("A X")
}

test "partners give way if either one's modes have changed" {
  all = [group("a b", ["A B", "C D"], "text"), group("c", ["X"], "text")]
  request = having(["a A text", "b B brush", "c A text"])
  expect given(replan(all, request)) == chord_list("C D A")
}

test "the verdict is the first reason that applies" {
  reserved = having(["a Ctrl+Q", "b Ctrl+W"])
  renewing = Request { ..reserved, renewed: Set.of(["b"]) }
  expect replan([group("a b c", [])], renewing).verdicts == [:no_preference]
  expect replan([group("a b c", ["A B C"])], renewing).verdicts == [:renewed]
  expect replan([group("a b c", ["Q W E"])], reserved).verdicts == [:incomplete]
  expect replan([group("a b", ["A B"])], reserved).verdicts == [:parted]
  expect replan([group("a b", ["Q W"])], reserved).verdicts
    == [:blocked(:refused(chord("Ctrl+Q"), :reserved))]
  expect replan([group("a b", ["A A"])], having(["a S", "b S"])).verdicts
    == [:blocked(:repeated(chord("S")))]
}

test "partners are kept on any preference, or any fallback of one" {
  (a, b) = each(
    ("[", "]"),
    ("Alt+F1", "Alt+F2"),
    ("Ctrl+Alt+Shift+Z", "Ctrl+Alt+Shift+X"),
    ("Alt+F7", "Alt+F8"),
  )
  plan = replan([group("a b", ["[ ]", "Alt+F1 Alt+F2"])], having(["a {a}", "b {b}"]))
  expect plan.verdicts == [:kept] and given(plan) == chord_list("{a} {b}")
}

test "partners aren't kept where no fallback leads" {
  (a, b) = each(("]", "["), ("[", "Alt+]"), ("Meta+[", "Meta+]"), ("F1", "F2"), ("Alt+[", "Alt+F2"))
  plan = replan([group("a b", ["[ ]", "Alt+F1 Alt+F2"])], having(["a {a}", "b {b}"]))
  expect plan.verdicts == [:parted] and given(plan) == chord_list("[ ]")
}

test "partners with no easy keys are kept on a fallback from their US positions" {
  board = samples.keyboard(:linux, french())
  plan = planner.plan(board, Exclusions(), [group("a b", ["[ ]"])], having(["a O", "b P"]))
  expect given(plan) == chord_list("O P")
}
