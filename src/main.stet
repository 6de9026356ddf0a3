// shortcut-maps FILE... [--out FOLDER] [--keep FOLDER [--renew NAME]...]
import cli
import file_details
import io
import system
import ./description
import ./exports
import ./keeping { Request }
import ./keyboards { Keyboard }
import ./keymaps { Keymap }
import ./labels
import ./modes { Exclusions }
import ./old_keymaps { OldKeymap }
import ./outline { Invalid, Source }
import ./picture
import ./planner
import ./report

// Assigns a paint program's shortcuts on every system and keyboard layout that the files describe,
// and reports the commands that had to move.
data Options {
  files: Files,
  out: cli.File?,     // write each keyboard's files in FOLDER/SYSTEM/LAYOUT
  keep: cli.File?,    // keep the shortcuts that an earlier run wrote in FOLDER
  renew: List<Text>,  // don't keep this command's shortcut, or its partners'
} where renew.is_empty() or keep is not none, "--renew needs --keep"

type Files = List<cli.File> where it.size > 0

Options is cli.Cli {
  files as "FILE", out as "-o --out FOLDER", keep as "--keep FOLDER", renew as "--renew NAME"
}

type Failure = bad_input(Text) | write_failed(Text)

fn read_description(files: [cli.File]) -> description.Description {
  sources = files.map(file => Source {
    name: file.text(),
    text: io.read_text(file.path()),
  }) catch e {
    fail Failure.bad_input(e.unquoted())
  }

  description.parse(sources) catch Invalid(e) { fail Failure.bad_input(e.message) }
}

fn folder_of(top: Path, keyboard: Keyboard) -> Path {
  "{top}/{keyboard.system.id}/{keyboard.layout.id}"
}

// Returns the old keymaps by their keyboards' ids.
fn read_old_keymaps(keep: cli.File?, keyboards: [Keyboard]) -> Map<Text, OldKeymap> {
  top = keep else return Map()
  var found = Map<Text, OldKeymap>()
  for keyboard in keyboards {
    text = io.read_text("{folder_of(top.path(), keyboard)}/keymap.json") catch e {
      if e.reason is :missing | :not_folder { continue }
      fail Failure.bad_input(e.unquoted())
    }

    found[keyboard.id()] = old_keymaps.parse(text, keyboard) catch e {
      fail Failure.bad_input("{top.text()}/{keyboard.id()}/keymap.json: {e.message}")
    }
  }

  if found.is_empty() {
    fail Failure.bad_input("{top.text()}: no described keyboard has a keymap.json there")
  }

  found
}

// A folder that's a link could be another keyboard's.
fn refuse_links(out: cli.File, keyboards: [Keyboard]) {
  for keyboard in keyboards {
    refuse_link("{out.path()}/{keyboard.system.id}", "{out.text()}/{keyboard.system.id}")
    refuse_link(folder_of(out.path(), keyboard), "{out.text()}/{keyboard.id()}")
  }
}

fn refuse_link(folder: Path, name: Str) {
  found = file_details.metadata(folder, follow: false) catch e {
    fail Failure.write_failed(e.unquoted())
  }

  if found?.kind == :link {
    fail Failure.bad_input("{name}: it's a link, but has to be a folder of its own")
  }
}

fn write_files(out: Path, keymap: Keymap) {
  files = [("menu.json", exports.menu_json(keymap)), ("keyboard.svg", picture.svg(keymap))]

  // An io.Folder follows no link, not even one that's made during the run.
  top = io.Folder.open_or_create(out)
  top.make_folders(keymap.keyboard.id())
  folder = top.subfolder(keymap.keyboard.id())

  // One run's labels must never be left beside another's keymap. So runs take turns, and the old
  // labels go first, in case this one is cut short.
  _lock = folder.lock()
  for (name, _) in files { folder.remove(name) }

  // The keymap is replaced in one step, since --keep would take a missing one for a new keyboard.
  // Unlike a save, a rename also replaces a link or a file that's read-only.
  folder.save(".keymap.json.new", exports.keymap_json(keymap))
  folder.rename(".keymap.json.new", "keymap.json")
  for (name, contents) in files { folder.save(name, contents) }
}

// Returns a lock if the run will replace the keymaps that it keeps from. Such runs take turns, so
// that each reads what the last one wrote.
fn lock_if_in_place(options: Options) -> io.Lock? {
  keep = try options.keep
  out = try options.out
  is_in_place = io.is_same_file(keep.path(), out.path()) catch e {
    if e.path == keep.text() { fail Failure.bad_input(e.unquoted()) }
    fail Failure.write_failed(e.unquoted())
  }

  if not is_in_place { return none }
  io.lock(out.path()) catch e { fail Failure.write_failed(e.unquoted()) }
}

fn print_report(text: Str) {
  io.with_stdout(add => add(text)) catch e { fail Failure.write_failed(e.unquoted()) }
}

// Returns false if a command was left without a shortcut.
fn run(options: Options) -> Bool {
  claim before planner.plan(keyboard, _, _, _) { labels.has_distinct_labels(keyboard) }
  claim if succeeds {
    every planner.plan(_, _, _) returned plan {
      if result { plan.is_complete() }
    }
  }

  described = read_description(options.files)
  if options.renew.first_where(name => not described.has_command(name)) is some(name) {
    fail Failure.bad_input("--renew: there's no command named '{name}'")
  }

  keyboards = described.keyboards()
  in_place_lock = lock_if_in_place(options)
  if options.out is some(out) { refuse_links(out, keyboards) }
  earlier = read_old_keymaps(options.keep, keyboards)
  exclusions = Exclusions(described.exclusive_sets)
  var summary = "", is_complete = true
  for keyboard in keyboards {
    learned = earlier.get(keyboard.id())
    request = Request { learned: learned else OldKeymap {}, renewed: Set.of(options.renew) }
    plan = planner.plan(keyboard, exclusions, described.groups, request)
    summary.add(report.text(plan))
    if learned is some(last_time) { summary.add(report.since_last_time(plan, last_time)) }

    // Once the old keymap is gone, no later run could tell what changed.
    if in_place_lock is not none { print_report(replace(edit summary, "")) }
    if options.out is some(out) {
      write_files(out.path(), plan.keymap) catch e { fail Failure.write_failed(e.unquoted()) }
    }

    if not plan.is_complete() { is_complete = false }
  }

  print_report(summary)
  is_complete
}

fn report_error(exit_code: u8, message: Str) -> u8 {
  io.report(exit_code, "shortcut-maps: {system.unquoted_line(message)}")
}

fn main() -> u8 {
  claim if result == 0 {
    every planner.plan(_, _, _) returned plan { plan.is_complete() }
  }

  options = cli.read<Options>("shortcut-maps") catch e { return cli.report(e) }
  is_complete = run(options) catch failure {
    return match failure {
      :bad_input(message) => report_error(2, message)
      :write_failed(message) => report_error(3, message)
    }
  }

  if is_complete {
    0
  } else {
    report_error(1, "some commands were left without a shortcut")
  }
}
