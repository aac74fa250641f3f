// Keeps a fireboat's running log on the terminal.
import cli
import io
import screen_io { ScreenIo }
import system
import terminal
import zone
import extra/term_ui as ui
import ./app { App }
import ./boat { Boat }
import ./folder { Claimed, Failure }
import ./incident { Incident }
import ./report
import ./view

// Keeps a fireboat's running log. Each incident has a folder of its own.
type Command =
  | log(folder: cli.File, LogOptions)  // start a log, or carry on with it
  | report(folder: cli.File)           // print its report

data LogOptions {
  boat: cli.File?,  // take the boat's settings from this JSON file
}

Command is cli.Cli
LogOptions is cli.Cli { boat as "--boat FILE" }

// Nothing else can take the log for saved.
claim never uses App.note_saved except [save_changes]

// A name may come to lead to another incident. So nothing is written or removed by a path, but only
// in the one folder that's opened.
claim never uses files except [
  files.read,
  io.Folder.open_or_create,
  io.Folder.lock,
  io.Folder.save,
  io.Folder.remove,
  io.Folder.sync,
]

// How long the program has to finish after a signal such as SIGTERM.
const time_to_stop = 5s

const bell = "\x07"

// The incident won't wait for a full disk, so logging goes on after a failure, and the view calls
// this again.
fn save_changes(home: Claimed, edit app: App) {
  // Afterward the log is the one that was saved before, or has been saved now, or there's a
  // warning.
  claim identical(app.incident.log, old app.incident.log)
  claim identical(old app.saved_log, app.incident.log)
    or app.save_failure is not none
    or any Claimed.save_log(_, saved) returned _ { identical(saved, app.incident.log) }

  claim before App.note_saved(noted) {
    last Claimed.save_log(_, saved) returned _ and identical(saved, noted.incident.log)
  }

  if app.is_saved() { return }

  // An old report mustn't keep a line from being saved. The next change tries again.
  home.discard_report() catch _ {}
  home.save_log(app.incident.log) catch e { return app.note_save_failure(e.unquoted()) }
  app.note_saved()
}

fn run_on_screen(home: Claimed, edit app: App) {
  // Keys that were held up arrive together, so Esc and a letter mustn't be taken for Alt.
  options = ui.Options { uses_mouse: false, uses_alt: false }
  (_, received) = terminal.full_screen(time_to_stop, screen => with ScreenIo = screen.io() {
    ui.run(edit app, options, (edit state, edit provider) => with ui.View = edit provider {
      // Times are kept to the second, as they're shown, so that the order is the one on the screen.
      view.show(
        edit state,
        Clock.now().round_down(1s),
        save: (edit changed) => save_changes(home, edit changed),
        ring_bell: () => { _ = ScreenIo.draw(bell) },
      )
    })
  }) catch e {
    fail Failure { message: "can't use the terminal: {e}" }
  }

  // If a signal stopped the program, it exits by that signal once main has returned.
  if received is some(signal) { Signals.exit_with_signal(signal) }
}

fn keep_log(path: Path, boat_file: Path?) {
  local = zone.local(system.time_zone())
  home = folder.claim_for_editing(path)
  var app = App(home.open(boat_file), local)
  run_on_screen(home, edit app)

  save_changes(home, edit app)
  text = report.of(app.incident.value, path.display(), app.local.value)
  if app.save_failure is some(reason) {
    io.write_stdout(text)
    fail Failure { message: "the log isn't saved, so its report is printed above: {reason}" }
  }

  Console.print("The report is in {home.save_report(text)}")
}

// This takes no lock, so it works while the log is being kept.
fn print_report(path: Path) {
  log = folder.load_log(path) else fail Failure { message: "there's no log in {path.display()}" }

  // Damaged settings mustn't keep the log from being read.
  boat = folder.load_own_boat(path) catch _ {
    io.print_error("fireboat: boat.json can't be read, so the report has the default check_minutes")
    Boat {}
  }

  io.write_stdout(report.of(Incident(boat, log), path.display(), zone.local(system.time_zone())))
}

fn main() -> u8 {
  claim io.Folder.open_or_create.calls.size <= 1

  command = cli.read<Command>("fireboat") catch e { return cli.report(e) }
  match command {
    :log(path, options) => keep_log(path.path(), options.boat?.path())
    :report(path) => print_report(path.path())
  } catch e {
    return match e {
      Failure(failure) => io.report(1, "fireboat: {failure.message}")
      else => io.report(1, "fireboat: {e}")
    }
  }

  0
}
