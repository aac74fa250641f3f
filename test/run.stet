// Types into the built program, PROGRAM, on a terminal of its own. It starts from a log of 10,000
// lines, which is far more than a long incident's.
import exec
import io
import net
import settings
import tasks
import extra/tui

const line_count = 10_000

// These are as in src/helpers.tests, which only tests can import.
const up = "\x1b[A"
const clear_line = "\x15"
const close_key = "\x11"
const confirm_key = "\x18"

// Every other line sends Cho away and starts the foam, and the rest bring Cho back and stop all.
// They're saved latest first.
fn long_log() -> Text {
  cho = `{"subject":{"kind":"person","key":"cho"},"name":"Cho"}`
  foam = `{"subject":{"kind":"equipment","key":"foam"},"name":"foam"}`
  entries = List.filled_by(line_count, number => {
    at = Moment.from_seconds(1_700_000_000 - 10 * number)
    (text, effects) = if number % 2 == 0 {
      ("Cho back, all foam off", "\"closed\":[{cho}],\"stopped_groups\":[\{\"name\":\"foam\"}]")
    } else {
      ("Cho ashore, foam on", "\"opened\":[{cho},{foam}]")
    }

    "\{\"original\":\{\"text\":\"{text}\",\"at\":\"{at}\",\"written\":\"{at}\",\"effects\":\{{effects}}}}"
  })

  "\{\"entries\":[{entries.join(",")}]}"
}

// Types the keys, and plays the program's output on `screen` until that shows `text`.
fn press(terminal: net.Conn, edit screen: tui.Pane, keys: Str, text: Str) {
  start = Clock.monotonic()
  terminal.add(keys.bytes)
  while not screen.frame(0).text().contains(text) {
    output = tasks.limit_waits(30s, () => terminal.next()) catch _ { none }
    _ = screen.push(output else panic("it didn't show {text}, but {screen.frame(0).text()}"))
  }

  Console.print("{text}: {Clock.monotonic() - start}")
}

fn main() {
  program = settings.program("PROGRAM") else panic("PROGRAM isn't set")
  io.make_folders("barge")
  io.save("barge/boat.json", `{"crew": ["Ames", "Ruiz", "Cho"]}`)
  io.save("barge/log.json", long_log())

  options = exec.Start {
    input: :terminal,
    output: :terminal,
    rows: 24,
    columns: 80,
    input_permit: exec.any_input(),
  }

  :started(child) = exec.start("{program} log barge", options) else panic("it didn't start")
  terminal = Exec.stream(child, :input) else panic("it has no terminal")
  var screen = tui.Pane.new(80, 24, 0)
  press(terminal, edit screen, "", "Away: 0")
  press(terminal, edit screen, "@-30 Diaz ashore\r", "1 OVERDUE: Diaz")
  press(terminal, edit screen, "@-9 PAR\r", "0 of 1 answered, waiting for Diaz")
  press(terminal, edit screen, "@-8 Diaz ok\r", "heard 8 min ago")
  press(terminal, edit screen, "@-7 Diaz and Ruiz back", "Diaz back; Ruiz wasn't recorded as away")
  press(terminal, edit screen, "\r", "Away: 0")
  press(terminal, edit screen, "@-7 pumps 1 and 2 on\r", "Running: 2")
  press(terminal, edit screen, "@-6 all pumps off", "pump 1, pump 2 stopped")
  press(terminal, edit screen, "\r", "stopped pump 1, pump 2")
  press(terminal, edit screen, "@-5 a\tand r\taboard barge", "Ames, Ruiz away")
  press(terminal, edit screen, "\r", "Away: 2")
  press(terminal, edit screen, "{up}\r{clear_line}Ames aboard barge\r", "CORRECTED")
  press(terminal, edit screen, close_key, "1 STILL AWAY: Ames (5 min)")
  press(terminal, edit screen, confirm_key, "The report is in barge/report.txt")

  // Read to the end, since it can't end while the terminal's buffer is full.
  while tasks.limit_waits(30s, () => terminal.next()) is not none {}
  if not exec.wait_for_end(child) is :exited(0) { panic("it didn't end cleanly") }

  report = io.read_text("barge/report.txt")
  if report.count("  Cho back, all foam off\n") + report.count("  Cho ashore, foam on\n")
        != line_count
      or report.count("[stopped foam]") != line_count / 2
      or not report.contains("1 of 1 answered  complete at")
      or not report.contains("Overdue (limit 20 min)\nDiaz")
      or not report.contains("was: Ames and Ruiz aboard barge") {
    panic("the report is incomplete")
  }
}
