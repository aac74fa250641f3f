// A desk at which tests type, with a clock that they move. It starts at 14:00:00 UTC.
import time
import zone { Zone }
import extra/tui { InputParser }
import ./app { App }
import ./boat { Boat }
import ./effects { Effects }
import ./incident { Incident }
import ./log { Log, Wording }
import ./preview
import ./report

// What a terminal sends for each key. Tests write Enter as "\r", and Tab as "\t".
pub const up = "\x1b[A"
pub const down = "\x1b[B"
pub const page_up = "\x1b[5~"
pub const page_down = "\x1b[6~"
pub const delete = "\x1b[3~"
pub const redo = "\x1b[63;5u"  // Ctrl-?
pub const escape = "\x1b"
pub const backspace = "\x7f"
pub const line_start = "\x01"       // Ctrl-A
pub const clear_line = "\x15"       // Ctrl-U
pub const cut_word = "\x17"         // Ctrl-W
pub const cut_rest = "\x0b"         // Ctrl-K
pub const put_back = "\x19"         // Ctrl-Y
pub const undo = "\x1a"             // Ctrl-Z
pub const other_undo = "\x1f"       // Ctrl-_
pub const redraw = "\x0c"           // Ctrl-L
pub const close_key = "\x11"        // Ctrl-Q
pub const other_close_key = "\x03"  // Ctrl-C
pub const confirm_key = "\x18"      // Ctrl-X
pub const other_enter = "\n"        // Ctrl-J

pub fn paste(text: Str) -> Text { "\x1b[200~{text}\x1b[201~" }

pub data Desk { app: App, now: Moment }

pub fn at(clock: Str) -> Moment { time.parse("2027-01-07T{clock}Z") else panic("not a time") }

pub fn Desk.new() -> Desk {
  boat = Boat { crew: ["Ames", "Amato", "Ruiz", "Cho", "De La Cruz"] }
  Desk { app: App(Incident(boat, Log()), Zone.new_utc()), now: at("14:00:00") }
}

pub fn Desk.press(edit self, keys: Str) {
  var parser = InputParser(1 << 20)
  parser.push(keys)
  parser.flush()
  while parser.next_without_alt() is some(event) { @app.handle(event, @now) }
}

// Starts the editor again on the same log, with other settings.
pub fn Desk.restart(edit self, boat: Boat) {
  @app = App(Incident(boat, copy @app.incident.log), Zone.new_utc())
}

// Starts it again with one more line, which an older program read as having those effects.
pub fn Desk.restart_with_older_line(edit self, text: Str, take effects: Effects) {
  var saved = copy @app.incident.log
  saved.add(Wording { text, at: @now, written: @now, effects })
  @app = App(Incident(copy @app.incident.boat, saved), Zone.new_utc())
}

// Enters each line, a minute after the one before.
pub fn Desk.enter(edit self, lines: [Str]) {
  for line in lines {
    @press("{line}\r")
    @now += 1m
  }
}

// Enters each line at its time, such as "14:05".
pub fn Desk.enter_at(edit self, lines: [(Str, Str)]) {
  for (clock, line) in lines {
    @now = at("{clock}:00")
    @press("{line}\r")
  }
}

pub fn Desk.with_crew_out() -> Desk {
  var desk = Desk()
  desk.enter(["Ames and Ruiz aboard barge", "pump 2 on"])
  desk
}

// Ames and Ruiz left at 14:00 and Diaz at 14:01, and the roll was called at 14:10.
pub fn Desk.at_roll_call() -> Desk {
  var desk = Desk()
  desk.enter_at([
    ("14:00", "Ames and Ruiz aboard barge"),
    ("14:01", "Diaz ashore"),
    ("14:10", "par"),
  ])
  desk
}

pub fn Desk.away(self) -> List<Text> {
  @app.incident.status.open_spells(:person).map(spell => spell.mention.name)
}

pub fn Desk.running(self) -> List<Text> {
  @app.incident.status.open_spells(:equipment).map(spell => spell.mention.name)
}

pub fn Desk.preview(self) -> Text { preview.of(@app, @now).map(part => part.text).join("") }

pub fn Desk.report(self) -> Text { report.of(@app.incident.value, "barge", @app.local.value) }

// Everyone who is away, as in "Ames 14:12:00".
pub fn Desk.last_heard(self) -> List<Text> {
  @app.incident.status.open_spells(:person)
    .map(spell => "{spell.mention.name} {@app.local.format("%H:%M:%S", spell.heard.at)}")
}

// A line of a slow model. One with no text stands for a strike.
pub trait TimedLine {
  text(self) -> Str

  // Minutes after 14:00, up to 9.
  minutes_in(self) -> Int
  struck_out(self) -> Self
}

// Enters the line at the desk and in a model, whose lines are in the order committed. It's a
// correction if there's a line that many rows above the log's last.
pub fn Desk.take_step<Line: TimedLine + Copy + Owned>(
  edit self,
  take line: Line,
  corrects: Int?,
  edit model: List<Line>,
) {
  is_strike = line.text().is_empty()
  typed = if is_strike { "" } else { "@14:0{line.minutes_in()} {line.text()}" }
  order = List.filled_by(model.size, index => index).sorted_by(index => model[index].minutes_in())
  if corrects is some(rows_up) and order.get(order.size - 1 - rows_up) is some(index) {
    @press("{up.repeat(rows_up + 1)}\r{clear_line}{typed}\r")
    model[index] = if is_strike { model[index].struck_out() } else { line }
  } else if not is_strike {
    @press("{typed}\r")
    model.push(line)
  }

  _ = @app.keep_watch(@now)
}
