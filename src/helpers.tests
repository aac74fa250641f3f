// A desk at which tests type, with a clock that they move. It starts at 14:00:00 UTC.
import time
import zone { Zone }
import extra/tui { InputParser }
import ./app { App }
import ./boat { Boat }
import ./incident { Incident }
import ./log { Log }

pub const up = "\x1b[A"
pub const close_key = "\x11"
pub const confirm_key = "\x18"
pub const clear_line = "\x15"

pub data Desk { app: App, now: Moment }

pub fn at(clock: Str) -> Moment { time.parse("2027-01-07T{clock}Z") else panic("not a time") }

pub fn Desk.new() -> Desk {
  boat = Boat { crew: ["Ames", "Amato", "Ruiz", "Cho", "De La Cruz"] }
  Desk { app: App(Incident(boat, Log()), Zone.new_utc()), now: at("14:00:00") }
}

pub fn Desk.press(edit self, keys: Str) {
  var parser = InputParser(1 << 20)
  parser.push(keys)
  parser.flush()
  while parser.next_without_alt() is some(event) { @app.handle(event, @now) }
}

// Starts the editor again on the same log, with other settings.
pub fn Desk.restart(edit self, boat: Boat) {
  @app = App(Incident(boat, copy @app.incident.log), Zone.new_utc())
}

// Enters each line, a minute after the one before.
pub fn Desk.enter(edit self, lines: [Str]) {
  for line in lines {
    @press("{line}\r")
    @now += 1m
  }
}

// Enters each line at its time, such as "14:05".
pub fn Desk.enter_at(edit self, lines: [(Str, Str)]) {
  for (clock, line) in lines {
    @now = at("{clock}:00")
    @press("{line}\r")
  }
}

// Ames and Ruiz left at 14:00 and Diaz at 14:01, and the roll was called at 14:10.
pub fn Desk.at_roll_call() -> Desk {
  var desk = Desk()
  desk.enter_at([
    ("14:00", "Ames and Ruiz aboard barge"),
    ("14:01", "Diaz ashore"),
    ("14:10", "par"),
  ])
  desk
}

pub fn Desk.away(self) -> List<Text> {
  @app.incident.status.open_spells(:person).map(spell => spell.mention.name)
}

pub fn Desk.running(self) -> List<Text> {
  @app.incident.status.open_spells(:equipment).map(spell => spell.mention.name)
}

// Everyone who is away, as in "Ames 14:12:00".
pub fn Desk.last_heard(self) -> List<Text> {
  @app.incident.status.open_spells(:person)
    .map(spell => "{spell.mention.name} {@app.local.format("%H:%M:%S", spell.heard.at)}")
}
