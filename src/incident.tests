// Compares stops with "all" with a slow model. Each saying lists by hand what it's about, and each
// answer searches the lines afresh.
import ./helpers { Desk, TimedLine, at }

table Item | text: Str {
  bow      | "bow monitor"
  dewater  | "dewatering pump"
  pump     | "pump 1"
}

// The columns list the names of Items. `covers` is what the line's "all" is about.
table Saying | text: Str                      | starts: Str    | stops: Str | covers: Str {
  pumps_on   | "pump 1, dewatering pump on"   | "pump dewater" | ""         | ""
  bow_on     | "bow monitor on"               | "bow"          | ""         | ""
  pump_off   | "pump 1 off"                   | ""             | "pump"     | ""
  everything | "All secured"                  | ""             | ""         | "bow dewater pump"
  pumps      | "all pumps off"                | ""             | ""         | "dewater pump"
  dewatering | "all dewatering pumps off"     | ""             | ""         | "dewater"
  but_one    | "all off and pump 1 on"        | "pump"         | ""         | "bow dewater pump"
  mixed      | "pump 1 off, all monitors off" | ""             | "pump"     | "bow"
  doubted    | "all off, bow monitor on?"     | "bow"          | ""         | ""
  struck     | ""                             | ""             | ""         | ""
}

// Minutes after 14:00.
type Minute = Int where 0 <= it <= 4

data Line { saying: Saying, minute: Minute }
data Step { line: Line, corrects: Minute? }
type Steps = List<Step> where it.size <= 10

Line is TimedLine {
  fn text(self) -> Str { @saying.text }
  fn minutes_in(self) -> Int { @minute }
  fn struck_out(self) -> Line { Line { ..self, saying: :struck } }
}

fn Line.starts(self, item: Item) -> Bool { @saying.starts.contains(item.name) }

fn Line.sweeps(self, item: Item) -> Bool {
  @saying.covers.contains(item.name) and not @starts(item)
}

fn Line.stops(self, item: Item) -> Bool { @saying.stops.contains(item.name) or @sweeps(item) }

// None if it isn't running after these lines, which are in event order.
fn since(lines: [Line], item: Item) -> Minute? {
  stopped = lines.find_last_where(line => line.stops(item)) else 0
  lines[stopped..].first_where(line => line.starts(item))?.minute
}

// In the panel's order.
fn running(lines: [Line]) -> List<Item> {
  Item.all
    .filter(item => since(lines, item) is not none)
    .sorted_by(item => since(lines, item) else panic("it's running"))
}

fn swept(lines: [Line], place: Size) -> List<Text> {
  running(lines[..place]).filter(item => lines[place].sweeps(item)).map(item => "{item.text}")
}

fn finished_rows(lines: [Line]) -> List<Text> {
  var rows = List<Text>()
  for place, line in lines {
    for item in Item.all.filter(item => line.stops(item)) {
      start = since(lines[..place], item) else continue
      times = "14:0{start}:00 to 14:0{line.minute}:00"
      rows.push("{item.text} 2027-01-07 {times} {line.minute - start} min")
    }
  }

  rows.sorted()
}

test "what all stops agrees with the model, whatever is backdated, corrected or struck" (
  steps: Steps,
) {
  set_time_limit(120s)
  var desk = Desk(), committed = List<Line>()
  desk.enter_at([("13:00", "Ames ashore"), ("13:00", "PAR")])
  desk.now = at("14:04:00")
  for step in steps { desk.take_step(step.line, step.corrects, edit committed) }

  lines = committed.sorted_by(line => line.minute)
  expect desk.running() == running(lines).map(item => "{item.text}")

  rows = desk.report().lines().map(row => row.words().list().join(" "))
  expect rows.filter(row => row.ends_with(" min")).sorted() == finished_rows(lines)

  var notes = List<Text>()
  for place, line in lines {
    names = swept(lines, place)
    if not names.is_empty() {
      notes.push("[stopped {names.join(", ")}]")
    } else if not line.saying.covers.is_empty() {
      notes.push("idle")
    }
  }

  expect notes == rows.filter_map(row => {
    if row.ends_with(" was recorded as running]") { return some("idle") }
    if row.starts_with("[stopped") { some(row) } else { none }
  })

  // Nor is any of it word from Ames.
  expect desk.last_heard() == ["Ames 13:00:00"]
  expect desk.app.incident.status.roll_call_under_way() is not none
}
