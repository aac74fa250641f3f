import ./helpers { Desk, TimedLine, at, clear_line, up }

// --- Visitors

test "a visitor is a known name from then on" {
  var desk = Desk()
  desk.enter(["Ames and Diaz aboard barge", "diaz and ames back"])
  expect desk.away().is_empty() and desk.app.incident.visitors == ["Diaz"]
}

test "two visitors with one surname count as one, and their first names are flagged" {
  var desk = Desk()
  desk.enter(["John Diaz ashore", "Maria Diaz ashore"])
  expect desk.away() == ["Diaz"]
  expect desk.app.incident.log.entries.map(entry => entry.current().effects.unclear)
    == [["John"], ["Maria"]]

  desk.enter(["Diaz back"])
  expect desk.away() == []
}

test "a word that may begin a later departure's list keeps a return from counting" {
  var desk = Desk()
  desk.enter(["Ruiz ashore", "Ruiz back, Ames aboard barge and tug, Cho ashore"])
  expect desk.away() == ["Ruiz", "Ames", "Cho"]
  expect desk.app.incident.log.entries[1].current().effects.unclear == ["tug", "Ruiz back"]
}

// --- Equipment that stays known

const boats: List<Boat> = [
  Boat { equipment: [] },
  Boat { equipment: ["pump"] },
  Boat { equipment: ["Pump"] },
  Boat { equipment: ["pumps"] },
  Boat { equipment: ["pump 2"] },
  Boat { equipment: ["pump #2"] },
  Boat { equipment: ["bow pump", "foam"] },
  Boat { equipment: ["bow"] },
  Boat { equipment: ["No. 1 pump"] },
]

test "whatever the equipment was and is now, what's running can be stopped, and started again" {
  var desk = Desk()
  (before, after) = (each(boats[1..]), each(boats))
  name = "{before.equipment[0]}{each("", " 2")}"
  desk.restart(before)
  desk.enter(["{name} on"])
  running = desk.app.incident.status.open.keys()
  expect running.size == 1

  desk.restart(after)
  desk.enter(["{name} off"])
  expect desk.app.incident.status.open.is_empty()

  desk.enter(["{name} on"])
  expect desk.app.incident.status.open.keys() == running
}

test "only what was started stays known, even if its line is reworded or struck out" {
  var desk = Desk()
  desk.enter(["pumps 1 and 2 on", "foam on"])
  desk.restart(Boat { equipment: [] })
  desk.enter(each(["{up}\r at bow"], ["{up}\r{clear_line}", "foam on"]))
  desk.enter(["pumps 1 and 2 off", "pump 3 on"])
  expect desk.app.incident.status.open.keys().map(subject => subject.key) == ["foam"]
}

// --- Check-ins

test "someone was last heard at their latest check-in of this time away, or when they left" {
  var desk = Desk()
  desk.enter(["Ames and Ruiz ashore", "Ames and Ruiz ok", "Ames ok", "Ames and Ruiz on pier 9"])
  expect desk.last_heard() == ["Ames 14:02:00", "Ruiz 14:01:00"]

  desk.enter(["Ames back", "Ames ok", "Ames ashore", "@14:00:30 Ruiz ok"])
  expect desk.last_heard() == ["Ruiz 14:01:00", "Ames 14:06:00"]
}

test "a check-in is noted only if its line neither finds that person away nor moves them" {
  var desk = Desk()
  (line, noted): (Str, List<Text>) = each(
    ("Cho and Ames ok", ["Cho"]),
    ("Cho ok, Cho back", ["Cho"]),
    ("Ames ok, Ames back", []),
    ("Cho ashore, Cho ok", []),
  )
  desk.enter(["Ames ashore", line])
  unmatched = desk.app.incident.status.outcomes.values().flat_map(outcome => outcome.unmatched)
  expect unmatched.map(mention => mention.name) == noted
}

// --- Stops with "all"

test "all with a name stops what has that name, or ends with it as whole words" {
  var desk = Desk()
  desk.restart(Boat {
    crew: ["Van Fan"],
    equipment: ["fan", "turbofan", "turbo-fan", "Deck Fan", "fan heater", "hold fan #2"],
  })

  desk.enter(["Van Fan ashore", "fan, fan 12, deck fan 1 and hold fan 2 on"])
  desk.enter(["turbofan 1, turbo-fan and fan heater on", "all fans off"])
  expect desk.running() == ["fan heater", "turbo-fan", "turbofan 1"] and desk.away() == ["Van Fan"]

  desk.enter(["all off"])
  expect desk.running() == [] and desk.last_heard() == ["Van Fan 14:00:00"]
}

test "all takes the boat's own equipment and stop phrases" {
  var desk = Desk()
  desk.restart(Boat { equipment: ["fan", "turbofan", "light"], stop_phrases: ["killed"] })
  desk.enter(["fan 1 on", "turbofan on", "light on", "all off"])
  expect desk.running() == ["fan 1", "turbofan", "light"]

  desk.enter(["all fans killed"])
  expect desk.running() == ["turbofan", "light"]

  desk.enter(["all killed"])
  expect desk.running() == []
}

test "what the same line starts is left running, with its first time" {
  var desk = Desk()
  desk.enter(["generator on", "foam on"])
  desk.enter([each("all off, generator and pump 1 on", "generator and pump 1 on, all off")])
  expect desk.app.incident.status.open_spells(:equipment)
      .map(spell => (spell.mention.name, spell.since))
    == [("generator", at("14:00:00")), ("pump 1", at("14:02:00"))]
}

test "all stops what was running at its time, whenever either line was typed" {
  var desk = Desk()
  desk.enter_at([("14:00", "pump 1 on"), ("14:10", "foam on"), ("14:20", "@14:05 all off")])
  expect desk.running() == ["foam"]

  desk.enter(["@14:04 generator on", "@14:05 monitor on"])
  expect desk.running() == ["monitor", "foam"]
}

// `other` is a different kind, with a name that's nearly the same.
table Noun | one: Str    | many: Str    | other: Str {
  pump     | "pump"      | "pumps"      | "pumper"
  light    | "Light"     | "Lights"     | "skylights"
  hose     | "hose"      | "hoses"      | "host"
  winch    | "winch"     | "winches"    | "winch motor"
  battery  | "battery"   | "batteries"  | "batter"
  relay    | "relay"     | "relays"     | "relay box"
  compass  | "compass"   | "compasses"  | "compas"
  compound | "foam pump" | "foam pumps" | "foams pump"
}

test "singular and plural are one kind, whichever the settings have and whichever is typed" {
  set_time_limit(120s)
  noun = each(Noun.all)
  listed = "{each(noun.one, noun.many)}{each("", " 1")}"
  longer = "deck {each(noun.one, noun.many)}{each("", " 2")}"
  var desk = Desk()
  desk.restart(Boat { equipment: ["foam", listed, longer, noun.other] })
  desk.enter(["{noun.other} on", "foam on", "{listed} on", "{longer} on"])
  expect desk.running().size == 4

  desk.enter(["all {each(noun.one, noun.many)} off"])
  expect desk.running() == ["{noun.other}", "foam"]
}

// --- Stops with "all", against a slow model

// Each saying lists by hand what it's about, and each answer searches the lines afresh.
table Item | text: Str {
  bow      | "bow monitor"
  dewater  | "dewatering pump"
  pump     | "pump 1"
}

// The columns list the names of Items. `covers` is what the line's "all" is about.
table Saying | text: Str                      | starts: Str    | stops: Str | covers: Str {
  pumps_on   | "pump 1, dewatering pump on"   | "pump dewater" | ""         | ""
  bow_on     | "bow monitor on"               | "bow"          | ""         | ""
  pump_off   | "pump 1 off"                   | ""             | "pump"     | ""
  everything | "All secured"                  | ""             | ""         | "bow dewater pump"
  pumps      | "all pumps off"                | ""             | ""         | "dewater pump"
  dewatering | "all dewatering pumps off"     | ""             | ""         | "dewater"
  but_one    | "all off and pump 1 on"        | "pump"         | ""         | "bow dewater pump"
  mixed      | "pump 1 off, all monitors off" | ""             | "pump"     | "bow"
  doubted    | "all off, bow monitor on?"     | "bow"          | ""         | ""
  struck     | ""                             | ""             | ""         | ""
}

// Minutes after 14:00.
type Minute = Int where 0 <= it <= 4

data Line { saying: Saying, minute: Minute }
data Step { line: Line, corrects: Minute? }
type Steps = List<Step> where it.size <= 10

Line is TimedLine {
  fn text(self) -> Str { @saying.text }
  fn minutes_in(self) -> Int { @minute }
  fn struck_out(self) -> Line { Line { ..self, saying: :struck } }
}

fn Line.starts(self, item: Item) -> Bool { @saying.starts.contains(item.name) }

fn Line.sweeps(self, item: Item) -> Bool {
  @saying.covers.contains(item.name) and not @starts(item)
}

fn Line.stops(self, item: Item) -> Bool { @saying.stops.contains(item.name) or @sweeps(item) }

// None if it isn't running after these lines, which are in event order.
fn since(lines: [Line], item: Item) -> Minute? {
  stopped = lines.find_last_where(line => line.stops(item)) else 0
  lines[stopped..].first_where(line => line.starts(item))?.minute
}

// In the panel's order.
fn running(lines: [Line]) -> List<Item> {
  Item.all
    .filter(item => since(lines, item) is not none)
    .sorted_by(item => since(lines, item) else panic("it's running"))
}

fn swept(lines: [Line], place: Size) -> List<Text> {
  running(lines[..place]).filter(item => lines[place].sweeps(item)).map(item => "{item.text}")
}

fn finished_rows(lines: [Line]) -> List<Text> {
  var rows = List<Text>()
  for place, line in lines {
    for item in Item.all.filter(item => line.stops(item)) {
      start = since(lines[..place], item) else continue
      times = "14:0{start}:00 to 14:0{line.minute}:00"
      rows.push("{item.text} 2027-01-07 {times} {line.minute - start} min")
    }
  }

  rows.sorted()
}

test "what all stops agrees with the model, whatever is backdated, corrected or struck" (
  steps: Steps,
) {
  set_time_limit(120s)
  var desk = Desk(), committed = List<Line>()
  desk.enter_at([("13:00", "Ames ashore"), ("13:00", "PAR")])
  desk.now = at("14:04:00")
  for step in steps { desk.take_step(step.line, step.corrects, edit committed) }

  lines = committed.sorted_by(line => line.minute)
  expect desk.running() == running(lines).map(item => "{item.text}")

  rows = desk.report().lines().map(row => row.words().list().join(" "))
  expect rows.filter(row => row.ends_with(" min")).sorted() == finished_rows(lines)

  var notes = List<Text>()
  for place, line in lines {
    names = swept(lines, place)
    if not names.is_empty() {
      notes.push("[stopped {names.join(", ")}]")
    } else if not line.saying.covers.is_empty() {
      notes.push("idle")
    }
  }

  expect notes == rows.filter_map(row => {
    if row.ends_with(" was recorded as running]") { return some("idle") }
    if row.starts_with("[stopped") { some(row) } else { none }
  })

  // Nor is any of it word from Ames.
  expect desk.last_heard() == ["Ames 13:00:00"]
  expect desk.app.incident.status.roll_call_under_way() is not none
}
