import ./app { App }
import ./boat { Boat }
import ./helpers { Desk, at, clear_line, close_key, confirm_key, line_start, up }

test "a whole incident" {
  var desk = Desk()
  desk.enter([
    "Ames and Ruiz aboard barge",
    "pump 1 on",
    "@13:50 under way",
    "{up}\r{clear_line}@14:00:30 pump 2 on",
    "Ames back, pump 2 off",
    "Ruiz back soon",
  ])
  desk.press("{close_key}{confirm_key}")
  expect desk.report() == """
    FIREBOAT LOG: barge
    STILL AWAY: Ruiz aboard barge, last heard 2027-01-07 14:00:00

    Thursday 7 January 2027 (UTC)
    13:50:00  under way
              [BACKDATED, written 14:02:00]
    14:00:00  Ames and Ruiz aboard barge
    14:00:30  pump 2 on
              [BACKDATED, written 14:01:00]
              [CORRECTED 14:03:00, was: 14:01:00 pump 1 on]
    14:04:00  Ames back, pump 2 off
    14:05:00  Ruiz back soon
              [not tracked: "Ruiz back soon"]

    Time away
    Ames  2027-01-07 14:00:00  to 14:04:00  4 min
    Ruiz  2027-01-07 14:00:00  still away

    Time running
    pump 2  2027-01-07 14:00:30  to 14:04:00  3 min

    Closed 2027-01-07 14:06:00, with a warning that these were away: Ruiz

    """
}

test "a line that's added on a later day is in its place, and says when it was written" {
  var desk = Desk()
  desk.enter(["Ames ashore"])
  desk.now += 24h
  desk.enter(["refueled", "@2027-01-07 14:30 Ames back"])
  expect desk.report().contains("""
    14:30:00  Ames back
              [BACKDATED, written 2027-01-08 14:02:00]

    Friday 8 January 2027 (UTC)
    14:01:00  refueled
    """)
  expect desk.report().contains("NOT CLOSED")
}

test "a clock that was set back is noted" {
  var desk = Desk()
  desk.enter(["one"])
  desk.now = at("13:00:00")
  desk.enter(["two"])
  expect desk.report()
    .contains("14:00:00  two\n{indent}[the clock had been set back, and read 13:00:00]")
}

test "a backdated line is marked even then" {
  var desk = Desk()
  desk.enter(["one"])
  desk.now = at("13:00:00")
  desk.enter(each(["@-5 two"], ["two", "{up}\r{line_start}@-5 "]))
  expect desk.report().contains("""
    13:55:00  two
              [BACKDATED, written 13:00:00]
              [the clock had been set back, and read 13:00:00]
    """)
}

test "every line is there once, by its time and then in the order typed" (minutes_ago: List<u8>) {
  set_time_limit(120s)
  var desk = Desk(), typed = List<(Moment, Text)>()
  for number, minutes in minutes_ago {
    typed.push((desk.now - 1m * (minutes % 8), "line {number}"))
    desk.enter(["@-{minutes % 8} line {number}"])
  }

  printed =
    desk.report().lines().filter(line => line.contains("  line ")).map(line => "{line[10..]}")
  expect printed == typed.sorted_by(line => line.0).map(line => line.1)
}

type Person = ames | ruiz
type Small = Int where 0 <= it <= 3

// What a line says, and how many minutes earlier it's put, if it has an @.
data Said { person: Person, leaves: Bool, minutes_ago: Small? }

type Action = add(Said) | reword(rows_up: Small, Said) | strike(rows_up: Small) | set_clock_back
type Actions = List<Action> where it.size <= 12

fn Said.text(self) -> Text { "{@person.name} {if @leaves { "ashore" } else { "back" }}" }

fn Said.keys(self) -> Text {
  if @minutes_ago is some(minutes) { "@-{minutes} {@text()}" } else { @text() }
}

// A line as NOTES.md describes it. It has no `said` if it was struck out.
data ModelLine {
  said: Said?,
  at: Moment,
  stamp: Moment,
  written: Moment,
  corrected: List<Text> = [],
}

fn ModelLine.text(self) -> Text { @said.map(said => said.text()) else "(struck out)" }

fn time_of(moment: Moment) -> Text { "{moment}"[11..19] }

fn ModelLine.correct(edit self, said: Said?, at: Moment, now: Moment) {
  (old_text, old_at) = (@text(), @at)
  (@said, @at) = (said, at)
  if (@text(), at) == (old_text, old_at) { return }

  moved_from = if at == old_at { "" } else { "{time_of(old_at)} " }
  @corrected.push("[CORRECTED {time_of(now)}, was: {moved_from}{old_text}]")
}

fn ModelLine.rows(self) -> List<Text> {
  var rows: List<Text> = ["{time_of(@at)}  {@text()}"]
  if @at < @stamp { rows.push("[BACKDATED, written {time_of(@written)}]") }
  rows + @corrected
}

// Takes the action at the desk and in the model, whose lines are in the order committed.
fn act(action: Action, edit desk: Desk, edit model: List<ModelLine>) {
  begun = desk.now
  stamp = max(begun, model.map(line => line.at).max() else begun)
  (rows_up, said): (Small, Said?) = match action {
    :set_clock_back => {
      desk.now -= 10m
      return
    }
    :add(said) => {
      desk.press(said.keys())
      desk.now += 1m
      desk.press("\r")
      at = stamp - 1m * (said.minutes_ago else 0)
      return model.push(ModelLine { said, at, stamp, written: begun })
    }
    :reword(rows_up, said) => (rows_up, some(said))
    :strike(rows_up) => (rows_up, none)
  }

  order = List.filled_by(model.size, index => index).sorted_by(index => model[index].at)
  index = order.get(order.size - 1 - rows_up) else return
  desk.press("{up.repeat(rows_up + 1)}\r{clear_line}{said.map(each => each.keys()) else ""}")
  desk.now += 1m
  desk.press("\r")
  at = if said?.minutes_ago is some(minutes) { stamp - 1m * minutes } else { model[index].at }
  model[index].correct(said, at, desk.now)
}

test "the report agrees with a model of adding, correcting and the clock" (actions: Actions) {
  set_time_limit(120s)
  var desk = Desk(), model = List<ModelLine>()
  for action in actions { act(action, edit desk, edit model) }

  var expected = List<Text>(), away = Map<Person, Moment>()
  for line in model.sorted_by(line => line.at) {
    expected += line.rows()
    said = line.said else continue
    if said.leaves {
      _ = away.get_or_insert(said.person, line.at)
    } else {
      _ = away.swap_remove(said.person)
    }
  }

  rows = desk.report().lines().map(row => "{row.trim()}")
  expect rows.filter(
    row => row.get(2) == ':' or row.starts_with("[BACK") or row.starts_with("[CORR")
  ) == expected
  for (person, name) in [(Person.ames, "Ames"), (:ruiz, "Ruiz")] {
    expect rows.first_where(row => row.starts_with("STILL AWAY: {name}")) == away.get(person)
      .map(since => "STILL AWAY: {name} ashore, last heard 2027-01-07 {time_of(since)}")
    expect rows
        .first_where(row => row.starts_with(name) and row.ends_with("still away"))
        .map(row => "{row[17..25]}")
      == away.get(person).map(since => time_of(since))
  }
}

// The rows below a title, up to the next blank line.
fn section(desk: Desk, title: Str) -> List<Text> {
  rest = desk.report().cut_text("\n\n{title}\n").1.map(text => "{text}") else return []
  rest.cut_text("\n\n").0.lines().map(row => "{row}")
}

const overdue = "Overdue (limit 20 min)"

test "a silence is in the Overdue table once it has ended, and a correction can take it out" {
  var desk = Desk()
  desk.enter_at([
    ("14:00", "Ames and Ruiz aboard barge"),
    ("14:12", "Ames ok"),
    ("14:26", "Ruiz ok"),
  ])
  expect desk.report().contains("""
    STILL AWAY: Ames aboard barge, last heard 2027-01-07 14:12:00
    STILL AWAY: Ruiz aboard barge, last heard 2027-01-07 14:26:00
    """)
  expect section(desk, overdue) == ["Ruiz  2027-01-07 14:00:00  to 14:26:00  26 min"]

  desk.enter_at([("14:27", "{up}\r{clear_line}Ames ok")])
  expect desk.last_heard() == ["Ames 14:26:00", "Ruiz 14:00:00"]
  expect not desk.report().contains("Overdue")
}

test "the table has each silence of at least the present limit, in the order that they began" {
  var desk = Desk()
  desk.enter_at([
    ("14:00", "Ruiz ashore, pump 1 on"),
    ("14:01", "Ames and Cho ashore"),
    ("14:10", "Ruiz on pier 9"),
    ("14:21", "Ames ok"),
    ("14:21", "@14:20:59 Cho back"),
    ("16:00", "Ames ok, Ames and Ruiz back, pump 1 off"),
  ])
  expect section(desk, overdue) == [
    "Ruiz  2027-01-07 14:00:00  to 16:00:00  120 min",
    "Ames  2027-01-07 14:01:00  to 14:21:00   20 min",
    "Ames  2027-01-07 14:21:00  to 16:00:00   99 min",
  ]

  desk.restart(Boat { check_minutes: 120 })
  expect section(desk, "Overdue (limit 120 min)")
    == ["Ruiz  2027-01-07 14:00:00  to 16:00:00  120 min"]
}

test "nothing but a check-in or a return that's understood ends a silence" {
  var desk = Desk()
  desk.enter(["Ames ashore"])
  desk.now = at("14:25:00")
  flagged: List<Str> = [
    "Ames ok?",
    "Ames not ok",
    "Ames ok, I think",
    "all ok",
    "PAR all accounted for",
  ]
  for line in flagged + ["# Ames ok", "Ames on pier 9", "Cho ok"] {
    desk.press("{line}\r")
    expect desk.report().contains("  {line}\n{indent}[not tracked") == flagged.has(line)
  }

  expect desk.report().contains("Cho ok\n{indent}[Cho wasn't recorded as away]")
  expect desk.report().contains("STILL AWAY: Ames on pier 9, last heard 2027-01-07 14:00:00")
  expect desk.app.silences(desk.now).map(silence => silence.is_overdue) == [true]
  expect not desk.report().contains("Roll calls")

  desk.enter_at([("14:30", "Ames back"), ("14:31", "PAR")])
  expect section(desk, overdue) == ["Ames  2027-01-07 14:00:00  to 14:30:00  30 min"]
  expect section(desk, "Roll calls")
    == ["2027-01-07 14:31:00  0 of 0 answered  complete at 14:31:00"]
}

test "a roll call is of those who were away at its time, and follows late lines and strikes" {
  var desk = Desk.at_roll_call()
  desk.enter_at([
    ("14:11", "Cho ashore"),
    ("14:12", "Ames back, Ruiz ok"),
    ("14:13", "Diaz accounted for"),
  ])
  complete: List<Text> = ["2027-01-07 14:10:00  3 of 3 answered  complete at 14:13:00"]
  expect section(desk, "Roll calls") == complete and desk.away() == ["Ruiz", "Diaz", "Cho"]

  for (line, heard) in [("@14:05 Cho ashore", "Cho 14:05:00"), ("@14:08 Cho ok", "Cho 14:08:00")] {
    desk.enter_at([("14:15", line)])
    expect desk.last_heard().has(heard)
    expect section(desk, "Roll calls")
      == ["2027-01-07 14:10:00  3 of 4 answered  unfinished, no answer from Cho"]
  }

  desk.press("{up.repeat(6)}\r{clear_line}\r")
  expect section(desk, "Roll calls") == complete and desk.last_heard().has("Cho 14:11:00")
  expect desk.report().contains("""
    14:08:00  Cho ok
              [BACKDATED, written 14:15:00]
              [Cho wasn't recorded as away]
    """)
}

test "a new roll call leaves the one before it unfinished" {
  var desk = Desk()
  desk.enter_at([
    ("14:00", "Ames and Ruiz ashore, pump 1 on"),
    ("14:05", "PAR"),
    ("14:06", "Ames ok"),
    ("14:10", "PAR"),
    ("14:11", "Ruiz ok"),
  ])
  expect section(desk, "Roll calls") == [
    "2027-01-07 14:05:00  1 of 2 answered  unfinished, no answer from Ruiz",
    "2027-01-07 14:10:00  1 of 2 answered  unfinished, no answer from Ames",
  ]
}

// The notes under the last line that has this text.
fn notes_under(desk: Desk, text: Str) -> List<Text> {
  rows = desk.report().lines().map(row => "{row}")
  line = rows.find_last_where(row => row.ends_with(":00  {text}")) else panic("it isn't there")
  below = rows[line + 1..]
  below[..below.find_where(row => not row.starts_with(indent)) else below.size].map(
    row => "{row.trim()}"
  )
}

test "a stop with all keeps its words, names what it stopped, and finishes a row for each" {
  var desk = Desk()
  desk.enter_at([
    ("14:00", "pumps 1 and 2 on"),
    ("14:05", "foam on"),
    ("14:20", "Ames ashore"),
    ("14:30", "All secured"),
  ])
  expect notes_under(desk, "All secured") == ["[stopped pump 1, pump 2, foam]"]
  expect desk.running() == [] and desk.last_heard() == ["Ames 14:20:00"]
  expect section(desk, "Time running") == [
    "pump 1  2027-01-07 14:00:00  to 14:30:00  30 min",
    "pump 2  2027-01-07 14:00:00  to 14:30:00  30 min",
    "foam    2027-01-07 14:05:00  to 14:30:00  25 min",
  ]
}

test "all with a name stops that kind alone, and says so if there's none" {
  var desk = Desk()
  desk.enter(["pump 1 on", "dewatering pump on", "bow monitor on", "monitor 3 on", "generator on"])
  for (clock, line, notes) in [
    ("14:10", "all dewatering pumps off", "[stopped dewatering pump]"),
    ("14:11", "all monitors shut down", "[stopped bow monitor, monitor 3]"),
    ("14:12", "dewatering pump on", ""),
    ("14:13", "all pump off", "[stopped pump 1, dewatering pump]"),
    ("14:14", "all pumps off", "[no pump was recorded as running]"),
  ] {
    desk.enter_at([(clock, line)])
    expect notes_under(desk, line).join("") == notes
  }

  expect desk.running() == ["generator"]
}

test "the rest of its line counts, even if it stops nothing" {
  var desk = Desk()
  desk.enter(["Ames and Ruiz aboard barge", "pumps 1 and 2 on", "foam on"])
  desk.enter_at([("14:10", "Ames back, all pumps off, Ruiz ok")])
  expect desk.running() == ["foam"] and desk.last_heard() == ["Ruiz 14:10:00"]

  desk.enter(["all off, generator on"])
  expect notes_under(desk, "all off, generator on") == ["[stopped foam]"]

  desk.enter(["Ruiz back, all monitors off"])
  expect notes_under(desk, "Ruiz back, all monitors off")
    == ["[no monitor was recorded as running]"]
  expect desk.running() == ["generator"] and desk.away() == []
}

test "a line's other stops and starts don't make its note untrue" {
  var desk = Desk()
  (line, notes): (Str, List<Text>) = each(
    ("pump 1 off, all pumps off", ["[stopped pump 1]"]),
    ("all pumps off, all off", ["[stopped pump 1]"]),
    ("all foam off, all off", ["[stopped pump 1]", "[no foam was recorded as running]"]),
    ("all pumps off, pump 1 on", ["[no other pump was recorded as running]"]),
    ("all off, pump 1 on", ["[nothing else was recorded as running]"]),
  )
  desk.enter(["pump 1 on", line])
  expect notes_under(desk, line) == notes and section(desk, "Time running").size == 1
}

test "the note follows lines that are put before it" {
  var desk = Desk()
  desk.enter(["all off"])
  expect notes_under(desk, "all off") == ["[nothing was recorded as running]"]

  desk.enter(["@13:50 foam on", "@13:40 pump 1 on"])
  expect notes_under(desk, "all off") == ["[stopped pump 1, foam]"]
}

test "a doubtful all is flagged, and stops nothing and brings nobody back" {
  var desk = Desk()
  desk.enter(["Ames ashore", "pumps 1 and 2 on"])
  for line in [
    "all off?",
    "all off, I think",
    "all pumps off but pump 2",
    "all pump 2 off",
    "all hoses off",
    "need all pumps off",
    "all off the boat",
    "all pumps on",
    "All back",
    "Ames back, All back",
  ] {
    desk.enter([line])
    expect notes_under(desk, line) is [first, ..] and first.starts_with("[not tracked")
  }

  desk.enter(["# all off"])
  expect notes_under(desk, "# all off") == []
  expect desk.running() == ["pump 1", "pump 2"] and desk.away() == ["Ames"]
}

test "all covers equipment whose own name is plural, or singular where its kind's isn't" {
  var desk = Desk()
  desk.restart(Boat { equipment: ["pump", "bilge pumps", "lights", "search light", "skylight"] })
  desk.enter(["pump 1 on", "bilge pumps on", "lights on", "search light on", "skylight on"])
  desk.enter(["all pumps off", "all lights off"])
  expect notes_under(desk, "all pumps off") == ["[stopped pump 1, bilge pumps]"]
  expect notes_under(desk, "all lights off") == ["[stopped lights, search light]"]
  expect desk.running() == ["skylight"]
}

test "the day's title is repeated when the clocks change, and the minutes are the real ones" {
  var desk = Desk()
  new_york = zone.parse_posix("EST5EDT,M3.2.0,M11.1.0") else panic("not a zone")
  desk.app = App(copy desk.app.incident.value, new_york)
  desk.enter(["@2026-11-01 00:50 Ames ashore", "@2026-11-01 02:10 Ames back"])
  expect desk.report().contains("Sunday 1 November 2026 (EDT)\n00:50:00  Ames ashore\n")
  expect desk.report().contains("Sunday 1 November 2026 (EST)\n02:10:00  Ames back\n")
  expect section(desk, "Time away") == ["Ames  2026-11-01 00:50:00  to 02:10:00  140 min"]
}
