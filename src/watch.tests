import ./boat { Boat }
import ./helpers { Desk, TimedLine, at, clear_line, line_start, up }

// Reads the clock, as the screen does, and returns who is overdue then.
fn overdue_at(edit desk: Desk, clock: Str) -> List<Text> {
  desk.now = at(clock)
  _ = desk.app.keep_watch(desk.now)
  desk.app.silences(desk.now)
    .filter(silence => silence.is_overdue)
    .map(silence => silence.spell.mention.name)
}

test "the boat's own limit and ok phrases say who is overdue, from that very second" {
  var desk = Desk()
  desk.restart(Boat { crew: ["Ames", "Ruiz"], check_minutes: 10, ok_phrases: ["all good"] })
  desk.enter_at([
    ("14:00", "Ames and Ruiz ashore, pump 1 on"),
    ("14:04", "Ames all good"),
    ("14:05", "Ruiz ok"),
  ])
  expect overdue_at(edit desk, "14:09:59") == []
  expect overdue_at(edit desk, "14:10:00") == ["Ruiz"]
  expect overdue_at(edit desk, "14:13:59") == ["Ruiz"]
  expect overdue_at(edit desk, "14:14:00") == ["Ruiz", "Ames"]
}

test "setting the clock back neither hides a silence nor holds one up" {
  var desk = Desk()
  desk.enter_at([("14:00", "Ames ashore"), ("14:10", "Ruiz and Cho ashore"), ("14:10", "Cho ok")])
  expect overdue_at(edit desk, "14:25:00") == ["Ames"]
  expect overdue_at(edit desk, "13:00:00") == ["Ames"]

  // This line is stamped 14:10, as Cho's last was.
  desk.press("Cho ok\r")
  expect overdue_at(edit desk, "13:00:00") == ["Ames"]
  expect overdue_at(edit desk, "13:04:59") == ["Ames"]
  expect overdue_at(edit desk, "13:05:00") == ["Ames", "Ruiz"]
  expect overdue_at(edit desk, "13:19:59") == ["Ames", "Ruiz"]
  expect overdue_at(edit desk, "13:20:00") == ["Ames", "Ruiz", "Cho"]
}

test "after a restart with the clock set back, a silence lasts at least until the latest line" {
  var desk = Desk()
  desk.enter_at([("14:00", "Ames ashore"), ("14:20", "Ruiz ashore")])
  desk.restart(Boat {})
  expect overdue_at(edit desk, "13:00:00") == ["Ames"]
}

fn silence_lengths(desk: Desk) -> Map<Text, Duration> {
  Map.of(desk.app.silences(desk.now), silence => (silence.spell.mention.name, silence.length))
}

// Presses the keys, and reads the clock afterward as the screen does.
fn watch_keys(edit desk: Desk, keys: Str) {
  desk.press(keys)
  _ = desk.app.keep_watch(desk.now)
}

test "after the clock is set back, a correction leaves an overdue person overdue" {
  var desk = Desk()
  desk.enter(["Ames ashore"])
  expect overdue_at(edit desk, "14:25:00") == ["Ames"]
  expect overdue_at(edit desk, "13:25:00") == ["Ames"]

  (lines, length): (List<Text>, Duration) =
    each((["Ames ok", "{up}\r{clear_line}"], 25m), (["{up}\r{line_start}@13:58 "], 27m))
  for line in lines { watch_keys(edit desk, "{line}\r") }
  expect overdue_at(edit desk, "13:25:00") == ["Ames"] and silence_lengths(desk)["Ames"] == length
}

test "after the clock is set back, an @ gives the silence that it would have given before" {
  var desk = Desk()
  desk.enter_at([("14:00", "Ames ashore"), ("14:20", "pump 1 on")])
  for clock in ["14:25:00", "13:25:00"] { _ = overdue_at(edit desk, clock) }
  (time, length) = each(("@14:10", 15m), ("@13:20", 65m), ("@-2", 2m), ("@ -40", 40m))
  watch_keys(edit desk, each("{time} Cho ashore\r", "Cho ashore\r{up}\r{line_start}{time} \r"))
  expect silence_lengths(desk)["Cho"] == length
}

test "moving a departure to a time that the clock has read again doesn't shorten the silence" {
  var desk = Desk()
  desk.enter(["Ames ashore"])
  for clock in ["14:25:00", "13:25:00"] { _ = overdue_at(edit desk, clock) }
  watch_keys(edit desk, "{up}\r{line_start}@13:25 \r")
  expect silence_lengths(desk)["Ames"] == 60m
}

test "a time that the clock read twice goes by the clock as it was set for that line" {
  var desk = Desk()
  desk.enter(["Ames ashore"])
  for clock in ["14:25:00", "13:25:00", "14:05:00"] { _ = overdue_at(edit desk, clock) }
  watch_keys(
    edit desk,
    "{up}\r{line_start}@13:58 \rCho ashore\r{up}\r{line_start}@14:02 \r@14:01 Ruiz ashore\r",
  )
  expect silence_lengths(desk) == Map.of_pairs([("Ames", 67m), ("Cho", 3m), ("Ruiz", 4m)])
}

test "a clock that's set back before the first line adds nothing to a silence" {
  var desk = Desk()
  for clock in ["14:25:00", "13:25:00"] { _ = overdue_at(edit desk, clock) }
  watch_keys(edit desk, "@13:20 Cho ashore\r")
  expect silence_lengths(desk)["Cho"] == 5m
}

test "a line's silence runs from its first key, even if the clock is set back before Enter" {
  var desk = Desk()
  watch_keys(edit desk, "Ames ash")
  for clock in ["14:02:00", "13:00:00", "13:01:00"] { _ = overdue_at(edit desk, clock) }
  watch_keys(edit desk, "ore\r")
  expect silence_lengths(desk)["Ames"] == 3m
}

test "a strike brings a silence back after a restart with the clock behind, too" {
  var desk = Desk()
  desk.enter(["Ames ashore"])
  desk.restart(Boat {})
  for clock in ["13:00:00", "13:25:00"] { _ = overdue_at(edit desk, clock) }
  for keys in ["Ames ok\r", "{up}\r{clear_line}\r"] { watch_keys(edit desk, keys) }
  expect silence_lengths(desk)["Ames"] == 25m
}

table Call    | text: Str {
  ames_leaves | "Ames ashore"
  cho_leaves  | "Cho ashore"
  ames_back   | "Ames back"
  ames_ok     | "Ames ok"
  both_ok     | "Ames and Cho ok"
  struck      | ""
}

type Few = Int where 0 <= it <= 3

// A move puts the first line some minutes earlier.
type Doing = wait(Few) | set_back(Few) | add(Call) | reword(rows_up: Few, Call) | move_first(Few)
type Doings = List<Doing> where it.size <= 12

test "whatever is corrected, each silence is what it would be with the clock left alone" (
  doings: Doings,
) {
  set_time_limit(120s)
  var desks: List<Desk> = [Desk(), Desk()], first = at("14:00:00")
  for edit desk in desks { watch_keys(edit desk, "Ames ashore\r") }

  // Few drawn lists would have a silence and a change of the clock, or read a time twice.
  opening: List<Doing> =
    each([], [:wait(3), :set_back(each(1, 3))], [:wait(1), :set_back(2), :wait(1)])
  for doing in opening + doings {
    if doing is :move_first(steps) { first -= 1m + 6m * steps }
    for number, edit desk in desks {
      keys = match doing {
        :wait(steps) => {
          desk.now += 7m * steps
          ""
        }
        :set_back(steps) => {
          if number == 1 { desk.now -= 10m * steps }
          ""
        }
        :add(call) => "{call.text}\r"
        :reword(rows_up, call) => "{up.repeat(rows_up + 1)}\r{clear_line}{call.text}\r"
        :move_first(_) => "{up.repeat(20)}\r{clear_line}@{"{first}"[11..16]} Ames ashore\r"
      }

      watch_keys(edit desk, keys)
    }

    expect silence_lengths(desks[1]) == silence_lengths(desks[0])
  }
}

test "it's news each time that someone becomes overdue, and only then" {
  var desk = Desk()
  desk.enter(["Ames and Ruiz ashore", "Cho ashore"])
  for (clock, keys, is_news) in [
    ("14:19:59", "", false),
    ("14:20:00", "", true),
    ("14:20:01", "", false),
    ("14:21:00", "", true),
    ("14:30:00", "Ames on pier 9\r", false),
    ("14:30:00", "@14:05 Ames ok\r", false),
    ("14:31:00", "Ruiz ok\r", false),
    ("14:32:00", "{up}\r{clear_line}Ames ok\r", true),
    ("14:33:00", "@14:00 Amato ashore\r", true),
    ("14:50:59", "", false),
    ("14:51:00", "", true),
  ] {
    desk.now = at(clock)
    desk.press(keys)
    expect desk.app.keep_watch(desk.now) == is_news
  }
}

// The rest of this file compares the program with a slow model of check-ins and roll calls. Each of
// its answers searches the lines afresh, and nothing is replayed.
table Saying  | text: Str                | leaves: Str | returns: Str | checks_in: Str {
  ames_leaves | "Ames ashore"            | "Ames"      | ""           | ""
  both_leave  | "Ames and Ruiz on pier"  | "Ames Ruiz" | ""           | ""
  ames_back   | "Ames back"              | ""          | "Ames"       | ""
  ames_ok     | "Ames ok"                | ""          | ""           | "Ames"
  ruiz_ok     | "Ruiz okay"              | ""          | ""           | "Ruiz"
  back_and_ok | "Ruiz back, Ames ok"     | ""          | "Ruiz"       | "Ames"
  out_again   | "Ames back, Ames ashore" | "Ames"      | "Ames"       | ""
  doubted     | "Ames ok, Ruiz ashore?"  | "Ruiz"      | ""           | ""
  roll_call   | "PAR"                    | ""          | ""           | ""
  struck      | ""                       | ""          | ""           | ""
}

// Minutes after 14:00.
type Minute = Int where 0 <= it <= 6

data Line { saying: Saying, minute: Minute }
data Step { line: Line, corrects: Minute? }
type Steps = List<Step> where it.size <= 14

Line is TimedLine {
  fn text(self) -> Str { @saying.text }
  fn minutes_in(self) -> Int { @minute }
  fn struck_out(self) -> Line { Line { ..self, saying: :struck } }
}

const limit = 2

fn Line.vouches_for(self, name: Str) -> Bool {
  @saying.returns.contains(name) or @saying.checks_in.contains(name)
}

// None if they aren't away after these lines, which are in event order.
fn last_heard(lines: [Line], name: Str) -> Minute? {
  came_back = lines.find_last_where(line => line.saying.returns.contains(name)) else 0
  left = came_back + try lines[came_back..].find_where(line => line.saying.leaves.contains(name))
  lines[left..].last_where(line => line.saying.checks_in.contains(name))?.minute
    else lines[left].minute
}

const names: List<Text> = ["Ames", "Ruiz"]

fn time_of(minute: Int) -> Text { "14:0{minute}:00" }

fn roll_call_row(lines: [Line], at: Size) -> Text {
  rest = lines[at + 1..]
  later = rest[..rest.find_where(line => line.saying is :roll_call) else rest.size]
  called = names.filter(name => last_heard(lines[..at], name) is not none)
  answers = called.filter_map(name => later.first_where(line => line.vouches_for(name))?.minute)
  missing = called.filter(name => not later.any(line => line.vouches_for(name)))
  outcome = if missing.is_empty() {
    "complete at {time_of(answers.max() else lines[at].minute)}"
  } else {
    "unfinished, no answer from {missing.join(", ")}"
  }

  "2027-01-07 {time_of(lines[at].minute)} {answers.size} of {called.size} answered {outcome}"
}

fn overdue_rows(lines: [Line]) -> List<Text> {
  var rows = List<(Int, Text)>()
  for at, line in lines {
    for name in names.filter(name => line.vouches_for(name)) {
      start = last_heard(lines[..at], name) else continue
      length = line.minute - start
      row = "{name} 2027-01-07 {time_of(start)} to {time_of(line.minute)} {length} min"
      if length >= limit { rows.push((start, row)) }
    }
  }

  rows.sorted().map(row => row.1)
}

test "silences and roll calls agree with the model, whatever is backdated, corrected or struck" (
  steps: Steps,
) {
  set_time_limit(120s)
  var desk = Desk()
  desk.restart(Boat { crew: ["Ames", "Ruiz"], check_minutes: limit })
  desk.now = at("14:06:00")

  // Few drawn lists get as far as answering a roll call, so half begin with one.
  opening: List<Line> =
    each([], [Line { saying: :both_leave, minute: 0 }, Line { saying: :roll_call, minute: 1 }])
  var committed = List<Line>()
  for line in opening { desk.take_step(line, none, edit committed) }
  for step in steps { desk.take_step(step.line, step.corrects, edit committed) }

  lines = committed.sorted_by(line => line.minute)
  rows = desk.report()
    .lines()
    .map(row => row.words().list().join(" ").replace("Ruiz, Ames", "Ames, Ruiz"))
  var roll_calls = List<Text>()
  for at, line in lines {
    if line.saying is :roll_call { roll_calls.push(roll_call_row(lines, at)) }
  }

  expect rows.filter(row => row.contains(" answered ")) == roll_calls
  title = rows.find("Overdue (limit {limit} min)")
  expect (title.map(at => rows[at + 1..].map(row => row)) else []) == overdue_rows(lines)

  for name in names {
    heard = last_heard(lines, name)
    expect rows
        .first_where(row => row.starts_with("STILL AWAY: {name}"))
        .map(row => "{row.last_bytes(8)}")
      == heard.map(minute => time_of(minute))
    expect overdue_at(edit desk, "14:06:00").has(name)
      == (heard is some(minute) and 6 - minute >= limit)
  }

  unmatched =
    desk.app.incident.order.map(index => desk.app.incident.status.outcome(index).unmatched.size)
  for at, line in lines {
    expect unmatched[at]
      == names.count(name => line.vouches_for(name) and last_heard(lines[..at], name) is none)
  }
}
