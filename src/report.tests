import ./helpers { Desk, at, clear_line, close_key, up }

fn report_of(desk: Desk) -> Text { of(desk.app.incident.value, "barge", desk.app.local.value) }

test "a whole incident" {
  var desk = Desk()
  desk.enter([
    "Ames and Ruiz aboard barge",
    "pump 1 on",
    "@13:50 under way",
    "{up}\r{clear_line}@14:00:30 pump 2 on",
    "Ames back, Ruiz back soon",
    "pump 2 off",
  ])
  desk.press("{close_key}y")
  expect report_of(desk) == """
    FIREBOAT LOG: barge
    STILL AWAY: Ruiz aboard barge

    Thursday 7 January 2027 (UTC)
    13:50:00  under way
              [BACKDATED, written 14:02:00]
    14:00:00  Ames and Ruiz aboard barge
    14:00:30  pump 2 on
              [BACKDATED, written 14:01:00]
              [CORRECTED 14:03:00, was: 14:01:00 pump 1 on]
    14:04:00  Ames back, Ruiz back soon
              [not tracked: "Ruiz back soon"]
    14:05:00  pump 2 off

    Time away
    Ames  2027-01-07 14:00:00  to 14:04:00  4 min
    Ruiz  2027-01-07 14:00:00  still away

    Time running
    pump 2  2027-01-07 14:00:30  to 14:05:00  4 min

    Closed 2027-01-07 14:06:00, with a warning that these were away: Ruiz

    """
}

test "a line that's added on a later day is in its place, and says when it was written" {
  var desk = Desk()
  desk.enter(["Ames ashore"])
  desk.now += 24h
  desk.enter(["refueled", "@2027-01-07 14:30 Ames back"])
  expect report_of(desk).contains("""
    14:30:00  Ames back
              [BACKDATED, written 2027-01-08 14:02:00]

    Friday 8 January 2027 (UTC)
    14:01:00  refueled
    """)
  expect report_of(desk).contains("NOT CLOSED")
}

test "a clock that was set back is noted" {
  var desk = Desk()
  desk.enter(["one"])
  desk.now = at("13:00:00")
  desk.enter(["two"])
  expect report_of(desk)
    .contains("14:00:00  two\n{indent}[the clock had been set back, and read 13:00:00]")
}

test "a backdated line is marked even then" {
  var desk = Desk()
  desk.enter(["one"])
  desk.now = at("13:00:00")
  desk.enter(each(["@-5 two"], ["two", "{up}\r\x01@-5 "]))
  expect report_of(desk).contains("""
    13:55:00  two
              [BACKDATED, written 13:00:00]
              [the clock had been set back, and read 13:00:00]
    """)
}

test "every line is there once, by its time and then in the order typed" (minutes_ago: List<u8>) {
  set_time_limit(120s)
  var desk = Desk(), typed = List<(Moment, Text)>()
  for number, minutes in minutes_ago {
    typed.push((desk.now - 1m * (minutes % 8), "line {number}"))
    desk.enter(["@-{minutes % 8} line {number}"])
  }

  printed =
    report_of(desk).lines().filter(line => line.contains("  line ")).map(line => "{line[10..]}")
  expect printed == typed.sorted_by(line => line.0).map(line => line.1)
}
