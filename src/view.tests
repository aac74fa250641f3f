import ./helpers {
  Desk, at, backspace, clear_line, close_key, escape, line_start, other_enter, page_down, page_up,
  paste, redraw, up,
}

// Presses the keys through the view, and returns what it then draws.
fn send(edit session: ui.Session, edit desk: Desk, keys: Str) -> tui.Frame {
  session.send_keys(keys)
  session.render((edit provider) => with ui.View = edit provider {
    show(edit desk.app, desk.now, save: _ => {}, ring_bell: () => {})
  })
}

fn frame(take desk: Desk, size: (Int, Int) = (80, 24)) -> tui.Frame {
  var session = ui.Session.new(size)
  send(edit session, edit desk, "")
}

// The screen's text, with each run of spaces as one.
fn screen(desk: Desk) -> Text {
  frame(desk).text().lines().map(line => line.words().list().join(" ")).join("\n")
}

fn desk_with_guests(count: Size) -> Desk {
  var desk = Desk()
  names = List.filled_by(count, number => "Guest{number}x")
  desk.enter([paste("{names.join(" and ")} ashore")])
  desk
}

// --- The log

test "a backdated line is marked, and is shown in its place" {
  var desk = Desk()
  desk.enter(["alongside", "@13:50 under way"])
  rows = screen(desk)
    .lines()
    .map(line => line.split_text("│").list().get(1) else "")
    .map(row => "{row.trim()}")
  expect rows[2..5] == ["13:50:00 under way", "BACKDATED, written 14:01:00", "14:00:00 alongside"]
}

test "a return with no departure is pointed out" {
  var desk = Desk()
  desk.enter(["Cho back"])
  expect screen(desk).contains("Cho wasn't recorded as away")
}

test "a corrected line shows what it said, and when that was changed" {
  var desk = Desk()
  desk.enter(["pump 1 on", "{up}\r{clear_line}pump 2 on", "{up}\r{clear_line}"])
  expect screen(desk).contains(
    each(
      "14:00:00 (struck out)",
      "CORRECTED 14:01:00, was: pump 1 on",
      "CORRECTED 14:02:00, was: pump 2 on",
    )
  )
}

test "a long log shows its end" {
  var desk = Desk()
  for number in 1..=40 { desk.enter(["line {number}."]) }
  expect screen(desk).contains("line 40.") and not screen(desk).contains("line 1.")
}

test "the chosen line is scrolled into view, and the end comes back afterward" {
  var desk = Desk(), session = ui.Session.new((80, 24))
  for number in 1..=40 { desk.enter(["line {number}."]) }
  desk.now = at("15:00:00")
  for (keys, highlighted, shown) in [
    (up, "14:39:00 line 40.", "line 39."),
    (page_up.repeat(3), "14:09:00 line 10.", "line 11."),
    ("\r", "14:09:00 line 10.", "Correcting the line of 14:09:00"),
    (escape, "", "line 40."),
  ] {
    drawn = send(edit session, edit desk, keys)
    expect ui.highlighted_text(drawn).words().list().join(" ") == highlighted
    expect drawn.text().contains(shown)
  }
}

// --- The panels

test "the panels show who is away and what is running, with the minutes" {
  var desk = Desk()
  desk.enter(["Ames and Ruiz aboard barge", "pump 2 on", "Ruiz back"])
  desk.now = at("14:12:30")
  expect screen(desk).contains(
    each(
      "14:00:00 Ames and Ruiz aboard barge",
      "Away: 1",
      "│Ames aboard barge 12 min│",
      "Running: 1",
      "│pump 2 on 11 min│",
    )
  )
}

// The rows inside the Away panel, with each run of spaces as one.
fn away_panel(desk: Desk) -> List<Text> {
  lines = frame(desk).text().lines().map(line => line.replace("\u{a0}", " "))
  top = lines.find_where(line => line.contains("╭ Away: ")) else panic("there's no Away panel")
  count = lines[top + 1..].find_where(line => line.ends_with("╯")) else panic("it's cut off")
  lines[top + 1..][..count].map(line => {
    inside = line.trim_suffix("│").split_text("│").last() else panic("it has no border")
    inside.words().list().join(" ")
  })
}

test "the Away panel gives both times, and puts the overdue first" {
  var desk = Desk()
  desk.enter_at([("14:00", "Ames and Ruiz aboard barge"), ("14:12", "Ames ok")])
  desk.now = at("14:19:59")
  expect not screen(desk).contains("OVERDUE")

  desk.now = at("14:20:00")
  expect away_panel(desk) == [
    "Ruiz aboard barge 20 min",
    "OVERDUE, heard 20 min ago",
    "Ames aboard barge 20 min",
    "heard 8 min ago",
  ]
}

test "with more away, each has one row, and the longest silence comes first" {
  var desk = Desk()
  desk.enter_at([
    ("12:00", "Ames, Amato, Cho and De La Cruz ashore"),
    ("12:10", "Diaz, Lee and Ruiz ashore"),
    ("12:20", "Amato ok"),
    ("13:50", "Lee ok"),
    ("13:55", "Ames and Cho ok"),
  ])
  desk.now = at("14:00:00")
  expect screen(desk).contains("Away: 7 (away/silent)")
  expect away_panel(desk) == [
    "De La Cruz … OVERDUE 120m/120m",
    "Diaz ashore OVERDUE 110m/110m",
    "Ruiz ashore OVERDUE 110m/110m",
    "Amato ashore OVERDUE 120m/100m",
    "Ames ashore 120m/5m",
    "Cho ashore 120m/5m",
    "Lee ashore 110m/10m",
  ]
}

test "in a crowd, the overdue still come first, and nobody is left out" {
  var desk = desk_with_guests(20)
  desk.enter_at([("14:15", "Guest0x and Guest7x ok")])
  desk.now = at("14:21:00")
  (overdue, others) = away_panel(desk).join(" ").cut_text(" Others: ")
  expect overdue.starts_with("OVERDUE: Guest10x 21m,") and overdue.count("x 21m") == 18
  expect others == "Guest0x 21m/6m, Guest7x 21m/6m"
}

test "a crowd that doesn't fit a row each is still all shown" {
  var desk = Desk()
  names = List.filled_by(20, number => "Guest{number}")
  desk.enter(["{names.join(" and ")} ashore", "pump 1 on"])
  side = frame(desk)
    .text()
    .lines()
    .map(line => line.char_list().last_items(side_width).map(char => "{char}").join(""))
    .join("")
  for name in names { expect side.contains("{name}\u{a0}2m") }
  expect side.contains("pump\u{a0}1\u{a0}1m")
}

test "the panels widen for a crowd whose two times wouldn't fit otherwise" {
  var desk = desk_with_guests(30)
  names = List.filled_by(30, number => "Guest{number}x")
  desk.enter_at([("14:10", "{names[each(0, 1, 15)..].join(", ")} ok, pump 1 on")])
  desk.now = at("14:25:00")
  panel = away_panel(desk).join(" ")
  for name in names { expect panel.contains("{name} 25m") }
  expect screen(desk).contains("pump\u{a0}1\u{a0}15m")
}

test "a screen of any size can be drawn" (columns: u8, rows: u8) {
  var desk = Desk()
  desk.enter(["Ames aboard barge"])
  desk.press("pump")
  _ = frame(desk, (Int(columns), Int(rows)))
}

// --- The overdue bar and the roll call

fn bar(desk: Desk) -> Text { screen(desk).lines()[1] }

test "the bar names the overdue until they're heard from, whatever else is on the screen" {
  var desk = Desk()
  desk.enter_at([("14:00", "Ames and Ruiz aboard barge"), ("14:01", "Ames ok")])
  for number in 1..=30 { desk.enter(["line {number}"]) }
  desk.press(each("", "half a li", "{page_up}{page_up}", "{up}\r", close_key))
  expect bar(desk) == "2 OVERDUE: Ruiz, Ames"

  desk.enter(["{escape}Ruiz ok"])
  expect bar(desk) == "1 OVERDUE: Ames"

  desk.enter(["Ames ok"])
  expect not screen(desk).contains("OVERDUE") and desk.away() == ["Ames", "Ruiz"]
}

test "the bar has the number and the names that fit, even beside the longest warning" {
  var desk = desk_with_guests(90)
  desk.now = at("14:20:00")
  desk.press(each("", close_key))
  expect bar(desk) == "90 OVERDUE: Guest0x, Guest10x, Guest11x, Guest12x, Guest13x and 85 more"
  expect overdue_text(["Vandenberg-Smith"], 20) == " 1 OVERDUE"
}

test "the bar's coming doesn't push the chosen line or the latest one out of sight" {
  var desk = Desk(), session = ui.Session.new((80, 24))
  desk.enter(["Ames ashore"])
  for number in 1..=40 { desk.press("line {number}.\r") }
  (keys, shown) = each(("", "line 40."), (up, "line 40."), (page_up.repeat(3), "line 11."))
  _ = send(edit session, edit desk, "")
  expect send(edit session, edit desk, keys).text().contains(shown)

  desk.now = at("14:20:00")
  session.advance(1s)
  expect send(edit session, edit desk, "").text().contains(shown)
}

test "the screen shows a roll call until its last answer" {
  var desk = Desk.at_roll_call()
  expect bar(desk) == "ROLL CALL 14:10:00: 0 of 3 answered, waiting for Ames, Ruiz, Diaz"

  desk.enter_at([("14:11", "Cho ashore"), ("14:12", "Ames back, Ruiz ok")])
  expect bar(desk) == "ROLL CALL 14:10:00: 2 of 3 answered, waiting for Diaz"

  desk.enter_at([("14:13", "Diaz accounted for")])
  expect not screen(desk).contains("ROLL CALL")

  desk.enter_at([("14:15", "@14:05 Cho ashore")])
  expect bar(desk) == "ROLL CALL 14:10:00: 3 of 4 answered, waiting for Cho"
}

test "a crowd's roll call has every name, and leaves room for them on the Away panel" {
  var desk = desk_with_guests(20)
  desk.enter_at([("14:20", "PAR")])
  (top, panel) = (screen(desk).lines()[2..6].join(" "), away_panel(desk).join(" "))
  for number in 0..20 {
    expect top.contains("Guest{number}x") and panel.contains("Guest{number}x 20m")
  }
}

// --- The editor, and the preview under it

test "the editor shows a line's time, and what it will do" {
  var desk = Desk()
  desk.press("@-5 Ames ashore, pump 1 on, Ruiz too")
  desk.now += 2m
  expect screen(desk).contains("New line, begun 14:00:00")
  expect screen(desk).contains(`At 13:55:00: Ames away; pump 1 running; not tracked: "Ruiz too"`)
}

test "it shows an earlier time even if the clock has been set back" {
  var desk = Desk()
  desk.enter(["one"])
  desk.now = at("13:00:00")
  desk.press("@-5 two")
  expect screen(desk).contains("At 13:55:00: no change")
}

test "the names that Tab could complete are shown" {
  var desk = Desk()
  desk.press("am")
  expect screen(desk).contains("am Tab: Ames, Amato")
}

test "a misspelled name is pointed out before it's committed" {
  var desk = Desk()
  desk.press("Amse and ruiz ashore")
  expect screen(desk).contains("Amse, Ruiz away; Amse isn't on the crew list\n")
}

test "so is a backdated departure that a later return would cancel" {
  var desk = Desk()
  desk.now = at("14:02:30")
  desk.enter(["Ames back"])
  desk.press("@14:02 Ames aboard tug")
  expect screen(desk).contains("At 14:02:00: Ames away; Ames is logged as back at 14:02:30")
}

test "the screen says why Enter was refused, or that it would strike a line out" {
  var desk = Desk()
  desk.enter(["Ames ashore"])
  (keys, message) = each(
    ("@15:00 Ames back\r", "That's after you began typing."),
    ("{up}\r{clear_line}", "Enter strikes this line out."),
  )
  desk.press(keys)
  expect screen(desk).contains(message) and desk.away() == ["Ames"]
}

test "a correction that would take someone off the list says so" {
  var desk = Desk()
  desk.enter(["Ames ashore"])
  desk.press("{up}\r{backspace}")
  expect screen(desk).contains("undoes Ames away") and not screen(desk).contains("no change")
}

test "the screen has the note, and the preview says what a later change does to that stop" {
  var desk = Desk()
  desk.enter_at([("14:00", "pump 1 on"), ("14:05", "foam on"), ("14:30", "All secured")])
  expect screen(desk).contains(each("14:30:00 All secured", "stopped pump 1, foam", "Running: 0"))

  (keys, expected) = each(
    ("{up}\r{clear_line}", "Enter strikes this line out. That undoes pump 1, foam stopped."),
    ("{up}\r{clear_line}all pumps off", "undoes foam stopped; pump 1 stopped"),
    ("{up}\r{clear_line}pump 1 and foam off", "pump 1, foam stopped"),
    ("{up}\r{line_start}@14:02 ", "At 14:02:00: undoes foam stopped; pump 1 stopped"),
    ("{up}{up}\r{clear_line}all off", "At 14:05:00: undoes foam running; pump 1 stopped"),
    ("@14:10 monitor on", "At 14:10:00: monitor running; monitor is logged as stopped at 14:30:00"),
    ("@14:10 Ames ashore", "At 14:10:00: Ames away"),
  )
  desk.press(keys)
  expect desk.preview() == expected
}

test "a long line that's being typed doesn't push the panels off the screen" {
  var desk = Desk()
  desk.enter(["Ames ashore", "pump 1 on"])
  desk.press(paste("the pump is on the deck of the barge ".repeat(40)))
  expect screen(desk).contains(each("│Ames ashore 2 min│", "│pump 1 on 1 min│"))
}

test "whatever is being typed, the log and the panels keep half of the screen" {
  var desk = Desk()
  desk.enter(["Ames ashore"])
  piece = each("fire ", "Ames not back; ", "pump 1 on ", "Guest{"x".repeat(30)} ashore; ")
  desk.press("{each("", "{up}\r")}{paste(piece.repeat(each(1, 10, 100)))}")
  rows = screen(desk).lines()
  expect rows.find_where(row => row.contains("╭ New line") or row.contains("╭ Correcting"))
      is some(top)
    and top >= 12
}

// --- Flags, before Enter and after it

test "a return that's in doubt is flagged before Enter and after it" {
  var desk = Desk()
  desk.enter(["Ames ashore"])
  desk.press(each("Ames back, ETA 5", "Ames back, ETA 5\r"))
  expect screen(desk).contains(`not tracked: "Ames back"`) and screen(desk).contains("Away: 1")
}

const own_line = "on a line of its own"

test "a return or a stop in a line that says something else is flagged, with what to do" {
  var desk = Desk.with_crew_out()
  (line, refused) = each(
    ("Ames back, I hope", "Ames back"),
    ("Ames back, but not confirmed", "Ames back"),
    ("Ames back, correction Ruiz back", "Ames back"),
    ("fire out, Ames back, no injuries", "Ames back"),
    ("pump 2 off, fire out", "pump 2 off"),
  )
  desk.press(line)
  expect screen(desk).contains("not tracked: \"{refused}\"") and screen(desk).contains(own_line)

  desk.press("\r")
  expect screen(desk).contains("not tracked: \"{refused}\"")

  desk.press(close_key)
  expect screen(desk).contains("2 STILL AWAY: Ames (2 min), Ruiz (2 min)")
  expect screen(desk).contains("1 STILL RUNNING: pump 2")
}

test "returns, departures and stops can share a line, even if one closes what isn't open" {
  var desk = Desk.with_crew_out()
  desk.enter(["Ames back, Cho ashore, pump 2 off."])
  expect desk.away() == ["Ruiz", "Cho"] and screen(desk).contains("Running: 0")

  desk.enter(["Ames back, Ruiz back"])
  expect desk.away() == ["Cho"] and screen(desk).contains("Ames wasn't recorded as away")
  expect not screen(desk).contains("not tracked")
}

test "a departure still counts in a line whose return doesn't" {
  var desk = Desk()
  desk.enter(["Ames ashore", "Ames back, Cho ashore, heavy smoke"])
  expect desk.away() == ["Ames", "Cho"] and screen(desk).contains(`not tracked: "Ames back"`)

  desk.enter(["Ames back"])
  expect desk.away() == ["Cho"]
}

test "the preview asks for a line of its own just when that would help, however long it is" {
  var desk = Desk.with_crew_out()
  (keys, would_help) = each(
    ("Ames back, right?", true),
    ("{up}\r{clear_line}Ames back, I hope", true),
    (paste("{"Cho not back; ".repeat(40)}Ames back"), true),
    ("Ames back, pump 2 off", false),
    ("Ames back soon", false),
  )
  desk.press(keys)
  expect screen(desk).contains(own_line) == would_help
}

test "a word that may be someone who left is flagged before Enter and after it" {
  var desk = Desk()
  (line, flagged) = each(
    ("ames riuz ashore", "riuz"),
    ("Ames ashore with diaz", "diaz"),
    ("Diaz Ames ashore", "Diaz"),
    ("Ames and 2 medics ashore", "2 medics"),
  )
  for keys in [line, "\r"] {
    desk.press(keys)
    expect screen(desk).contains("not tracked: \"{flagged}\"")
  }

  expect desk.away() == ["Ames"]
}

test "a departure that has only names and a description isn't flagged" {
  var desk = Desk()
  desk.enter([each("Ames and Ruiz aboard barge port side", "Ames ashore with Ruiz")])
  expect desk.away() == ["Ames", "Ruiz"] and not screen(desk).contains("not tracked")
}

test "someone who isn't tracked is flagged in the preview, the log and the report" {
  var desk = Desk()
  desk.enter(["Ruiz ashore"])
  for keys in ["Ruiz back, Ames ashore Diaz overboard", "\r"] {
    desk.press(keys)
    expect screen(desk).contains(`not tracked: "Diaz"`)
    expect screen(desk).contains(`not tracked: "Ruiz back"`)
  }

  expect desk.away() == ["Ruiz", "Ames"]
  expect desk.report().contains(`[not tracked: "Diaz"]`)
}

// --- The closing warning

test "the warning names everyone who is away" {
  var desk = Desk()
  desk.enter(["Ames and Ruiz aboard barge", "Diaz ashore", "pump 2 on"])
  desk.press(close_key)
  expect screen(desk).contains("3 STILL AWAY: Ames (3 min), Ruiz (3 min), Diaz (2 min)")
  expect screen(desk).contains("1 STILL RUNNING: pump 2 (1 min)")
}

test "the warning marks who is overdue" {
  var desk = Desk()
  desk.enter_at([("14:00", "Ames and Ruiz ashore, pump 1 on"), ("14:11", "Ames ok")])
  desk.now = at("14:30:00")
  desk.press(close_key)
  expect screen(desk).contains("2 STILL AWAY: Ruiz (30 min, OVERDUE), Ames (30 min)")
  expect screen(desk).contains("1 STILL RUNNING: pump 1 (30 min)")
}

test "the warning has room for a crowd, and says that typing would be lost" {
  var desk = Desk()
  names = List.filled_by(40, number => "Guest{number}")
  desk.enter(["{names.join(" and ")} ashore"])
  desk.press("half a li{close_key}")
  shown = screen(desk)
  expect shown.contains("40 STILL AWAY") and shown.contains("isn't committed, and will be lost")
  for name in names {
    expect shown.contains("{name} (") or shown.contains("{name} │")
  }
}

test "a warning that's too long for the screen can be scrolled" {
  var desk = desk_with_guests(90), session = ui.Session.new((80, 24))
  _ = send(edit session, edit desk, "half a li{close_key}")
  shown = send(edit session, edit desk, page_down).text()
  expect desk.app.stage is :warning
  expect shown.contains("Guest9x (") and shown.contains("will be lost")
}

test "on any screen, paging through the warning shows every name and how to go on" {
  (count, size) = (each(1, 12, 150), each((80, 24), (60, 12), (40, 8)))
  var desk = desk_with_guests(count), session = ui.Session.new(size), seen = ""

  // With everyone overdue, it has more to say and fewer rows.
  (wait, pages) = each((0s, 40), (20m, 160))
  desk.now += wait
  for keys in [close_key] + List.filled(pages, page_down) {
    rows =
      send(edit session, edit desk, keys).text().lines().map(row => row.pad_end(size.0).char_list())
    expect desk.app.stage is :warning

    // The dialog leaves a tenth of the screen on each side.
    for row in rows {
      for char in row.first_items(size.0 * 9 / 10)[size.0 / 10..] { seen.push_char(char) }
    }
  }

  for number in 0..count { expect seen.contains("Guest{number}x") }
  expect seen.contains("Ctrl-X")
}

test "Ctrl-L leaves the warning up, and Ctrl-J commits the line that was being typed" {
  var desk = Desk(), session = ui.Session.new((80, 24))
  desk.enter(["Ames ashore"])
  for keys in ["Ruiz ash{close_key}", redraw] {
    expect send(edit session, edit desk, keys).text().contains("1 STILL AWAY: Ames")
  }

  for keys in [escape, "ore{other_enter}"] { _ = send(edit session, edit desk, keys) }
  expect desk.app.incident.log.entries[1].current().text == "Ruiz ashore"
  expect desk.away() == ["Ames", "Ruiz"]
}
