import ./boat { Boat }
import ./effects { Group, Mention }
import ./helpers { Desk, at, clear_line, line_start, up }

// --- A line that's moved after the settings have changed

test "moving a line after the settings have changed doesn't bring anyone back" {
  var desk = Desk()
  desk.enter(["Ames ashore"])
  desk.restart(Boat { crew: ["Ames"], away_phrases: ["gone"] })
  desk.press(each("{up}\r{line_start}@-5 \r", "{up}\r\r"))
  expect desk.away() == ["Ames"]
}

test "a check-in that's moved after the settings have changed is still a check-in" {
  var desk = Desk()
  desk.enter_at([("14:00", "Ames ashore"), ("14:10", "Ames okay")])
  desk.restart(each(Boat { ok_phrases: [] }, Boat { crew: ["Ames"], back_phrases: ["okay"] }))
  desk.press("{up}\r{line_start}@-5 \r")
  expect desk.last_heard() == ["Ames 14:05:00"]
}

test "an all that's moved after the settings have changed still stops its group" {
  var desk = Desk()
  desk.enter_at([("14:00", "pump 1 and foam on"), ("14:10", "all pumps off")])
  desk.restart(each(Boat { stop_phrases: ["killed"] }, Boat { equipment: ["pumps"] }))
  desk.press("{up}\r{line_start}@-5 \r")
  expect desk.running() == ["foam"]
  expect desk.app.incident.status.ended.map(ended => ended.until) == [at("14:05:00")]
}

// --- A line that's committed again once a name is known

test "a line that's committed again is read with the names that are known by then" {
  var desk = Desk()
  desk.enter(["Ames and Diaz back", "@13:50 Ames and Diaz ashore", "{up}\r"])
  expect desk.away().is_empty()
}

test "a check-in that was flagged counts if it's committed again once the name is known" {
  var desk = Desk()
  desk.enter(["Diaz ok", "@13:50 Diaz ashore", "{up}\r"])
  expect desk.last_heard() == ["Diaz 14:00:00"]
}

// --- A line that an older program saved

test "a line that was saved under older rules keeps its meaning, even if it's moved" {
  ames = Mention(:person, "Ames")
  (text, effects, away): (Text, Effects, List<Text>) = each(
    ("#Ames back", Effects {}, ["Ames"]),
    ("Ames back, I hope", Effects { closed: [ames] }, []),
  )
  var desk = Desk()
  desk.restart(Boat { crew: ["Ames"] })
  desk.enter(["@13:00 Ames ashore"])
  desk.restart_with_older_line(text, effects)
  desk.press(each("", "{up}\r\r", "{up}\r{line_start}@-5 \r"))
  expect desk.away() == away
}

test "a line from before there were check-ins becomes one, or a roll call, only if it's reworded" {
  (text, unclear): (Text, List<Text>) =
    each(("Ames ok", []), ("PAR", []), ("Ruiz back, Ames ok", ["Ruiz back"]))
  var desk = Desk()
  desk.enter(["@-30 Ames ashore"])
  desk.restart_with_older_line(text, Effects { unclear })
  desk.press(each("{up}\r\r", "{up}\r{line_start}@-5 \r"))
  expect desk.last_heard() == ["Ames 13:30:00"] and desk.app.incident.status.roll_calls.is_empty()

  desk.press("{up}\r{clear_line}{text.lower_ascii()}\r")
  expect desk.last_heard() != ["Ames 13:30:00"] or desk.app.incident.status.roll_calls.size == 1
}

test "an all that was saved as a flag stops something only if it's reworded" {
  var desk = Desk()
  desk.enter(["@-30 pump 1 on"])
  effects = Effects { unclear: ["all pumps off"] }
  desk.restart_with_older_line("all pumps off", effects)
  desk.press(each("{up}\r\r", "{up}\r{line_start}@-5 \r"))
  expect desk.running() == ["pump 1"]
  expect desk.app.incident.log.entries[1].current().effects == effects

  desk.press("{up}\r.\r")
  expect desk.running() == []
}

test "an all that was saved before plurals were one kind stops no more, unless it's reworded" {
  var desk = Desk()
  desk.restart(Boat { equipment: ["pump", "bilge pumps"] })
  desk.enter(["@-30 pump 1 and bilge pumps on"])
  effects = Effects { stopped_groups: [Group { name: "pump" }] }
  desk.restart_with_older_line("all pumps off", effects)
  desk.press(each("", "{up}\r\r", "{up}\r{line_start}@-5 \r"))
  expect desk.running() == ["bilge pumps"]

  desk.press("{up}\r.\r")
  expect desk.running() == []
}

test "a \"w/\" that was saved as a flag takes someone along only if it's reworded" {
  var desk = Desk()
  effects = Effects { opened: [Mention(:person, "Ames", "ashore w")], unclear: ["Ruiz"] }
  desk.restart_with_older_line("Ames ashore w/ Ruiz", effects)
  desk.press(each("", "{up}\r\r", "{up}\r{line_start}@-5 \r"))
  expect desk.away() == ["Ames"]

  desk.press("{up}\r.\r")
  expect desk.away() == ["Ames", "Ruiz"]
}
