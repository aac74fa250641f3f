import ./helpers { Desk, at, clear_line, escape, line_start, up }

// --- What a line will do

test "the preview says who checks in, and what to do about a check-in that's refused" {
  var desk = Desk.with_crew_out()
  (keys, expected) = each(
    ("Ames and Ruiz ok", "Ames, Ruiz checked in"),
    ("Ames back, Ruiz ok", "Ames back; Ruiz checked in"),
    ("Ruiz ok\r{up}\r{clear_line}Ames ok", "undoes Ruiz checked in; Ames checked in"),
    (
      "Ames ok, I think",
      "Put each check-in on a line of its own.\nno change; not tracked: \"Ames ok\"",
    ),
  )
  desk.press(keys)
  expect desk.preview() == expected
}

test "the preview says that PAR calls the roll, and that it has to stand alone" {
  var desk = Desk()
  (keys, expected) = each(
    ("@-2 par", "At 13:58:00: roll call"),
    ("PAR\r{up}\r{clear_line}", "Enter strikes this line out. That undoes roll call."),
    ("PAR.", "Put PAR on a line of its own.\nno change; not tracked: \"PAR\""),
  )
  desk.press(keys)
  expect desk.preview() == expected
}

test "the preview names what all would stop, at the line's own time" {
  var desk = Desk()
  desk.enter_at([("14:00", "pumps 1 and 2 on"), ("14:05", "foam on"), ("14:20", "Ames ashore")])
  (keys, expected) = each(
    ("All secured", "pump 1, pump 2, foam stopped"),
    ("@14:04 all off", "At 14:04:00: pump 1, pump 2 stopped"),
    ("pump 2 off, all pumps off", "pump 1, pump 2 stopped"),
    ("all off, foam on", "pump 1, pump 2 stopped; foam running"),
    ("all monitors off", "no change; no monitor was recorded as running"),
    ("Ames back, all monitors off", "Ames back; no monitor was recorded as running"),
    ("All back", `no change; not tracked: "All back"`),
    (
      "all off, I think",
      "Put each return or stop on a line of its own.\nno change; not tracked: \"all off\"",
    ),
  )
  desk.press(keys)
  expect desk.preview() == expected
}

test "the preview says that a return, a check-in or a stop will change nothing" {
  var desk = Desk()
  desk.enter(["Ames ashore", "pumps 1 and 2 on"])
  desk.now = at("14:10:00")
  (keys, expected) = each(
    ("Amse back", "no change; Amse wasn't recorded as away"),
    ("Everyone back", "no change; Everyone wasn't recorded as away"),
    ("Cho back", "no change; Cho wasn't recorded as away"),
    ("Cho ok", "no change; Cho wasn't recorded as away"),
    ("@13:55 Ames back", "At 13:55:00: no change; Ames wasn't recorded as away"),
    ("pumps off", "no change; pump wasn't recorded as running"),
    ("pump 3 off", "no change; pump 3 wasn't recorded as running"),
    ("Ames and Cho back", "Ames back; Cho wasn't recorded as away"),
    ("Cho back, Cho ashore, Cho ok", "Cho checked in; Cho away; Cho wasn't recorded as away"),
    ("Ames back\r{up}\r{clear_line}Ames returned", "Ames back"),
    ("Amse back\r{up}\r{clear_line}Ames back", "Ames back"),
    (
      "Ames back\r{up}\r{line_start}@13:55 ",
      "At 13:55:00: undoes Ames back; Ames wasn't recorded as away",
    ),
  )
  desk.press(keys)
  expect desk.preview() == expected
}

// --- What a correction will undo

test "striking out a return that changed nothing undoes nothing" {
  var desk = Desk()
  desk.enter(["Cho back"])
  desk.press("{up}\r{clear_line}")
  expect desk.preview() == "Enter strikes this line out."
}

const sample_lines: List<Text> = [
  "",
  "fire out",
  "Ames ashore",
  "Ames back",
  "Ames and Ruiz ashore",
  "Ruiz back, pump 1 on",
]

test "whoever a correction puts on a panel or takes off it is named in the preview" {
  var desk = Desk()
  desk.enter([each(sample_lines[1..]), each(sample_lines[1..])])
  desk.press("{up.repeat(each(1, 2))}\r{clear_line}{each(sample_lines)}")
  (shown, before) = (desk.preview(), copy desk.app.incident.status.open)
  desk.press("\r")
  after = desk.app.incident.status.open
  for subject, spell in before {
    expect after.has(subject) or shown.contains(spell.mention.name)
  }

  for subject, spell in after {
    expect before.has(subject) or shown.contains(spell.mention.name)
  }
}

// --- A later return that would cancel a departure

test "a correction is warned of the return that would cancel it, and not of its own old words" {
  var desk = Desk()
  desk.enter(["fire out", "Ames back"])
  desk.press("{up}\r{clear_line}@14:00 Ames ashore")
  expect not desk.preview().contains("is logged as")

  desk.press("{escape}{up}{up}\r{clear_line}@14:01 Ames ashore")
  expect desk.preview().contains("Ames is logged as back at 14:01:00")
}

test "a departure is warned of a later return just when that will cancel it" {
  var desk = Desk()
  for _ in 0..2 { desk.enter([each("fire out", "Ames back")]) }
  desk.press(each("", "{up}\r{clear_line}", "{up}{up}\r{clear_line}"))
  desk.press("@-{each(0..=3)} Ames ashore")
  is_warned = desk.preview().contains("Ames is logged as back")
  desk.press("\r")
  expect is_warned == desk.away().is_empty()
}

// --- The preview against what Enter then does

// Each says one thing, which the preview would call `done`.
table Word  | text: Str     | done: Str {
  leaves    | "Ames ashore" | "Ames away"
  returns   | "Ames back"   | "Ames back"
  checks_in | "Ames ok"     | "Ames checked in"
  slip      | "Amse back"   | "Amse back"
  starts    | "pump 1 on"   | "pump 1 running"
  stops     | "pump 1 off"  | "pump 1 stopped"
  stops_all | "all off"     | "pump 1 stopped"
}

type Few = Int where 0 <= it <= 3

data Step { word: Word, minutes_ago: Few, corrects: Few? }
type Steps = List<Step> where it.size <= 10

fn note_texts(incident: Incident, index: Size) -> List<Text> {
  captions.notes(incident, index, Zone.new_utc()).map(note => match note {
    :history(text) | :warning(text) => text
  })
}

test "the preview shows as done just what Enter then does, and otherwise has the line's note" (
  steps: Steps,
) {
  set_time_limit(120s)
  var desk = Desk()
  for step in steps {
    if step.corrects is some(rows_up) { desk.press("{up.repeat(rows_up + 1)}\r{clear_line}") }
    desk.press("@-{step.minutes_ago} {step.word.text}")
    index = desk.app.selected_row().map(row => desk.app.incident.order[row])
      else desk.app.incident.log.entries.size
    (shown, revision) = (desk.preview(), desk.app.incident.log.revision())
    desk.press("\r")
    if desk.app.incident.log.revision() == revision { continue }

    parts = shown.split_text(": ").list().flat_map(part => part.split_text("; ").list())
    idle = note_texts(desk.app.incident.value, index).filter(note => note.contains(" recorded as "))
    expect parts.has(step.word.done) == idle.is_empty()
    expect parts.filter(part => part.contains(" recorded as ")).map(part => "{part}") == idle
  }
}
