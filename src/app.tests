import ./helpers { Desk, at }

fn lines(desk: Desk) -> List<(Moment, Text)> {
  desk.app.incident.log.entries.map(entry => (entry.current().at, entry.current().text))
}

test "a line has the time of its first key" {
  var desk = Desk()
  desk.press(" ")
  desk.now = at("14:01:00")
  desk.press("pump")
  desk.now = at("14:04:00")
  desk.press(" 2 on\r")
  expect lines(desk) == [(at("14:01:00"), "pump 2 on")]
}

test "a line that's cleared gives up its time" {
  var desk = Desk()
  desk.press(each("ab\x1b", "ab\x7f\x7f", "ab\x15"))
  desk.now = at("14:05:00")
  desk.press("c\r")
  expect lines(desk) == [(at("14:05:00"), "c")]
}

test "a backdated line takes effect in event order" {
  var desk = Desk()
  desk.enter(["Ames back", "@13:50 Ames and Ruiz aboard barge"])
  expect desk.away() == ["Ruiz"]
  expect desk.app.incident.order == [1, 0] and desk.app.incident.log.entries[1].is_backdated()
}

test "a line with a bad time stays in the editor, and one with no text isn't committed" {
  var desk = Desk()
  desk.press("\r@14:30 Ames back\r")
  expect desk.app.refusal.contains("after you began")
  expect desk.app.draft.editor.text() == "@14:30 Ames back"

  desk.press("\x15@13:00\r")
  expect lines(desk).is_empty() and desk.app.refusal.is_empty()
}

test "setting the clock back doesn't let an old return cancel a new departure" {
  var desk = Desk()
  desk.enter(["Ames aboard barge", "Ames back"])
  desk.now = at("13:00:00")
  desk.enter(["Ames ashore"])
  expect desk.away() == ["Ames"]
}

test "a visitor is a known name from then on" {
  var desk = Desk()
  desk.enter(["Ames and Diaz aboard barge", "diaz and ames back"])
  expect desk.away().is_empty() and desk.app.incident.visitors == ["Diaz"]
}

test "a paste stays on one line, and Ctrl-Z brings back a cleared line" {
  var desk = Desk()
  desk.press("\x1b[200~one\ntwo\x1b[201~\x1b")
  desk.press("\x1a\r")
  expect lines(desk) == [(at("14:00:00"), "one two")]
}
