import ./boat { Boat }
import ./helpers { Desk, at, clear_line, up }

// Reads the clock, as the screen does, and returns who is overdue then.
fn overdue_at(edit desk: Desk, clock: Str) -> List<Text> {
  desk.now = at(clock)
  _ = desk.app.keep_watch(desk.now)
  desk.app.silences(desk.now)
    .filter(silence => silence.is_overdue)
    .map(silence => silence.spell.mention.name)
}

test "the boat's own limit and ok phrases say who is overdue, from that very second" {
  var desk = Desk()
  desk.restart(Boat { crew: ["Ames", "Ruiz"], check_minutes: 10, ok_phrases: ["all good"] })
  desk.enter_at([
    ("14:00", "Ames and Ruiz ashore, pump 1 on"),
    ("14:04", "Ames all good"),
    ("14:05", "Ruiz ok"),
  ])
  expect overdue_at(edit desk, "14:09:59") == []
  expect overdue_at(edit desk, "14:10:00") == ["Ruiz"]
  expect overdue_at(edit desk, "14:13:59") == ["Ruiz"]
  expect overdue_at(edit desk, "14:14:00") == ["Ruiz", "Ames"]
}

test "setting the clock back neither hides a silence nor holds one up" {
  var desk = Desk()
  desk.enter_at([("14:00", "Ames ashore"), ("14:10", "Ruiz and Cho ashore"), ("14:10", "Cho ok")])
  expect overdue_at(edit desk, "14:25:00") == ["Ames"]
  expect overdue_at(edit desk, "13:00:00") == ["Ames"]

  // This line is stamped 14:10, as Cho's last was.
  desk.press("Cho ok\r")
  expect overdue_at(edit desk, "13:00:00") == ["Ames"]
  expect overdue_at(edit desk, "13:04:59") == ["Ames"]
  expect overdue_at(edit desk, "13:05:00") == ["Ames", "Ruiz"]
  expect overdue_at(edit desk, "13:19:59") == ["Ames", "Ruiz"]
  expect overdue_at(edit desk, "13:20:00") == ["Ames", "Ruiz", "Cho"]
}

test "after a restart with the clock set back, a silence lasts at least until the latest line" {
  var desk = Desk()
  desk.enter_at([("14:00", "Ames ashore"), ("14:20", "Ruiz ashore")])
  desk.restart(Boat {})
  expect overdue_at(edit desk, "13:00:00") == ["Ames"]
}

test "it's news each time that someone becomes overdue, and only then" {
  var desk = Desk()
  desk.enter(["Ames and Ruiz ashore", "Cho ashore"])
  for (clock, keys, is_news) in [
    ("14:19:59", "", false),
    ("14:20:00", "", true),
    ("14:20:01", "", false),
    ("14:21:00", "", true),
    ("14:30:00", "Ames on pier 9\r", false),
    ("14:30:00", "@14:05 Ames ok\r", false),
    ("14:31:00", "Ruiz ok\r", false),
    ("14:32:00", "{up}\r{clear_line}Ames ok\r", true),
    ("14:33:00", "@14:00 Amato ashore\r", true),
    ("14:50:59", "", false),
    ("14:51:00", "", true),
  ] {
    desk.now = at(clock)
    desk.press(keys)
    expect desk.app.keep_watch(desk.now) == is_news
  }
}
