fn minute(count: Int) -> Moment { Moment.epoch() + 1m * count }

fn wording(text: Str, at: Int, written: Int) -> Wording {
  Wording { text, at: minute(at), written: minute(written) }
}

test "a correction keeps each earlier wording and its time" {
  var log = Log.new()
  log.add(wording("pump 1 on", 5, 5))
  log.correct(0, wording("pump 2 on", 5, 8))
  log.correct(0, wording("", 5, 9))
  expect log.entries[0].history()
    == [wording("pump 1 on", 5, 5), wording("pump 2 on", 5, 8), wording("", 5, 9)]
  expect log.entries[0].is_struck_out()
}

test "a line is backdated if its event is earlier than the time it was first written" {
  var log = Log.new()
  log.add(wording("on time", 5, 5))
  log.add(wording("late", 2, 6))
  log.correct(0, wording("on time, reworded", 5, 7))
  expect log.entries.map(entry => entry.is_backdated()) == [false, true]

  log.correct(0, wording("moved earlier", 4, 8))
  expect log.entries[0].is_backdated()
}

test "a log that was saved before lines had a late stamp reads as it did" {
  saved = json.decode_saved<Log>(concat([
    `{"entries":[`,
    `{"original":{"text":"a","at":"1970-01-01T00:02:00Z","written":"1970-01-01T00:06:00Z"}},`,
    `{"original":{"text":"b","at":"1970-01-01T00:06:00Z","written":"1970-01-01T00:01:00Z"}}]}`,
  ]))
  expect saved.entries.map(entry => (entry.is_backdated(), entry.original.stamp()))
    == [(true, minute(6)), (false, minute(6))]
}

test "event order follows the corrected times, and a tie goes to the earlier line" {
  var log = Log.new()
  for at in [5, 9, 5, 1] { log.add(wording("line", at, 9)) }
  expect log.event_order() == [3, 0, 2, 1]

  log.correct(1, wording("line", 5, 10))
  expect log.event_order() == [3, 0, 1, 2]
}

test "a stamp doesn't go back with the clock" {
  var log = Log.new()
  expect log.stamp(minute(3)) == minute(3)

  log.add(wording("line", 10, 10))
  expect log.stamp(minute(3)) == minute(10) and log.stamp(minute(11)) == minute(11)
}

test "a log is closed once, until something is added" {
  var log = Log.new()
  log.add(wording("line", 1, 1))
  expect not log.is_closed()

  log.close(minute(2), ["Ames"])
  log.close(minute(3), ["Ames"])
  expect log.is_closed() and log.closings.size == 1

  log.correct(0, wording("reworded", 1, 4))
  expect not log.is_closed()

  log.close(minute(5), [])
  expect log.closings.map(closing => closing.at) == [minute(2), minute(5)]
}
