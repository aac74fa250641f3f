fn moment(text: Str) -> Moment { time.parse(text) else panic("not a time") }

fn new_york() -> Zone {
  zone.parse_posix("EST5EDT,M3.2.0,M11.1.0") else panic("not a zone")
}

fn stated(line: Str, now: Str = "2027-01-07T14:32:10-05:00") -> Moment? {
  split_time(line, moment(now), new_york()).0.moment()
}

test "a line with no @ states no time" {
  expect split_time(" 1402 at pier ", Moment.epoch(), new_york()) == (:unstated, "1402 at pier")
}

test "each way to write a time" {
  line = each("@14:02 a b", "@1402  a b", " @ 14:02:00 a b", "@2027-01-07 14:02 a b", "@-30 a b")
  then = moment("2027-01-07T14:02:00-05:00")
  form: StatedTime = if line == "@-30 a b" { :minutes_ago(then) } else { :clock_time(then) }
  expect split_time(line, moment("2027-01-07T14:32:00-05:00"), new_york()) == (form, "a b")
}

test "just after midnight, a late time is yesterday's" {
  expect stated("@23:58 a", "2027-01-08T00:03:00-05:00") == moment("2027-01-07T23:58:00-05:00")
}

test "a time that hasn't come yet is refused, and isn't taken as yesterday's" {
  expect stated(each("@14:33 a", "@14:32:11 a", "@2:32:09 a", "@2027-01-08 01:00 a")) fails :future
  expect stated("@2:32:10 a") == moment("2027-01-07T02:32:10-05:00")
  expect stated("@14:32:10 a") == moment("2027-01-07T14:32:10-05:00")
}

test "a time that can't be read is refused" {
  expect stated(
    each("@", "@pier", "@14:2", "@14", "@-", "@-5m", "@+5", "@2027-01-07 a", "@éé")
  ) fails :malformed
  expect stated(each("@25:00", "@1260", "@-99999999999999")) fails :no_such
  expect stated("@-9999999999999999999 a") fails :malformed
}

test "when the clocks change, a repeated time is the latest that has passed" {
  expect stated("@01:30 a", "2027-11-07T01:10:00-05:00") == moment("2027-11-07T01:30:00-04:00")
  expect stated("@01:05 a", "2027-11-07T01:10:00-05:00") == moment("2027-11-07T01:05:00-05:00")
  expect stated("@02:30 a", "2027-03-14T03:10:00-04:00") fails :no_such
  expect stated("@2026-03-08 02:30 a") fails :no_such
}

test "any text after an @ is read or refused" (text: Text) {
  _ = stated("@{text}") catch _ { none }
}

expect stated("@14:02 ") fails :no_text

// Its clocks go from 23:00 on a Saturday to midnight.
fn nuuk() -> Zone {
  zone.parse_posix("<-02>2<-01>,M3.5.0/-1,M10.5.0/0") else panic("not a zone")
}

test "last night's time is taken even if tonight won't have it" {
  expect split_time("@23:30 a", moment("2027-03-27T00:10:00-02:00"), nuuk()).0.moment()
    == moment("2027-03-26T23:30:00-02:00")
}

test "around a change of the clocks, each time in the last 12 hours can be stated" {
  (local, day) = each(
    (new_york(), "2027-03-13"),
    (new_york(), "2027-11-06"),
    (nuuk(), "2027-03-26"),
    (nuuk(), "2027-10-29"),
  )
  for hours in 0..72 {
    now = moment("{day}T00:10:00Z") + 1h * hours
    for half_hours in 0..=24 {
      then = now - 30m * half_hours
      clock = local.format("%H:%M", then)
      expect split_time("@{clock} a", now, local).0 is :clock_time(found)
        and then <= found <= now
        and local.format("%H:%M", found) == clock
    }
  }
}
