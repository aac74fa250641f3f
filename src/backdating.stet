// Reads the time that may begin a line, as in "@14:02 Ames aboard barge".
import time
import unicode
import zone { LocalTime, Zone }

// A time with no date that's further back than this is likelier to be a slip for one that hasn't
// come yet, and taking it as yesterday's would put it before everything else in the log.
const max_age_without_date = 12h

pub table BadTime | message: Str {
  no_text         | "Now type what happened at that time."
  malformed       | "Write the time as @14:02, @1402, @14:02:30, @-5 or @2027-01-07 14:02."
  future          | "That's after you began typing. For over 12 hours ago, write @2027-01-07 14:02."
  no_such         | "There was no such time."
}

// How a line gives its time, as "@-5" and "@14:02" do, and the moment that this comes to. The two
// forms differ in more than spelling once the clock has been set back.
pub type StatedTime = unstated | minutes_ago(Moment) | clock_time(Moment)

pub fn StatedTime.moment(self) -> Moment? {
  match self {
    :unstated => none
    :minutes_ago(moment) | :clock_time(moment) => moment
  }
}

// Returns the time that the line states, and the rest of the line.
pub fn split_time(line: Str, now: Moment, local: Zone) -> (StatedTime, Text) {
  claim if succeeds and result.0 is :minutes_ago(stated) | :clock_time(stated) { stated <= now }
  claim if unicode.trim(line).starts_with("@") {
    if succeeds { result.0 is not :unstated and not result.1.is_empty() }
  } else {
    succeeds and result.0 is :unstated and result.1 == unicode.trim(line)
  }

  marked = unicode.trim(line).strip_prefix("@") else return (:unstated, unicode.trim(line))
  (stated, text) = read_time(marked, now, local)
  if text.is_empty() { fail BadTime.no_text }
  (stated, text)
}

fn read_time(marked: Str, now: Moment, local: Zone) -> (StatedTime, Text) {
  (first, rest) = first_word(marked)
  if time.Date.parse(first) is some(date) {
    (second, text) = first_word(rest)
    moments = moments_at(LocalTime { date, time: time_of_day(second) }, local)
    if moments.is_empty() { fail BadTime.no_such }
    return (:clock_time(latest_up_to(moments, now)), text)
  }

  if first.strip_prefix("-") is some(minutes) {
    return (:minutes_ago(minutes_before(minutes, now)), rest)
  }

  (:clock_time(most_recent(time_of_day(first), now, local)), rest)
}

fn first_word(text: Str) -> (Text, Text) {
  (word, rest) = unicode.trim(text).cut(' ')
  (word, unicode.trim(rest else ""))
}

fn time_of_day(word: Str) -> time.TimeOfDay {
  fields: List<Str> = if word.size == 4 and word.is_ascii() and not word.has(':') {
    [word[..2], word[2..]]
  } else {
    word.split(':').list()
  }

  if fields.size is not 2..=3 or fields[1..].any(field => field.size != 2) {
    fail BadTime.malformed
  }

  second = if fields.size == 3 { number(fields[2]) } else { 0 }
  time.TimeOfDay.of(number(fields[0]), number(fields[1]), second) else fail BadTime.no_such
}

fn number(digits: Str) -> Int {
  Int.of(digits.parse_digits(10) else fail BadTime.malformed) else fail BadTime.no_such
}

fn minutes_before(digits: Str, now: Moment) -> Moment {
  minutes = number(digits)
  if minutes > (now.ms() - time.min_millis) / 60_000 { fail BadTime.no_such }
  now - 1m * minutes
}

fn most_recent(clock: time.TimeOfDay, now: Moment, local: Zone) -> Moment {
  today = local.to_local(now).date
  var moments = moments_at(LocalTime { date: today, time: clock }, local)
  problem = if moments.is_empty() { BadTime.no_such } else { BadTime.future }
  if today.plus_days(-1) is some(date) {
    moments += moments_at(LocalTime { date, time: clock }, local)
  }

  moments.filter(moment => now - max_age_without_date <= moment <= now).max() else fail problem
}

// When the clocks change, a time of day may come twice or not at all.
fn moments_at(wall: LocalTime, local: Zone) -> List<Moment> {
  match local.to_moment(wall) {
    :unique(moment) => [moment]
    :ambiguous(first, second) => [first, second]
    :skipped(_, _) => []
  }
}

fn latest_up_to(moments: [Moment], now: Moment) -> Moment {
  moments.filter(moment => moment <= now).max() else fail BadTime.future
}
