// The words that the screen and the report put around a line.
import zone { Zone }
import ./effects { Effects, Group, Mention }
import ./incident { Incident }
import ./log { Wording }
import ./outcome { Outcome }
import ./roll_call { RollCall }
import ./status { Spell }
import ./words

pub fn clock(moment: Moment, local: Zone) -> Text { local.format("%H:%M:%S", moment) }

// Gives the date too, if it isn't that of `nearby`.
pub fn clock_near(moment: Moment, nearby: Moment, local: Zone) -> Text {
  is_same_day = local.to_local(moment).date == local.to_local(nearby).date
  local.format(if is_same_day { "%H:%M:%S" } else { "%Y-%m-%d %H:%M:%S" }, moment)
}

// Counts whole minutes. The time is negative only if the clock has been set back.
pub fn minutes(elapsed: Duration, unit: Str = " min") -> Text {
  if elapsed < 0s { "?{unit}" } else { "{elapsed.seconds() / 60}{unit}" }
}

pub fn spell(open: Spell, now: Moment, is_overdue: Bool = false) -> Text {
  "{open.mention.name} ({minutes(now - open.since)}{if is_overdue { ", OVERDUE" } else { "" }})"
}

pub fn answers(roll: RollCall) -> Text { "{roll.answered()} of {roll.called} answered" }

pub fn unanswered(roll: RollCall) -> Text { roll.waiting.map(person => person.name).join(", ") }

// Says which of a line's groups had nothing to stop.
pub fn idle_groups(effects: Effects, outcome: Outcome) -> List<Text> {
  effects.stopped_groups
    .filter(group => not outcome.stopped_by_all.any(mention => group.has(mention.subject)))
    .map(group => idle_group(group, effects.opened.any(mention => group.has(mention.subject))))
}

// What the line starts may have been running already.
fn idle_group(group: Group, is_one_started: Bool) -> Text {
  what = if group.name is some(name) {
    if is_one_started { "no other {name}" } else { "no {name}" }
  } else {
    if is_one_started { "nothing else" } else { "nothing" }
  }

  "{what} was recorded as running"
}

pub fn unclear_clause(clause: Str) -> Text { "not tracked: \"{clause}\"" }

pub fn text_of(wording: Wording) -> Text {
  if wording.text.is_empty() { "(struck out)" } else { words.one_line(wording.text) }
}

// A warning says that a line may not have done what was meant.
pub type Note = history(Text) | warning(Text)

spec fn says(note: Note, start: Str) -> Bool { note is :history(text) and text.starts_with(start) }

pub fn notes(incident: Incident, index: Size, local: Zone) -> List<Note> {
  require index < incident.log.entries.size

  // A line has a note if it's backdated, and one for each correction.
  spec line = incident.log.entries[index]
  claim result.count(note => says(note, "BACKDATED")) == if line.is_backdated() { 1 } else { 0 }
  claim result.count(note => says(note, "CORRECTED")) == line.corrections.size

  entry = incident.log.entries[index]
  at = entry.current().at
  written = clock_near(entry.original.written, at, local)
  var notes = List<Note>()
  if entry.is_backdated() { notes.push(:history("BACKDATED, written {written}")) }
  if entry.original.stamp() > entry.original.written {
    notes.push(:warning("the clock had been set back, and read {written}"))
  }

  history = entry.history()
  for number, correction in entry.corrections {
    invariant notes.count(note => says(note, "BACKDATED"))
      == if line.is_backdated() { 1 } else { 0 }
    invariant notes.count(note => says(note, "CORRECTED")) == number

    before = history[number]
    time = if before.at == correction.at { "" } else { "{clock_near(before.at, at, local)} " }
    notes.push(
      :history(
        "CORRECTED {clock_near(correction.written, at, local)}, was: {time}{text_of(before)}"
      )
    )
  }

  outcome = incident.status.outcome(index)
  stopped = outcome.stopped_by_all.map(mention => mention.name)
  if not stopped.is_empty() { notes.push(:history("stopped {stopped.join(", ")}")) }

  for text in idle_groups(entry.current().effects, outcome) { notes.push(:warning(text)) }
  for clause in entry.current().effects.unclear { notes.push(:warning(unclear_clause(clause))) }
  for mention in outcome.unmatched { notes.push(:warning(unmatched(mention))) }

  notes
}

pub fn unmatched(mention: Mention) -> Text {
  "{mention.name} wasn't recorded as {mention.subject.kind.when_open}"
}

expect [minutes(59s), minutes(60s), minutes(3h), minutes(0s - 1s)]
  == ["0 min", "1 min", "180 min", "? min"]

expect clock_near(Moment.epoch(), Moment.epoch() + 24h, Zone.new_utc()) == "1970-01-01 00:00:00"
