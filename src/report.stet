// The report: every line in event order, then its tables, and each closing.
import unicode
import zone { Zone }
import ./captions
import ./effects { Kind }
import ./incident { Incident }
import ./status { Spell }
import ./words

const indent = "          "

pub fn of(incident: Incident, name: Str, local: Zone) -> Text {
  sections = [
    heading(incident, name, local),
    chronology(incident, local),
    spell_table(incident, :person, local),
    spell_table(incident, :equipment, local),
    roll_call_table(incident, local),
    overdue_table(incident, local),
    closings(incident, local),
  ]

  // The log's file may have been edited, so nothing from it is trusted with the reader's terminal.
  sections
    .filter(lines => not lines.is_empty())
    .map(lines => lines.map(line => "{words.one_line(line).trim_end()}\n").join(""))
    .join("\n")
}

fn full_time(moment: Moment, local: Zone) -> Text { local.format("%Y-%m-%d %H:%M:%S", moment) }

fn heading(incident: Incident, name: Str, local: Zone) -> List<Text> {
  var lines: List<Text> = ["FIREBOAT LOG: {name}"]
  if not incident.log.is_closed() { lines.push("NOT CLOSED") }
  for kind in Kind.all {
    for spell in incident.status.open_spells(kind) {
      state = kind.when_open.upper_ascii()
      heard = if kind is :person { ", last heard {full_time(spell.heard.at, local)}" } else { "" }
      lines.push("STILL {state}: {spell.mention.name} {spell.mention.detail}{heard}")
    }
  }

  lines
}

// The day's title is repeated when the clocks change, since an hour may then come twice.
fn chronology(incident: Incident, local: Zone) -> List<Text> {
  var lines = List<Text>(), day = ""
  for index in incident.order {
    wording = incident.log.entries[index].current()
    title = local.format("%A %-d %B %Y (%Z)", wording.at)
    if title != day {
      if not lines.is_empty() { lines.push("") }
      lines.push(title)
      day = title
    }

    lines.push("{captions.clock(wording.at, local)}  {captions.text_of(wording)}")
    for note in captions.notes(incident, index, local) {
      match note {
        :history(text) | :warning(text) => lines.push("{indent}[{text}]")
      }
    }
  }

  lines
}

fn spell_table(incident: Incident, kind: Kind, local: Zone) -> List<Text> {
  var spells: List<(Spell, Moment?)> = incident.status.open_spells(kind).map(spell => (spell, none))
  for ended in incident.status.ended {
    if ended.spell.mention.subject.kind == kind { spells.push((ended.spell, ended.until)) }
  }

  spells.sort_by(((spell, _)) => (spell.since, spell.mention.subject.key[..]))
  rows = spells.map(((spell, until)) => spell_row(spell, until, local))
  titled_table("Time {kind.when_open}", rows)
}

// A fourth column has minutes. A table with no rows is left out.
fn titled_table(title: Str, rows: [List<Text>]) -> List<Text> {
  if rows.is_empty() { return [] }

  aligned = unicode.format_table(rows, [:left, :left, :left, :right])
  ["{title}"] + aligned.lines().map(line => "{line}")
}

fn spell_row(spell: Spell, until: Moment?, local: Zone) -> List<Text> {
  if until is some(end) {
    return period_row(spell.mention.name, spell.since, end, local)
  }

  state = spell.mention.subject.kind.when_open
  [spell.mention.name, full_time(spell.since, local), "still {state}", ""]
}

fn period_row(name: Str, start: Moment, end: Moment, local: Zone) -> List<Text> {
  [
    name,
    full_time(start, local),
    "to {captions.clock_near(end, start, local)}",
    captions.minutes(end - start),
  ]
}

fn roll_call_table(incident: Incident, local: Zone) -> List<Text> {
  rows = incident.status.roll_calls.map(roll => {
    outcome = if roll.completed is some(end) {
      "complete at {captions.clock_near(end, roll.at, local)}"
    } else {
      "unfinished, no answer from {captions.unanswered(roll)}"
    }

    row: List<Text> = [full_time(roll.at, local), captions.answers(roll), outcome]
    row
  })

  titled_table("Roll calls", rows)
}

// A silence that hasn't ended is left out, so that the report is the same whenever it's printed.
fn overdue_table(incident: Incident, local: Zone) -> List<Text> {
  rows = incident.status.ended_silences()
    .filter(silence => incident.boat.is_overdue(silence.until - silence.since))
    .map(silence => period_row(silence.mention.name, silence.since, silence.until, local))
  titled_table("Overdue (limit {incident.boat.check_minutes} min)", rows)
}

fn closings(incident: Incident, local: Zone) -> List<Text> {
  var lines = List<Text>()
  for closing in incident.log.closings {
    again = if lines.is_empty() { "" } else { " again" }
    away = if closing.still_away.is_empty() {
      "nobody recorded as away"
    } else {
      "a warning that these were away: {closing.still_away.join(", ")}"
    }

    lines.push("Closed{again} {full_time(closing.at, local)}, with {away}")
  }

  lines
}
