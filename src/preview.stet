// What the row under the editor says that Enter would do.
import zone { Zone }
import ./app { App }
import ./captions
import ./effects { Effects, Kind }
import ./incident { Incident }
import ./log { Wording }
import ./reading

// The view gives each its style.
pub type Tone = refusal | hint | time | change | warning

pub data Part { tone: Tone, text: Text }

pub fn of(app: App, now: Moment) -> List<Part> {
  if not app.refusal.is_empty() { return [Part { tone: :refusal, text: app.refusal }] }

  local = app.local.value
  pending = match app.mode {
    :writing => app.draft.pending(app.incident.value, local)
    :choosing(_) => none
    :correcting(correction) => correction.pending(local, now)
  } catch problem {
    return [Part { tone: :hint, text: problem.message }]
  }

  wording = pending?.wording else return []
  replaced = if app.mode is :correcting(correction) { some(correction.index) } else { none }
  describe(wording, replaced, app.incident.value, local)
}

// `replaced` is the index of the line that's being corrected.
fn describe(wording: Wording, replaced: Size?, incident: Incident, local: Zone) -> List<Part> {
  outcome = incident.outcome_of(wording, replaced)
  done = outcome.done(wording.effects)
  undone = if replaced is some(index) {
    changes(done_by(incident, index).without(done))
  } else {
    []
  }

  if wording.text.is_empty() {
    loss = if undone.is_empty() { "" } else { " That undoes {undone.join("; ")}." }
    return [Part { tone: :warning, text: "Enter strikes this line out.{loss}" }]
  }

  // This comes first, since a long preview is cut off.
  var parts = List<Part>()
  alone = reading.effects_of_flagged(wording.effects, incident.vocabulary)
  if what_needs_own_line(alone) is some(what) {
    parts.push(Part { tone: :warning, text: "Put {what} on a line of its own.\n" })
  }

  if wording.at < wording.stamp() {
    time = captions.clock_near(wording.at, wording.written, local)
    parts.push(Part { tone: :time, text: "At {time}: " })
  }

  all_changes = undone.map(change => "undoes {change}") + changes(done)
  parts.push(
    if all_changes.is_empty() {
      Part { tone: :hint, text: "no change" }
    } else {
      Part { tone: :change, text: all_changes.join("; ") }
    }
  )

  idle = captions.idle_groups(wording.effects, outcome)
    + outcome.unmatched.map(mention => captions.unmatched(mention))
  for doubt in idle + doubts(wording, replaced, incident, local) {
    parts.push(Part { tone: :warning, text: "; {doubt}" })
  }

  parts
}

fn done_by(incident: Incident, index: Size) -> Effects {
  incident.status.outcome(index).done(incident.log.entries[index].current().effects)
}

// `alone` is what each flagged part would do on a line of its own.
fn what_needs_own_line(alone: [Effects]) -> Str? {
  if alone.any(effects => not effects.closed.is_empty() or not effects.stopped_groups.is_empty()) {
    return "each return or stop"
  }

  if alone.any(effects => not effects.checked_in.is_empty()) { return "each check-in" }
  if alone.any(effects => effects.calls_roll) { return "PAR" }
  none
}

// Describes what a line changes, as in "Ames, Ruiz away" and "pump 2 running".
fn changes(effects: Effects) -> List<Text> {
  var parts = List<Text>()
  if effects.calls_roll { parts.push("roll call") }
  for kind in Kind.all {
    for (mentions, state) in [
      (effects.closed[..], kind.when_closed),
      (effects.checked_in[..], "checked in"),
      (effects.opened[..], kind.when_open),
    ] {
      names = mentions.filter(mention => mention.subject.kind == kind).map(mention => mention.name)
      if not names.is_empty() { parts.push("{names.join(", ")} {state}") }
    }
  }

  parts
}

// The ways in which a line that's being typed may not do what's meant.
fn doubts(wording: Wording, replaced: Size?, incident: Incident, local: Zone) -> List<Text> {
  var doubts = wording.effects.unclear.map(clause => captions.unclear_clause(clause))
  for mention in wording.effects.opened {
    if incident.is_stranger(mention.subject) {
      doubts.push("{mention.name} isn't on the crew list")
    }

    if incident.closed_after(mention.subject, wording.at, replaced) is some(later) {
      state = mention.subject.kind.when_closed
      time = captions.clock_near(later, wording.at, local)
      doubts.push("{mention.name} is logged as {state} at {time}")
    }
  }

  doubts
}
