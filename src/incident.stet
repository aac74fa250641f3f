// A log, together with all that's worked out from it, so that drawing the screen doesn't replay it.
import ./boat { Boat }
import ./effects { Mention, Subject }
import ./log { Entry, Log, Wording, adds_correction, is_event_order, is_same_or_newer }
import ./outcome { Outcome }
import ./status { Status, is_open }
import ./tokens { Vocabulary }

pub type Incident {
  pub readonly boat: Boat,
  pub readonly log: Log,
  pub readonly order: List<Size>,
  pub readonly status: Status,
  // People who aren't on the crew list, but whom a line has sent away.
  pub readonly visitors: List<Text>,
  // Equipment that any wording has started. It stays known, whatever the settings have now.
  started: List<Text>,
  pub readonly vocabulary: Vocabulary,
}
  claim identical(@vocabulary, Vocabulary(@boat, @visitors, @started))
  claim is_event_order(@log.entries, @order)
  claim every subject: Subject { @status.open.has(subject) == is_open(@log.entries, subject) }
  claim @status.is_timed_right(@log.entries)
  claim @status.has_heard_right(@log.entries)
  claim every method { is_same_or_newer(old @log, @log) }

pub fn Incident.new(take boat: Boat, take log: Log) -> Incident {
  claim identical(result.log, log)

  visitors = visitors_in(log, boat, ignored_line: none)
  started = started_in(log)
  Incident {
    order: log.event_order(),
    status: Status.of(log),
    vocabulary: Vocabulary(boat, visitors, started),
    visitors,
    started,
    boat,
    log,
  }
}

pub fn Incident.people(self) -> List<Text> { @boat.crew + @visitors }

// With no crew list, nobody is singled out.
pub fn Incident.is_stranger(self, subject: Subject) -> Bool {
  subject.kind is :person and not @boat.crew.is_empty() and not crew_of(@boat).has(subject)
}

// The time of the first line that would bring someone back, or stop something, after a line at that
// time. That's a new line, unless it replaces the one at an index.
pub fn Incident.closed_after(self, subject: Subject, at: Moment, replaced: Size?) -> Moment? {
  place = (at, replaced else @log.entries.size)
  for index in @order {
    wording = @log.entries[index].current()
    if some(index) == replaced or (wording.at, index) < place { continue }
    if wording.effects.closed.any(mention => mention.subject == subject)
        or wording.effects.groups_cover(subject) {
      return wording.at
    }
  }

  none
}

// What a wording would do, as a new line or in place of the one at an index. The log is replayed as
// Enter would replay it, so that the two can't disagree.
pub fn Incident.outcome_of(self, wording: Wording, replaced: Size?) -> Outcome {
  if not wording.effects.reassures() { return Outcome {} }

  var log = copy @log
  if replaced is some(index) { log.correct(index, wording) } else { log.add(wording) }
  Status.of(log).outcome(replaced else @log.entries.size)
}

fn crew_of(boat: Boat) -> Set<Subject> {
  Set.of(boat.crew.map(name => Mention(:person, name).subject))
}

// For rewording a line. A word that only that line took for a name shouldn't have to stay one.
pub fn Incident.vocabulary_without(self, index: Size) -> Vocabulary {
  Vocabulary(@boat, visitors_in(@log, @boat, ignored_line: index), @started)
}

fn visitors_in(log: Log, boat: Boat, ignored_line: Size?) -> List<Text> {
  var known = crew_of(boat), visitors = List<Text>()
  for index, entry in log.entries {
    if ignored_line == some(index) { continue }
    for mention in entry.current().effects.opened {
      if mention.subject.kind is :person and known.add(mention.subject) {
        visitors.push(mention.name)
      }
    }
  }

  visitors
}

fn started_in(log: Log) -> List<Text> {
  var names = Set<Text>()
  for entry in log.entries {
    add_started(edit names, entry.original)
    for correction in entry.corrections { add_started(edit names, correction) }
  }

  names.keys()
}

fn add_started(edit names: Set<Text>, wording: Wording) {
  for mention in wording.effects.opened {
    if mention.subject.kind is :equipment { names.add(mention.name) }
  }
}

pub fn Incident.add(edit self, take wording: Wording) {
  claim @log.entries == old @log.entries + [Entry { original: wording }]

  var log = replace(edit @log, Log())
  log.add(wording)
  self = Incident(copy @boat, log)
}

pub fn Incident.correct(edit self, index: Size, take wording: Wording) {
  claim adds_correction(old @log.entries, @log.entries, index, wording)

  var log = replace(edit @log, Log())
  log.correct(index, wording)
  self = Incident(copy @boat, log)
}

pub fn Incident.close(edit self, now: Moment) {
  claim @log.entries == old @log.entries and @log.is_closed()

  // The closing has the name of everyone who is away.
  claim (old @log).is_closed()
    or @log.closings.last() is some(closing) and every subject, spell in old @status.open {
      subject.kind is :equipment or closing.still_away.has(spell.mention.name)
    }

  var log = replace(edit @log, Log())
  log.close(now, @status.open_spells(:person).map(spell => spell.mention.name))
  self = Incident(copy @boat, log)
}
