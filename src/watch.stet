// Times the silence of everyone who is away.
import ./effects { Subject }
import ./incident { Incident }
import ./status { Spell, checks_in }

pub data Silence { spell: Spell, length: Duration, is_overdue: Bool }

// The silences as they were when the clock was last read. Each runs on from there, or else setting
// the clock back an hour would keep everyone from being overdue for that long.
pub type Watch { clock: Moment = Moment.epoch(), earlier: Map<Subject, Silence> = Map() }

pub fn Watch.new() -> Watch { Watch {} }

// The overdue come first, by the longest silence, and then the others by the longest time away.
pub fn Watch.silences(self, incident: Incident, now: Moment) -> List<Silence> {
  // Everyone who is away is listed, and is overdue once the limit has passed since they were heard.
  spec limit = 1m * incident.boat.check_minutes
  claim every subject, spell in incident.status.open {
    subject.kind is :equipment or any silence in result {
      silence.spell == spell and (silence.is_overdue or now - spell.heard.at < limit)
    }
  }

  // Whatever else the log says, nobody has been away that long with no check-in and isn't overdue.
  claim every silence in result {
    silence.is_overdue
      or now - silence.spell.since < limit
      or any line, entry in incident.log.entries {
        checks_in(incident.log.entries, line, silence.spell.mention.subject)
          and now - entry.current().at < limit
      }
  }

  latest = incident.log.stamp(now)
  var silences = incident.status.open_spells(:person).map(spell => {
    length = max(latest - spell.heard.at, @carried_over(spell, now))
    Silence { spell, length, is_overdue: incident.boat.is_overdue(length) }
  })

  silences.sort_by(silence => if silence.is_overdue { 0s - silence.length } else { 0s })
  silences
}

fn Watch.carried_over(self, spell: Spell, now: Moment) -> Duration {
  silence = @earlier.get(spell.mention.subject) else return 0s
  if silence.spell.heard == spell.heard { silence.length + max(now - @clock, 0s) } else { 0s }
}

// Returns whether anyone has become overdue since the last call.
pub fn Watch.update(edit self, incident: Incident, now: Moment) -> Bool {
  silences = @silences(incident, now)
  is_news = silences.any(silence => silence.is_overdue and not @was_overdue(silence.spell))
  @earlier = Map.of(silences, silence => (silence.spell.mention.subject, silence))
  @clock = now
  is_news
}

fn Watch.was_overdue(self, spell: Spell) -> Bool {
  @earlier.get(spell.mention.subject) is some(silence) and silence.is_overdue
}
