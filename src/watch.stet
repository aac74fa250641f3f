// Times the silence of everyone who is away.
import ./draft { Pending }
import ./effects { Subject }
import ./incident { Incident }
import ./log { Log }
import ./status { Contact, Spell, checks_in }

pub data Silence { spell: Spell, length: Duration, is_overdue: Bool }

// The times that the clock read while it was set one way, and how far it was behind steady time.
// With no `from`, it stands for all earlier times too.
data ClockRun { from: Moment?, until: Moment, lag: Duration }

// Silences are measured in steady time, which is what the clock would read if it had never been set
// back. The log's times won't do, since they stand still until such a clock catches up.
pub type Watch {
  earlier_runs: List<ClockRun> = [],
  run: ClockRun,
  // By a line's index, the steady time of its event. A line that isn't here goes by its own time.
  happened: Map<Size, Moment> = Map(),
  overdue: Set<Subject> = Set(),
}

// If the clock is behind the log's latest event, it's taken to have just been set back from there.
pub fn Watch.new(log: Log) -> Watch {
  Watch { run: ClockRun { from: none, until: log.stamp(Moment.epoch()), lag: 0s } }
}

// The overdue come first, by the longest silence, and then the others by the longest time away.
pub fn Watch.silences(self, incident: Incident, now: Moment) -> List<Silence> {
  // Everyone who is away is listed, and is overdue once the limit has passed since they were heard.
  spec limit = 1m * incident.boat.check_minutes
  claim every subject, spell in incident.status.open {
    subject.kind is :equipment or any silence in result {
      silence.spell == spell and (silence.is_overdue or now - spell.heard.at < limit)
    }
  }

  // Whatever else the log says, nobody has been away that long with no check-in and isn't overdue.
  claim every silence in result {
    silence.is_overdue
      or now - silence.spell.since < limit
      or any line, entry in incident.log.entries {
        checks_in(incident.log.entries, line, silence.spell.mention.subject)
          and now - entry.current().at < limit
      }
  }

  latest = incident.log.stamp(now)
  var silences = incident.status.open_spells(:person).map(spell => {
    length = max(latest - spell.heard.at, @steady(now) - @time_of(spell.heard))
    Silence { spell, length, is_overdue: incident.boat.is_overdue(length) }
  })

  silences.sort_by(silence => if silence.is_overdue { 0s - silence.length } else { 0s })
  silences
}

fn Watch.steady(self, now: Moment) -> Moment { max(now, @run.until) + @run.lag }

fn Watch.time_of(self, contact: Contact) -> Moment { @happened.get(contact.line) else contact.at }

// Returns whether anyone has become overdue since the last call.
pub fn Watch.update(edit self, incident: Incident, now: Moment) -> Bool {
  @read_clock(incident.log, now)
  overdue = @silences(incident, now)
    .filter(silence => silence.is_overdue)
    .map(silence => silence.spell.mention.subject)
  is_news = overdue.any(subject => not @overdue.has(subject))
  @overdue = Set.of(overdue)
  is_news
}

fn Watch.read_clock(edit self, log: Log, now: Moment) {
  if now < @run.until {
    @earlier_runs.push(@run)

    // A clock that's put right before the first line is the one that every line goes by.
    @run.from = if log.entries.is_empty() { none } else { some(now) }
    @run.lag += @run.until - now
  }

  @run.until = now
}

// Call this before the log is given a new line, or a correction, at that index.
pub fn Watch.note_line(edit self, log: Log, line: Size, pending: Pending, now: Moment) {
  @read_clock(log, now)
  standing = log.entries.get(line).map(entry => Contact { line, at: entry.current().at })
  @happened[line] = @steady_time_of(pending, standing, now)
}

// `standing` is the line that's being corrected, and is none for a new line.
fn Watch.steady_time_of(self, pending: Pending, standing: Contact?, now: Moment) -> Moment {
  first_key = @when_clock_read(pending.begun.clock, limit: @steady(now))
  match pending.stated {
    // A new line happened at its first key, and a rewording leaves a line where it was.
    :unstated => if standing is some(contact) { @time_of(contact) } else { first_key }

    // "@-5" is five real minutes before the first key, whatever the clock read then.
    :minutes_ago(at) => first_key - (pending.begun.stamp - at)

    // "@14:02" is a reading of the clock, which may have come twice. A new line takes the later
    // one. A line that's moved goes by the clock as it was set for that line.
    :clock_time(at) => {
      by_own_clock = standing.map(contact => @time_of(contact) + (at - contact.at))
      @when_clock_read(at, limit: by_own_clock else @steady(now))
    }
  }
}

// A clock that's set back reads some times twice. This gives the last such moment up to the limit,
// or else the first. A time that it was never seen to read goes by its present run.
fn Watch.when_clock_read(self, time: Moment, limit: Moment) -> Moment {
  moments = (@earlier_runs + [@run])
    .filter(run => (run.from else time) <= time <= run.until)
    .map(run => time + run.lag)
  moments.filter(moment => moment <= limit).max() else moments.min() else (time + @run.lag)
}
