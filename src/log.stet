// The record of one incident. It only ever grows: a line is changed by adding a correction to it.
import json { Json }
import ./effects { Effects }

// One version of a line. `at` is when the event happened, and `written` is what the clock read when
// this version was made. A line that was struck out has no text. The effects are those that were
// shown as it was typed, so a later change to the crew or the phrases doesn't rewrite the past.
pub data Wording {
  text: Text,
  at: Moment,
  written: Moment,
  effects: Effects = Effects {},
  // A new line's stamp, if that's later than `written` because the clock had been set back.
  late_stamp: Moment? = none,
}

// The time that a new line has unless it's backdated. An older log has no `late_stamp`, but `at`
// shows it if no time was given.
pub fn Wording.stamp(self) -> Moment { max(@written, max(@at, @late_stamp else @at)) }

pub data Entry { original: Wording, corrections: List<Wording> = [] }

// The wording that stands now.
pub fn Entry.current(self) -> read Wording {
  claim @corrections.is_empty() and result == @original or some(result) == @corrections.last()

  if @corrections.is_empty() { @original } else { @corrections[@corrections.size - 1] }
}

// Every wording that the line has had, from the first to the current one.
pub fn Entry.history(self) -> List<Wording> { [@original] + @corrections }

pub fn Entry.is_backdated(self) -> Bool {
  // A line can't be put before it was written, or moved earlier, without being marked.
  claim if @current().at < @original.written or @current().at < @original.at { result }

  // One that was given no earlier time isn't marked, however it has been reworded.
  claim if @current().at >= @original.at and @original.at == @original.stamp() { not result }

  @current().at < @original.stamp()
}

pub fn Entry.is_struck_out(self) -> Bool { @current().text.is_empty() }

// `wording_count` is how many wordings the log had then, which tells whether it has changed since.
pub data Closing { at: Moment, still_away: List<Text>, wording_count: Int }

// The entries are in the order that they were committed, so a line's index never changes.
pub type Log { pub readonly entries: List<Entry> = [], pub readonly closings: List<Closing> = [] }
  claim every method { keeps_every_wording(old @entries, @entries) }
  claim every method { @closings.first_items((old @closings).size) == old @closings }
  claim every method { is_same_or_newer(old self, self) }

pub Log is Json { is_saved = true }

pub spec fn keeps_every_wording(before: [Entry], after: [Entry]) -> Bool {
  before.size <= after.size and every i in 0..before.size {
    after[i].original == before[i].original
      and before[i].corrections.size <= after[i].corrections.size
      and after[i].corrections[..before[i].corrections.size] == before[i].corrections
  }
}

// That line has one more wording, and nothing else has changed.
pub spec fn adds_correction(before: [Entry], after: [Entry], index: Int, wording: Wording) -> Bool {
  0 <= index < before.size
    and after.size == before.size
    and after[index].original == before[index].original
    and after[index].corrections == before[index].corrections + [wording]
    and every i in 0..after.size { i == index or after[i] == before[i] }
}

pub fn Log.new() -> Log { Log {} }

pub fn Log.add(edit self, take wording: Wording) {
  claim @entries == old @entries + [Entry { original: wording }]

  @entries.push(Entry { original: wording })
}

pub fn Log.correct(edit self, index: Size, take wording: Wording) {
  require index < @entries.size

  claim adds_correction(old @entries, @entries, index, wording)

  @entries[index].corrections.push(wording)
}

fn Log.wording_count(self) -> Int { @entries.sum(entry => 1 + entry.corrections.size) }

pub spec fn change_count(log: Log) -> Int {
  log.entries.sum(entry => 1 + entry.corrections.size) + log.closings.size
}

pub spec fn is_same_or_newer(before: Log, after: Log) -> Bool {
  identical(after, before) or change_count(after) > change_count(before)
}

// Goes up with every change.
pub fn Log.revision(self) -> Int {
  claim result == change_count(self)

  @wording_count() + @closings.size
}

// A late line or correction opens the log again.
pub fn Log.is_closed(self) -> Bool { @closings.last()?.wording_count == some(@wording_count()) }

pub fn Log.close(edit self, now: Moment, take still_away: List<Text>) {
  claim @entries == old @entries
  claim @is_closed()
  claim (old self).is_closed()
    or @closings.last() is some(closing) and closing.still_away == still_away

  if @is_closed() { return }
  @closings.push(Closing { at: @stamp(now), still_away, wording_count: @wording_count() })
}

// The time for a line that's begun now. If the clock has been set back, that's the time of the
// latest event, or else "Ames aboard" could be put before an older "Ames back" and cancelled by it.
pub fn Log.stamp(self, now: Moment) -> Moment {
  claim result >= now and every entry in @entries { result >= entry.current().at }
  claim result == now or any entry in @entries { result == entry.current().at }

  var latest = now
  for entry in @entries { latest = max(latest, entry.current().at) }
  latest
}

// Of two lines with the same time, the one that was committed first happened first.
pub spec fn happened_before(entries: [Entry], first: Int, second: Int) -> Bool {
  0 <= first < entries.size
    and 0 <= second < entries.size
    and (entries[first].current().at < entries[second].current().at
      or entries[first].current().at == entries[second].current().at and first < second)
}

// `order` has the index of every entry, in the order that the events happened.
pub spec fn is_event_order(entries: [Entry], order: [Size]) -> Bool {
  order.size == entries.size
    and every index in order { index < entries.size }
    and every index in 0..entries.size { order.has(index) }
    and every i in 0..order.size {
      every j in i + 1..order.size { happened_before(entries, order[i], order[j]) }
    }
}

pub fn Log.event_order(self) -> List<Size> {
  claim is_event_order(@entries, result)

  var order: List<Size> = List.filled_by(@entries.size, index => index)
  order.sort_by(index => (@entries[index].current().at, index))
  order
}
