// The line that's being typed, and the time at which it was begun.
import unicode
import zone { Zone }
import extra/tui { Editor }
import ./backdating
import ./incident { Incident }
import ./log { Log, Wording }
import ./reading
import ./words

// The two differ only if the clock has been set back.
pub data Start { clock: Moment, stamp: Moment }

pub fn Start.new(log: Log, now: Moment) -> Start { Start { clock: now, stamp: log.stamp(now) } }

pub type Draft { pub readonly editor: Editor, pub readonly start: Start? = none }
  claim (@start is none) == is_blank(@editor)
  claim if @start is some(start) { start.stamp >= start.clock }

pub fn Draft.new() -> Draft { Draft { editor: Editor([]) } }

// Takes the editor as a key has left it. The first key that isn't blank starts the line.
pub fn Draft.update(edit self, take editor: Editor, log: Log, now: Moment) {
  claim identical(@editor, editor)
  claim if @start is some(start) {
    if old @start is some(earlier) {
      start == earlier
    } else {
      start.clock == now and start.stamp == log.stamp(now)
    }
  }

  @editor = editor
  @start = if is_blank(@editor) { none } else { @start else Start(log, now) }
}

fn is_blank(editor: Editor) -> Bool {
  editor.before_cursor.is_blank() and editor.after_cursor.is_blank()
}

// What Enter would commit. It's none until something has been typed.
pub fn Draft.wording(self, incident: Incident, local: Zone) -> Wording? {
  claim if succeeds and result is some(wording) {
    @start is some(start)
      and wording.written == start.clock
      and wording.at <= start.stamp
      and wording.stamp() == start.stamp
  }

  claim if succeeds and result is some(wording) {
    wording.effects == reading.effects_of(wording.text, incident.vocabulary)
  }

  // A line with no @ is never refused, and has the words that were typed and its first key's stamp.
  spec typed = unicode.trim(words.one_line(@editor.text()))
  claim if @start is some(start) and not typed.is_empty() {
    if typed.starts_with("@") {
      if succeeds { result is not none }
    } else {
      succeeds and result is some(wording) and wording.text == typed and wording.at == start.stamp
    }
  }

  start = try @start
  (stated, text) = backdating.split_time(words.one_line(@editor.text()), start.stamp, local)
  if text.is_empty() { return none }

  effects = reading.effects_of(text, incident.vocabulary)
  late_stamp = if start.stamp == start.clock { none } else { some(start.stamp) }
  Wording { text, at: stated else start.stamp, written: start.clock, effects, late_stamp }
}
