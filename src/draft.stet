// The line that's being typed, and the time at which it was begun.
import unicode
import zone { Zone }
import extra/tui { Editor, Event }
import ./backdating { StatedTime }
import ./incident { Incident }
import ./log { Log, Wording }
import ./reading
import ./words

// The two differ only if the clock has been set back.
pub data Start { clock: Moment, stamp: Moment } where stamp >= clock

pub fn Start.new(log: Log, now: Moment) -> Start { Start { clock: now, stamp: log.stamp(now) } }

// What Enter would commit, with how its time was given and when its typing began.
pub data Pending { wording: Wording, stated: StatedTime, begun: Start }

// The editor can bring back words that it has lost, so their starts are kept in step with it.
pub type Draft {
  pub readonly editor: Editor,
  pub readonly start: Start? = none,
  // Of the lines that undo would bring back, and of those that redo would. The next is last.
  cleared: List<Start> = [],
  undone: List<Start> = [],
  // Of the line that the latest cut was taken from.
  cut: Start? = none,
}
  claim (@start is none) == is_blank(@editor)

pub fn Draft.new() -> Draft { Draft { editor: Editor([]) } }

pub spec fn Draft.remembers(self, start: Start) -> Bool {
  @cleared.has(start) or @undone.has(start) or @cut == some(start)
}

pub type Change = undo | redo | cut | put_back | other

// Apart from Ctrl-Z, these are the editor's own keys.
pub fn Change.of(event: Event) -> Change {
  match event {
    :key(:char('z' | '_' | '/' | '-'), :ctrl) => :undo
    :key(:char('?'), :ctrl) | :key(:char('_'), :ctrl_alt) => :redo
    :key(:char('u' | 'k' | 'w'), :ctrl) | :key(:char('d'), :alt) | :key(:backspace, :ctrl | :alt) =>
      :cut
    :key(:char('y'), :ctrl) => :put_back
    else => :other
  }
}

// Takes the editor as a key has left it. The first key that isn't blank starts the line, unless it
// brings back one that was cleared.
pub fn Draft.update(edit self, take editor: Editor, change: Change, log: Log, now: Moment) {
  claim identical(@editor, editor)
  claim if @start is some(start) {
    if old @start is some(earlier) {
      start == earlier
    } else {
      start.clock == now and start.stamp == log.stamp(now)
        or change is :undo | :redo | :put_back and (old self).remembers(start)
    }
  }

  // It remembers no time but one that a line has had.
  claim every start: Start {
    if @remembers(start) { (old self).remembers(start) or old @start == some(start) }
  }

  if change is :cut and editor.text() != @editor.text() { @cut = @start else @cut }

  @editor = editor
  if is_blank(@editor) {
    start = @start.take() else return
    if change is :undo { @undone.push(start) } else { @cleared.push(start) }
  } else if @start is none {
    first = match change {
      :undo => @cleared.pop()
      :redo => @undone.pop()
      :put_back => @cut
      :cut | :other => none
    }

    @start = first else Start(log, now)
  }
}

fn is_blank(editor: Editor) -> Bool {
  editor.before_cursor.is_blank() and editor.after_cursor.is_blank()
}

// It's none until something has been typed.
pub fn Draft.pending(self, incident: Incident, local: Zone) -> Pending? {
  claim if succeeds and result is some(Pending { wording, .. }) {
    @start is some(start)
      and wording.written == start.clock
      and wording.at <= start.stamp
      and wording.stamp() == start.stamp
  }

  claim if succeeds and result is some(Pending { wording, .. }) {
    wording.effects == reading.effects_of(wording.text, incident.vocabulary)
  }

  // A line with no @ is never refused, and has the words that were typed and its first key's stamp.
  spec typed = unicode.trim(words.one_line(@editor.text()))
  claim if @start is some(start) and not typed.is_empty() {
    if typed.starts_with("@") {
      if succeeds { result is not none }
    } else {
      succeeds
        and result is some(Pending { wording, .. })
        and wording.text == typed
        and wording.at == start.stamp
    }
  }

  start = try @start
  (stated, text) = backdating.split_time(words.one_line(@editor.text()), start.stamp, local)
  if text.is_empty() { return none }

  effects = reading.effects_of(text, incident.vocabulary)
  late_stamp = if start.stamp == start.clock { none } else { some(start.stamp) }
  at = stated.moment() else start.stamp
  wording = Wording { text, at, written: start.clock, effects, late_stamp }
  Pending { wording, stated, begun: start }
}
