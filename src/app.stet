// The state of the interface, and what each key does to it. There are no ports here, so the caller
// says what time it is.
import zone { Zone }
import extra/tui { Editor, Event }
import ./completion
import ./correction { Correction }
import ./draft { Change, Draft, Pending }
import ./effects { Subject }
import ./incident { Incident }
import ./log { Entry, Log, adds_correction, change_count, is_same_or_newer, keeps_every_wording }
import ./status { is_open }
import ./watch { Silence, Watch }
import ./words

const lines_per_page = 10

// The draft is kept, with its time, while an older line is chosen or corrected.
pub type Mode = writing | choosing(row: Size) | correcting(Correction)

pub type Stage = open | warning | closed

pub type App {
  // These two are frozen because the whole App is copied for each key.
  pub readonly incident: Frozen<Incident>,
  pub readonly local: Frozen<Zone>,
  pub readonly draft: Draft,
  pub readonly mode: Mode = :writing,
  pub readonly stage: Stage = :open,
  // Why the last key was refused.
  pub readonly refusal: Text = "",
  pub readonly save_failure: Text? = none,
  watch: Watch,
  saved_revision: Int,
  // The log as it was at the latest `note_saved`.
  pub readonly saved_log: ProofOnly<Log>,
}
  claim @saved_revision == change_count(@saved_log) and is_same_or_newer(@saved_log, @incident.log)
  // What's chosen is a line of the log, and a correction is to that line as it stands.
  claim match @mode {
    :writing => true
    :choosing(row) => row < @incident.order.size
    :correcting(correction) => correction.index < @incident.log.entries.size
      and correction.standing == @incident.log.entries[correction.index].current()
  }
  // No key removes or rewrites anything that has been committed.
  claim every method {
    keeps_every_wording(old @incident.log.entries, @incident.log.entries)
  }
  // While anyone is away or anything is running, the only way to close is through the warning.
  claim every method {
    @stage is :closed or @incident.log.closings == old @incident.log.closings
  }
  claim every method {
    if @stage is :closed and old @stage is :open {
      every subject: Subject { not is_open(@incident.log.entries, subject) }
    }
  }

// The incident has to be as it was last saved.
pub fn App.new(take incident: Incident, take local: Zone) -> App {
  App {
    saved_revision: incident.log.revision(),
    saved_log: proof_only(incident.log),
    watch: Watch(incident.log),
    incident: Frozen.of(incident),
    local: Frozen.of(local),
    draft: Draft(),
  }
}

pub fn App.is_saved(self) -> Bool {
  claim result == identical(@saved_log, @incident.log)

  @saved_revision == @incident.log.revision()
}

pub fn App.note_saved(edit self) {
  (@saved_revision, @save_failure) = (@incident.log.revision(), none)
  @saved_log = proof_only(@incident.log)
}

pub fn App.note_save_failure(edit self, reason: Str) { @save_failure = reason }

pub fn App.silences(self, now: Moment) -> List<Silence> { @watch.silences(@incident.value, now) }

// Call this after each key, and as time passes. Returns whether anyone has become overdue.
pub fn App.keep_watch(edit self, now: Moment) -> Bool { @watch.update(@incident.value, now) }

pub fn App.handle(edit self, event: Event, now: Moment) {
  // Only Ctrl-X gets past the warning, and any other key takes it down.
  claim if old @stage is :warning {
    @stage == if event is :key(:char('x'), :ctrl) { Stage.closed } else { Stage.open }
  }

  // Ctrl-Q always closes the log or warns, and it warns of typing or a save that would be lost too.
  claim if old @stage is :open and event is :key(:char('q' | 'c'), :ctrl) {
    is_finished = (old @incident).status.open.is_empty()
      and old @draft.start is none
      and old @mode is not :correcting(_)
      and old @save_failure is none
    @stage == if is_finished { Stage.closed } else { Stage.warning }
  }

  claim if old @stage is not :closed and @stage is :closed { @incident.log.is_closed() }

  spec before = old @incident.log.entries
  spec is_commit = old @stage is :open and event is :key(:enter, _) | :key(:char('j'), :ctrl)

  // Enter adds the new line, and empties the editor. If it can't, the line stays as it was typed.
  claim if is_commit and old @mode is :writing {
    if (old @draft).pending(old @incident.value, old @local.value) returns some(pending) {
      @incident.log.entries == before + [Entry { original: pending.wording }]
        and @draft.start is none
    } else {
      @incident.log.entries == before and identical(@draft, old @draft)
    }
  }

  // It's backdated just if its time is before its first key's stamp, whatever the clock has done.
  claim if @incident.log.entries.get(before.size) is some(added) {
    old @draft.start is some(start) and added.is_backdated() == (added.current().at < start.stamp)
  }

  // Enter on a chosen row begins to correct that line, and no later key switches to another.
  claim if is_commit and old @mode is :choosing(row) {
    @mode is :correcting(correction)
      and correction.index == (old @incident.order)[row]
      and @incident.log.entries == before
  }

  claim if old @mode is :correcting(earlier) and @mode is :correcting(correction) {
    correction.index == earlier.index
  }

  // Enter then puts the correction on that line, with the time of that key.
  claim if is_commit and old @mode is :correcting(correction) {
    if correction.pending(old @local.value, now) returns some(Pending { wording, .. }) {
      adds_correction(before, @incident.log.entries, correction.index, wording)
        and wording.written == now
        and @mode is :writing
    } else {
      @incident.log.entries == before
    }
  }

  // No key passes for a save, or hides one that failed.
  claim identical(@saved_log, old @saved_log) and @save_failure == old @save_failure

  // No other key changes a line, or adds one.
  claim is_commit or @incident.log.entries == before

  // The new line is stamped by the key that begins it, and keeps that stamp until it's emptied.
  // Only a key that brings words back can give it the stamp of an earlier line instead.
  claim if @draft.start is some(start) {
    if old @draft.start is some(earlier) {
      start == earlier
    } else {
      start.clock == now and start.stamp == (old @incident.log).stamp(now)
        or event is :key(:char('z' | '_' | '/' | '-' | '?' | 'y'), :ctrl | :ctrl_alt)
          and (old @draft).remembers(start)
    }
  }

  // It's left alone while an older line is chosen or corrected, and by a key that only puts the
  // warning up or takes it down.
  claim if @mode is not :writing
      or old @mode is :correcting(_)
      or @stage is not :open
      or old @stage is not :open and event is not :key(:char(_), :plain) | :paste(_) {
    identical(@draft, old @draft)
  }

  if @stage is :open and is_confirmation(event) { return }

  @refusal.clear()
  match @stage {
    :open => if is_close_key(event) { @ask_to_close(now) } else { @edit_log(event, now) }
    :warning => if is_confirmation(event) { @close(now) } else { @leave_warning(event, now) }
    :closed => {}
  }
}

fn is_close_key(event: Event) -> Bool { event is :key(:char('q' | 'c'), :ctrl) }

// No letter will do, since a radio call may begin with it.
fn is_confirmation(event: Event) -> Bool { event is :key(:char('x'), :ctrl) }

fn is_typing(event: Event) -> Bool { event is :key(:char(_), :plain) | :paste(_) }

fn App.leave_warning(edit self, event: Event, now: Moment) {
  @stage = :open
  if is_typing(event) { @edit_log(event, now) }
}

fn App.ask_to_close(edit self, now: Moment) {
  if @incident.status.open.is_empty() and not @has_uncommitted_text() and @save_failure is none {
    @close(now)
  } else {
    @stage = :warning
  }
}

pub fn App.has_uncommitted_text(self) -> Bool {
  @draft.start is not none or @mode is :correcting(_)
}

fn App.close(edit self, now: Moment) {
  proved require @stage is :warning or @incident.status.open.is_empty()

  @incident.edit_value(incident => incident.close(now))
  @stage = :closed
}

fn App.edit_log(edit self, event: Event, now: Moment) {
  match @mode {
    :writing => @write(event, now)
    :choosing(row) => @choose(row, event, now)
    :correcting(correction) => @correct(correction, event, now)
  } catch problem {
    @refusal = problem.message
  }
}

fn App.write(edit self, event: Event, now: Moment) {
  if is_enter(event) {
    pending = @draft.pending(@incident.value, @local.value) else return
    @watch.note_line(@incident.log, @incident.log.entries.size, pending, now)
    @incident.edit_value(incident => incident.add(pending.wording))
    @draft = Draft()
  } else if rows_moved(event) is some(rows) {
    @move(@incident.order.size, rows)
  } else {
    var editor = copy @draft.editor
    if event is :key(:escape, _) { editor.set_text("", "") } else { @apply_key(edit editor, event) }
    @draft.update(editor, Change.of(event), @incident.log, now)
  }
}

// Typing goes straight back to the new line, since the radio won't wait.
fn App.choose(edit self, row: Size, event: Event, now: Moment) {
  if is_enter(event) {
    @mode = :correcting(Correction(@incident.value, @incident.order[row], now))
  } else if rows_moved(event) is some(rows) {
    @move(row, rows)
  } else {
    @mode = :writing
    if is_typing(event) { @write(event, now) }
  }
}

// The new line is just below the log's last row.
fn App.move(edit self, from: Size, rows: Int) {
  row = max(from + rows, 0)
  @mode = if row < @incident.order.size { :choosing(row) } else { :writing }
}

fn App.correct(edit self, take correction: Correction, event: Event, now: Moment) {
  proved require @mode is :correcting(current) and identical(current, correction)

  if is_enter(event) {
    if correction.pending(@local.value, now) is some(pending) {
      @watch.note_line(@incident.log, correction.index, pending, now)
      @incident.edit_value(incident => incident.correct(correction.index, pending.wording))
    }

    @mode = :writing
  } else if event is :key(:escape, _) {
    @mode = :writing
  } else {
    @apply_key(edit correction.editor, event)
    @mode = :correcting(correction)
  }
}

// The row of the log that's being chosen or corrected.
pub fn App.selected_row(self) -> Size? {
  match @mode {
    :writing => none
    :choosing(row) => row
    :correcting(correction) => @incident.order.find(correction.index)
  }
}

fn rows_moved(event: Event) -> Int? {
  match event {
    :key(:up, _) => -1
    :key(:down, _) => 1
    :key(:page_up, _) => -lines_per_page
    :key(:page_down, _) => lines_per_page
    else => none
  }
}

// The editor would take Shift-Enter or Ctrl-J as a line break.
fn is_enter(event: Event) -> Bool { event is :key(:enter, _) | :key(:char('j'), :ctrl) }

fn App.apply_key(self, edit editor: Editor, event: Event) {
  match event {
    :key(:tab, :plain) => {
      completed = completion.complete(editor.before_cursor, @incident.people())
      editor.set_text(completed, copy editor.after_cursor)
    }
    :key(:char('z'), :ctrl) => _ = editor.undo()
    :paste(text) => _ = editor.handle_event(:paste(words.one_line(text)))
    else => _ = editor.handle_event(event)
  }
}
