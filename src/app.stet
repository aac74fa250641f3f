// The state of the interface, and what each key does to it. There are no ports here, so the caller
// says what time it is.
import zone { Zone }
import extra/tui { Editor, Event }
import ./completion
import ./correction { Correction }
import ./draft { Draft }
import ./incident { Incident }
import ./words

const lines_per_page = 10

// The draft is kept, with its time, while an older line is chosen or corrected.
pub type Mode = writing | choosing(row: Size) | correcting(Correction)

pub type App {
  // These two are frozen because the whole App is copied for each key.
  pub readonly incident: Frozen<Incident>,
  pub readonly local: Frozen<Zone>,
  pub readonly draft: Draft,
  pub readonly mode: Mode = :writing,
  // Why the last key was refused.
  pub readonly refusal: Text = "",
}

pub fn App.new(take incident: Incident, take local: Zone) -> App {
  App { incident: Frozen.of(incident), local: Frozen.of(local), draft: Draft() }
}

pub fn App.handle(edit self, event: Event, now: Moment) {
  @refusal.clear()
  match @mode {
    :writing => @write(event, now)
    :choosing(row) => @choose(row, event, now)
    :correcting(correction) => @correct(correction, event, now)
  } catch problem {
    @refusal = problem.message
  }
}

fn App.write(edit self, event: Event, now: Moment) {
  if is_enter(event) {
    wording = @draft.wording(@incident.value, @local.value) else return
    @incident.edit_value(incident => incident.add(wording))
    @draft = Draft()
  } else if rows_moved(event) is some(rows) {
    @move(@incident.order.size, rows)
  } else {
    var editor = copy @draft.editor
    if event is :key(:escape, _) { editor.set_text("", "") } else { @apply_key(edit editor, event) }
    @draft.update(editor, @incident.log, now)
  }
}

// Typing goes straight back to the new line, since the radio won't wait.
fn App.choose(edit self, row: Size, event: Event, now: Moment) {
  if is_enter(event) {
    @mode = :correcting(Correction(@incident.value, @incident.order[row], now))
  } else if rows_moved(event) is some(rows) {
    @move(row, rows)
  } else {
    @mode = :writing
    if event is :key(:char(_), :plain) | :paste(_) { @write(event, now) }
  }
}

// The new line is just below the log's last row.
fn App.move(edit self, from: Size, rows: Int) {
  row = max(from + rows, 0)
  @mode = if row < @incident.order.size { :choosing(row) } else { :writing }
}

fn App.correct(edit self, take correction: Correction, event: Event, now: Moment) {
  if is_enter(event) {
    if correction.wording(@local.value, now) is some(wording) {
      @incident.edit_value(incident => incident.correct(correction.index, wording))
    }

    @mode = :writing
  } else if event is :key(:escape, _) {
    @mode = :writing
  } else {
    @apply_key(edit correction.editor, event)
    @mode = :correcting(correction)
  }
}

// The row of the log that's being chosen or corrected.
pub fn App.selected_row(self) -> Size? {
  match @mode {
    :writing => none
    :choosing(row) => row
    :correcting(correction) => @incident.order.find(correction.index)
  }
}

fn rows_moved(event: Event) -> Int? {
  match event {
    :key(:up, _) => -1
    :key(:down, _) => 1
    :key(:page_up, _) => -lines_per_page
    :key(:page_down, _) => lines_per_page
    else => none
  }
}

// The editor would take Alt-Enter or Ctrl-J as a line break.
fn is_enter(event: Event) -> Bool { event is :key(:enter, _) | :key(:char('j'), :ctrl) }

fn App.apply_key(self, edit editor: Editor, event: Event) {
  match event {
    :key(:tab, :plain) => {
      completed = completion.complete(editor.before_cursor, @incident.people())
      editor.set_text(completed, copy editor.after_cursor)
    }
    :key(:char('z'), :ctrl) => _ = editor.undo()
    :paste(text) => _ = editor.handle_event(:paste(words.one_line(text)))
    else => _ = editor.handle_event(event)
  }
}
