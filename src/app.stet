// The state of the interface, and what each key does to it. There are no ports here, so the caller
// says what time it is.
import zone { Zone }
import extra/tui { Editor, Event }
import ./draft { Draft }
import ./incident { Incident }
import ./words

pub type App {
  // These two are frozen because the whole App is copied for each key.
  pub readonly incident: Frozen<Incident>,
  pub readonly local: Frozen<Zone>,
  pub readonly draft: Draft,
  // Why the last key was refused.
  pub readonly refusal: Text = "",
}

pub fn App.new(take incident: Incident, take local: Zone) -> App {
  App { incident: Frozen.of(incident), local: Frozen.of(local), draft: Draft() }
}

pub fn App.handle(edit self, event: Event, now: Moment) {
  @refusal.clear()
  if is_enter(event) { return @commit_line() }

  var editor = copy @draft.editor
  if event is :key(:escape, _) { editor.set_text("", "") } else { apply_key(edit editor, event) }
  @draft.update(editor, @incident.log, now)
}

fn App.commit_line(edit self) {
  typed = @draft.wording(@incident.value, @local.value) catch problem {
    @refusal = problem.message
    return
  }

  wording = typed else return
  @incident.edit_value(incident => incident.add(wording))
  @draft = Draft()
}

// The editor would take Alt-Enter or Ctrl-J as a line break.
fn is_enter(event: Event) -> Bool { event is :key(:enter, _) | :key(:char('j'), :ctrl) }

fn apply_key(edit editor: Editor, event: Event) {
  _ = match event {
    :key(:char('z'), :ctrl) => editor.undo()
    :paste(text) => editor.handle_event(:paste(words.one_line(text)))
    else => editor.handle_event(event)
  }
}
