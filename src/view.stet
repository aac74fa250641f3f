// What the screen shows: the log, who is away and what is running beside it, and the editor below.
import unicode
import extra/term_ui as ui
import extra/tui { Editor, Run, Style }
import ./app { App, Mode }
import ./captions
import ./completion
import ./effects { Kind }
import ./preview { Tone }
import ./status { Spell }
import ./watch { Silence }

const side_width = 32
const max_editor_rows = 3
const max_preview_rows = 5
const max_roll_call_rows = 4

const muted = Style { dim: true }
const caution = Style { color: :yellow }
const alarm = Style { color: :red, bold: true }
const alarm_bar = Style { ..alarm, reverse: true }

// `save` is called before a key's result is drawn, so a line on the screen is a line on the disk.
pub fn show(edit app: App, now: Moment, save: fn(edit App), ring_bell: fn()) {
  ui.intercept_keys(event => {
    // The library redraws the screen at Ctrl-L, and scrolls a dialog that's too long for it.
    if event is :key(:char('l'), :ctrl) { return false }
    if app.stage is :warning and event is :key(:page_up | :page_down, _) { return false }
    app.handle(event, now)
    save(edit app)
    if app.keep_watch(now) { ring_bell() }
    true
  })

  if ui.every("retry", 1s) { save(edit app) }

  if ui.every("clock", 250ms) and app.keep_watch(now) { ring_bell() }

  ui.with_size((columns, rows) => draw(app, now, columns, rows))
}

fn draw(app: App, now: Moment, columns: Size, rows: Size) {
  away = app.silences(now)
  header(app, now)
  overdue_bar(away, columns)
  save_warning(app)
  if roll_call_text(app, now) is some(text) {
    ui.column(height: :at_most(max_roll_call_rows), padding: (1, 0), () => {
      ui.text(text, style: Style { ..caution, bold: true })
    })
  }

  ui.with_size((_, panel_rows) => ui.row(height: :fill, () => {
    ui.panel("Log", width: :fill, () => log_lines(app))
    side_panels(away, app.incident.status.open_spells(:equipment), now, columns, panel_rows)
  }))

  entry_box(app, now)

  match app.stage {
    :open => {}
    :warning => closing_warning(app, away, now, rows)
    :closed => ui.quit()
  }
}

fn closing_warning(app: App, away: [Silence], now: Moment, screen_rows: Size) {
  // It's centered, so this keeps it off the overdue bar, which is the second row.
  has_bar = away.any(silence => silence.is_overdue)
  height: ui.Length = if has_bar { :at_most(max(screen_rows - 4, 3)) } else { :fit }
  title = "Close the log? (PgDn scrolls)"
  ui.dialog("close", title, width: :percent(80), height: height, gap: 1, () => {
    people = away.map(silence => captions.spell(silence.spell, now, silence.is_overdue))
    still_open(:person, people, alarm)
    if roll_call_text(app, now) is some(text) { ui.text(text, style: alarm) }

    running = app.incident.status.open_spells(:equipment)
    still_open(:equipment, running.map(spell => captions.spell(spell, now)), caution)

    save_warning(app)
    if app.has_uncommitted_text() {
      ui.text("What you're typing isn't committed, and will be lost.", style: caution)
    }

    ui.text("Press Ctrl-X to close it anyway. Esc or typing goes back.")
  })
}

fn still_open(kind: Kind, items: [Text], style: Style) {
  if items.is_empty() { return }
  ui.text("{items.size} STILL {kind.when_open.upper_ascii()}: {items.join(", ")}", style: style)
}

fn overdue_bar(away: [Silence], columns: Size) {
  names = away.filter(silence => silence.is_overdue).map(silence => silence.spell.mention.name)
  if names.is_empty() { return }

  text = overdue_text(names, columns)
  ui.label(text + " ".repeat(max(columns - unicode.display_width(text), 0)), style: alarm_bar)
}

// Has the number, and as many whole names as fit.
fn overdue_text(names: [Text], columns: Size) -> Text {
  title = " {names.size} OVERDUE"
  for count in reverse 1..min(names.size, columns) + 1 {
    rest = if count == names.size { "" } else { " and {names.size - count} more" }
    text = "{title}: {names[..count].join(", ")}{rest}"
    if unicode.display_width(text) <= columns { return text }
  }

  title
}

fn roll_call_text(app: App, now: Moment) -> Text? {
  roll = try app.incident.status.roll_call_under_way()
  time = captions.clock_near(roll.at, now, app.local.value)
  "ROLL CALL {time}: {captions.answers(roll)}, waiting for {captions.unanswered(roll)}"
}

fn save_warning(app: App) {
  if app.save_failure is some(reason) {
    ui.text("NOT SAVED, still trying: {reason}", style: alarm_bar)
  }
}

fn header(app: App, now: Moment) {
  ui.row(gap: 2, padding: (1, 0), () => {
    ui.label("FIREBOAT LOG", style: Style { bold: true })
    ui.spacer()
    ui.label(app.local.format("%a %d %b  %H:%M:%S", now), style: Style { bold: true })
  })
}

fn log_lines(app: App) {
  order = app.incident.order
  if order.is_empty() {
    ui.text("Type a line such as \"Ames and Ruiz aboard barge\" or \"pump 2 on\".", style: muted)
    return ui.text("Begin it with @14:02 or @-5 if it happened earlier.", style: muted)
  }

  selected = app.selected_row()
  ui.scroll_list("log", order.size, follows_end: true, takes_focus: false, row => {
    log_line(app, order[row], is_selected: selected == some(row))
  })

  target = selected else order.size
  if ui.has_changed("target", "{target}") { ui.scroll_to("log", target) }
}

fn log_line(app: App, index: Size, is_selected: Bool) {
  wording = app.incident.log.entries[index].current()
  ui.row(() => {
    time_style = Style { color: :cyan, reverse: is_selected }
    ui.label("{captions.clock(wording.at, app.local.value)} ", style: time_style, width: :fixed(9))
    ui.column(width: :fill, () => {
      ui.text(captions.text_of(wording), style: Style { reverse: is_selected })
      for note in captions.notes(app.incident.value, index, app.local.value) {
        match note {
          :history(text) => ui.text(text, style: Style { color: :magenta })
          :warning(text) => ui.text(text, style: caution)
        }
      }
    })
  })
}

// The Away panel gives each person two rows if there's room, or else one. If there isn't a row for
// each, both panels run their names together without the details, and widen if that isn't enough.
fn side_panels(away: [Silence], running: [Spell], now: Moment, columns: Size, rows: Size) {
  room = rows - 4  // Each panel has two rows of border.
  is_brief = not away.is_empty() and 2 * away.size + max(running.size, 1) > room
  is_crowded = max(away.size, 1) + max(running.size, 1) > room
  (people, equipment) = (crowd(away, now), running_crowd(running, now))
  is_wide = is_crowded and rows_for(people) + rows_for(equipment) > room
  width = if is_wide { max(columns * 7 / 10, side_width) } else { side_width }
  ui.column(width: :fixed(width), () => {
    title = "Away: {away.size}{if is_brief { " (away/silent)" } else { "" }}"
    border = if away.is_empty() { Style {} } else { alarm }
    ui.panel(title, height: :fit, border_style: border, () => {
      if away.is_empty() { return ui.label("Nobody", style: muted) }
      if is_crowded { return ui.styled_text(people) }
      for silence in away {
        if is_brief { brief_row(silence, now) } else { full_rows(silence, now) }
      }
    })

    ui.panel("Running: {running.size}", height: :fill, () => {
      if running.is_empty() { return ui.label("Nothing", style: muted) }
      if is_crowded { return ui.styled_text(equipment) }
      for spell in running { spell_row(spell, captions.minutes(now - spell.since)) }
    })
  })
}

// Inside a side panel of the usual width.
fn rows_for(runs: [Run]) -> Size { max(tui.wrap(runs, side_width - 2).size, 1) }

fn full_rows(silence: Silence, now: Moment) {
  spell_row(silence.spell, captions.minutes(now - silence.spell.since))
  heard = "heard {captions.minutes(silence.length)} ago"
  if silence.is_overdue {
    ui.label("  OVERDUE, {heard}", style: alarm)
  } else {
    ui.label("  {heard}")
  }
}

fn brief_row(silence: Silence, now: Moment) {
  times = brief_times(silence, now).join("/")
  if silence.is_overdue {
    spell_row(silence.spell, "OVERDUE {times}", alarm)
  } else {
    spell_row(silence.spell, times)
  }
}

// The minutes away, and the minutes since last heard.
fn brief_times(silence: Silence, now: Moment) -> List<Text> {
  [captions.minutes(now - silence.spell.since, "m"), captions.minutes(silence.length, "m")]
}

fn crowd(away: [Silence], now: Moment) -> List<Run> {
  var overdue = List<Text>(), others = List<Text>()
  for silence in away {
    var times = brief_times(silence, now)
    times.dedup()
    item = "{silence.spell.mention.name} {times.join("/")}"
    if silence.is_overdue { overdue.push(item) } else { others.push(item) }
  }

  if overdue.is_empty() { return [Run { text: run_together(others) }] }

  rest = if others.is_empty() { "" } else { "\nOthers: {run_together(others)}" }
  [Run { text: "OVERDUE: {run_together(overdue)}", style: alarm }, Run { text: rest }]
}

fn running_crowd(spells: [Spell], now: Moment) -> List<Run> {
  items = spells.map(spell => "{spell.mention.name} {captions.minutes(now - spell.since, "m")}")
  [Run { text: run_together(items) }]
}

// No-break spaces keep each name with its minutes.
fn run_together(items: [Text]) -> Text { items.map(item => item.replace(" ", "\u{a0}")).join(", ") }

fn spell_row(spell: Spell, times: Str, style: Style = Style { bold: true }) {
  ui.row(gap: 1, () => {
    ui.styled_text(
      [
        Run { text: spell.mention.name, style },
        Run { text: " {spell.mention.detail}", style: muted },
      ],
      wraps: false,
      width: :fill,
    )
    ui.label(times, style: style)
  })
}

fn entry_box(app: App, now: Moment) {
  local = app.local.value
  if app.mode is :correcting(correction) {
    title = "Correcting the line of {captions.clock_near(correction.standing.at, now, local)}"
    ui.panel(
      title,
      border_style: Style { color: :magenta },
      () => editor_rows(correction.editor, app),
    )
  } else {
    begun = if app.draft.start is some(start) {
      ", begun {captions.clock(start.stamp, local)}"
    } else {
      ""
    }

    ui.panel(
      "New line{begun}",
      border_style: Style { color: :cyan },
      () => editor_rows(app.draft.editor, app),
    )
  }

  ui.column(padding: (1, 0), () => {
    ui.column(height: :at_most(max_preview_rows), () => ui.styled_text(preview_runs(app, now)))
    ui.label(key_help(app.mode), style: muted)
  })
}

table key_help(mode: Mode) -> Str {
  :writing       => "Enter commit  Tab name  Esc clear  ↑ correct a line  Ctrl-Q close the log"
  :choosing(_)   => "↑↓ choose  Enter correct  Esc back to the new line"
  :correcting(_) => "Enter commit  Esc cancel  @14:02 first moves it  An empty line strikes it out"
}

fn editor_rows(editor: Editor, app: App) {
  hint = name_hint(editor, app.incident.people())
  ui.with_size(height: :fit, (columns, _) => {
    (rows, cursor) = editor.visible_rows(columns, max_editor_rows, hint: hint)
    ui.canvas(height: :fixed(max(rows.size, 1)), (edit frame) => {
      for row, runs in rows { frame.put_row(0, row, runs) }
      frame.cursor = cursor
    })
  })
}

// Lists the names that Tab could complete.
fn name_hint(editor: Editor, people: [Text]) -> List<Run> {
  found = completion.matches(editor.before_cursor, people) else return []
  if found.names == [editor.before_cursor[found.start..]] { return [] }
  [Run { text: "  Tab: {found.names.join(", ")}", style: muted }]
}

// An empty preview keeps its row.
fn preview_runs(app: App, now: Moment) -> List<Run> {
  parts = preview.of(app, now)
  if parts.is_empty() { return [Run { text: " " }] }
  parts.map(part => Run { text: part.text, style: style_of(part.tone) })
}

table style_of(tone: Tone) -> Style {
  :refusal => alarm
  :hint    => muted
  :time    => Style { color: :magenta }
  :change  => Style { color: :green, bold: true }
  :warning => caution
}
