import json
import ./helpers {
  Desk, at, backspace, clear_line, close_key, confirm_key, cut_rest, cut_word, delete, down, escape,
  line_start, other_close_key, other_undo, page_down, page_up, paste, put_back, redo, undo, up,
}

fn lines(desk: Desk) -> List<(Moment, Text)> {
  desk.app.incident.log.entries.map(entry => (entry.current().at, entry.current().text))
}

// --- Typing a line, and its time

test "a line has the time of its first key" {
  var desk = Desk()
  desk.press(" ")
  desk.now = at("14:01:00")
  desk.press("pump")
  desk.now = at("14:04:00")
  desk.press(" 2 on\r")
  expect lines(desk) == [(at("14:01:00"), "pump 2 on")]
}

test "words that are typed after a line is cleared take a new time" {
  var desk = Desk()
  desk.press(each("ab{escape}", "ab{backspace}{backspace}", "ab{clear_line}"))
  desk.now = at("14:05:00")
  desk.press("c\r")
  expect lines(desk) == [(at("14:05:00"), "c")]
}

test "a paste stays on one line, and Ctrl-Z brings back a cleared line" {
  var desk = Desk()
  desk.press(paste("one\ntwo") + escape)
  desk.press("{undo}\r")
  expect lines(desk) == [(at("14:00:00"), "one two")]
}

test "a line that Ctrl-Z brings back has its first time, and one that's typed anew doesn't" {
  var desk = Desk()
  desk.press("Ames ashore")
  desk.now = at("14:00:20")
  (slip, mend, time) =
    each(("{escape}b", "{undo}{undo}", "14:00:00"), (escape, "Ames ashore", "14:00:40"))
  desk.press(slip)
  desk.now = at("14:00:40")
  desk.press("{mend}\r")
  expect lines(desk) == [(at(time), "Ames ashore")]
  expect not desk.app.incident.log.entries[0].is_backdated()
}

table Editing | bytes: Str {
  letter      | ""
  space       | " "
  escape      | escape
  backspace   | backspace
  delete      | "{line_start}{delete}"
  cut_line    | clear_line
  cut_word    | cut_word
  cut_rest    | "{line_start}{cut_rest}"
  put_back    | put_back
  undo        | undo
  undo_twice  | "{undo}{undo}"
  other_undo  | other_undo
  redo        | redo
}

// Each line that's typed afresh has a letter of its own, which tells when it was begun.
test "however lines are cleared and brought back, each has the time of its first key" (
  steps: List<Editing>,
) {
  var desk = Desk(), begun = Map<Char, Moment>()
  for number, step in steps {
    desk.now += 1s
    standing = desk.app.draft.editor.text().trim().char_list().first()
    if step is :letter {
      letter = standing else Char.of(u32(0x4e00 + number)) else panic("it's a Chinese letter")
      _ = begun.get_or_insert(letter, desk.now)
      desk.press("{letter}")
    } else if step is not :put_back or standing is none {
      desk.press(step.bytes)
    }

    shown = desk.app.draft.editor.text().trim().char_list().first()
    expect desk.app.draft.start?.stamp == shown.map(letter => begun[letter])
  }
}

test "Tab completes crew and visitors, in a new line and in a correction" {
  var desk = Desk()
  desk.enter(["ame\tand Diaz ashore", "di\tback", "{up}\r{line_start}r\tand "])
  expect lines(desk).map(line => line.1) == ["Ames and Diaz ashore", "Ruiz and Diaz back"]
}

// --- Backdating

test "a backdated line takes effect in event order" {
  var desk = Desk()
  desk.enter(["Ames back", "@13:50 Ames and Ruiz aboard barge"])
  expect desk.away() == ["Ruiz"]
  expect desk.app.incident.order == [1, 0] and desk.app.incident.log.entries[1].is_backdated()
}

test "a line with a bad time stays in the editor, and one with no text isn't committed" {
  var desk = Desk()
  desk.press("\r@14:30 Ames back\r")
  expect desk.app.refusal.contains("after you began")
  expect desk.app.draft.editor.text() == "@14:30 Ames back"

  desk.press("{clear_line}@13:00\r")
  expect lines(desk).is_empty() and desk.app.refusal.contains("what happened")
}

test "setting the clock back doesn't let an old return cancel a new departure" {
  var desk = Desk()
  desk.enter(["Ames aboard barge", "Ames back"])
  desk.now = at("13:00:00")
  desk.enter(["Ames ashore"])
  expect desk.away() == ["Ames"]
}

// --- Corrections

test "a correction keeps the line's time and its first wording, and changes who is away" {
  var desk = Desk()
  desk.enter(["Ames aboard barge", "pump 2 on", "{up}{up}\r{clear_line}Ruiz aboard barge"])
  expect desk.app.incident.log.entries[0].history().map(each => (each.text, each.at, each.written))
    == [
      ("Ames aboard barge", at("14:00:00"), at("14:00:00")),
      ("Ruiz aboard barge", at("14:00:00"), at("14:02:00")),
    ]
  expect desk.away() == ["Ruiz"] and desk.app.mode is :writing
}

test "a correction can move a line, and is chosen by its place in event order" {
  var desk = Desk()
  desk.enter(["Ames back", "@13:50 Ames ashore", "{up}\r{line_start}@13:40 "])
  expect lines(desk) == [(at("13:40:00"), "Ames back"), (at("13:50:00"), "Ames ashore")]
  expect desk.away() == ["Ames"]
}

test "Page Up and Page Down move by ten lines" {
  var desk = Desk()
  for number in 1..=25 { desk.enter(["line {number}"]) }
  desk.press("{page_up}{page_up}{page_down}\r!\r")
  expect lines(desk).map(line => line.1).filter(text => text.ends_with("!")) == ["line 16!"]
}

test "an empty correction strikes a line out" {
  var desk = Desk()
  desk.enter(["Ames ashore", "Ames back", "{up}\r{clear_line}"])
  expect desk.app.incident.log.entries[1].is_struck_out() and desk.away() == ["Ames"]
}

test "a correction that's canceled, refused or changes nothing leaves no trace" {
  var desk = Desk()
  desk.enter(["Ames ashore"])
  desk.press(
    each(
      "{up}\r\r",
      "{up}\r now{escape}",
      "{up}\r{clear_line}@13:00\r",
      "{up}\r{line_start}@15:00 \r",
    )
  )
  expect desk.app.incident.log.entries[0].corrections.is_empty()
}

test "a word that was taken for a visitor can be corrected away" {
  var desk = Desk()
  desk.enter(["Fire aboard barge"])
  expect desk.away() == ["Fire"]

  desk.enter(["{up}\r{clear_line}Fire seen aboard barge"])
  expect desk.away().is_empty()
}

test "a new line keeps its time while an older one is corrected" {
  var desk = Desk()
  desk.enter(["one"])
  desk.press("tw")
  desk.now += 5m
  desk.press("{up}\r!\r{up}o\r")
  expect lines(desk) == [(at("14:00:00"), "one!"), (at("14:01:00"), "two")]
}

// --- Closing the log

test "with everyone back and nothing running, the log closes at once" {
  var desk = Desk()
  desk.enter(["Ames ashore", "Ames back"])
  desk.press(close_key)
  expect desk.app.stage is :closed and desk.app.incident.log.is_closed()
}

test "anything that's unfinished brings a warning, and only Ctrl-X gets past it" {
  var desk = Desk()
  desk.press(each("Ames ashore\r", "pump 1 on\r", "half a li", "one\r{up}\r"))
  desk.press(each(close_key, other_close_key))
  expect desk.app.stage is :warning

  desk.press(each("\r", escape, "n", "y", "Y", "x", close_key, other_close_key, paste("y")))
  expect desk.app.stage is :open and desk.app.incident.log.closings.is_empty()

  desk.press("{close_key}{confirm_key}")
  expect desk.app.stage is :closed
}

test "a radio call that's begun with the warning up is logged whole, with its first key's time" {
  var desk = Desk()
  desk.enter(["Ames ashore"])
  desk.press(close_key)
  name = each("Cho", "Yates")
  desk.now = at("14:05:00")
  desk.press(name[..1])
  desk.now = at("14:05:10")
  desk.press("{name[1..]} overboard\r")
  expect desk.app.stage is :open and desk.away() == ["Ames", name]
  expect lines(desk)[1] == (at("14:05:00"), "{name} overboard")
}

test "Esc, Enter and other keys that type nothing only take the warning down" {
  var desk = Desk()
  desk.enter(["Ames ashore"])
  typed = each("", "half a li")
  desk.press("{typed}{close_key}{each(escape, "\r", backspace, "\t", up, clear_line)}")
  expect desk.app.stage is :open and desk.app.mode is :writing
  expect desk.app.draft.editor.text() == typed and lines(desk).size == 1
}

test "Ctrl-X with no warning up does nothing" {
  var desk = Desk()
  desk.press(each("", "half a li", "one\r{up}", "one\r{up}\r!", "@15:00 one\r"))
  before = copy desk.app
  desk.press(confirm_key)
  expect desk.app.stage is :open and desk.app.selected_row() == before.selected_row()
  expect desk.app.draft.editor.text() == before.draft.editor.text()
  expect desk.app.refusal == before.refusal and desk.app.incident.log.closings.is_empty()
}

test "a closing records who was still away" {
  var desk = Desk()
  desk.enter(["Ames and Cho ashore", "Cho back"])
  desk.press("{close_key}{confirm_key}")
  expect desk.app.incident.log.closings.map(closing => (closing.at, closing.still_away))
    == [(at("14:02:00"), ["Ames"])]
}

// --- Any keys at all

table Keys  | bytes: Str {
  leave     | "Ames ashore"
  come_back | "Ames back"
  backdate  | "{line_start}@-3 "
  letter    | "a"
  enter     | "\r"
  tab       | "\t"
  escape    | escape
  clear     | clear_line
  undo      | undo
  up        | up
  down      | down
  page_up   | page_up
  close     | close_key
  confirm   | confirm_key
}

test "whatever the keys and the clock do, the selection is a line, and the log reads back" (
  steps: List<(Keys, i8)>,
) {
  var desk = Desk()
  for (keys, seconds) in steps {
    desk.now += 1s * seconds
    desk.press(keys.bytes)
    expect if desk.app.selected_row() is some(row) { row < desk.app.incident.order.size }
  }

  saved = json.encode(desk.app.incident.log)
  expect json.decode_saved<log.Log>(saved).entries == desk.app.incident.log.entries
}

type SomeKeys = List<Keys> where it.size <= 8

test "whatever is typed or pasted does the same with the warning up as without it" (
  before: SomeKeys,
  char: Char,
) {
  var plain = Desk()
  plain.enter(["Ruiz ashore"])
  for keys in before.filter(keys => keys is not :close) { plain.press(keys.bytes) }

  var warned = copy plain
  warned.press(close_key)
  event: Event = each(:key(:char(each(char, 'y', 'Y', 'x', ' ')), :plain), :paste("y{char}"))
  plain.app.handle(event, at("14:05:00"))
  warned.app.handle(event, at("14:05:00"))
  expect warned.app.stage is :open and warned.app.draft.start == plain.app.draft.start

  plain.press("\r")
  warned.press("\r")
  expect warned.app.incident.log.entries == plain.app.incident.log.entries
}
