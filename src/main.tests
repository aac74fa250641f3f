// These tests run the real main on a simulated machine.
import file_details
import json
import time
import extra/tui
import server/scenarios {
  HostProcess, becomes_true, read_file, run_command, set_disk_fault, start_command, write_file,
}
import ./helpers { clear_line, close_key, confirm_key, escape, other_close_key, paste, up }
import ./log
import ./reading
import ./tokens { Vocabulary }

fn on_machine(scene: fn()) { scenarios.run(main, autostart: false, scene) }

fn screen(program: HostProcess) -> Text {
  var pane = tui.Pane.new(80, 24, 0)
  _ = pane.push(program.terminal_output().bytes)
  pane.frame(0).text()
}

// Types the keys, and waits for the screen to show the text.
fn press(program: HostProcess, keys: Str, expected: Str) {
  program.type_text(keys)
  expect becomes_true(5s, () => screen(program).contains(expected))
}

fn open_log(options: Str = "") -> HostProcess {
  program = start_command("log fire {options}", has_terminal: true)
  press(program, "", "New line")
  program
}

fn saved_log(name: Str = "fire") -> log.Log {
  json.decode<log.Log>(read_file("{name}/log.json") else panic("there's no log"))
}

fn saved_lines(name: Str = "fire") -> List<Text> {
  saved_log(name).entries.map(entry => entry.current().text)
}

// A paste is drawn just once, which leaves a simulation more time for faults.
fn entered(line: Str) -> Text { "{paste(line)}\r" }

fn open_with_ames_away() -> HostProcess {
  program = open_log()
  press(program, entered("Ames ashore"), "Away: 1")
  program
}

// The editor prints the report only as it ends with a log that it couldn't save.
const printed_report = "FIREBOAT LOG: fire"

// The machine's clock starts at 09:00:00. A wait drops any part of a millisecond.
fn wait_until(minutes: Int, seconds: Int = 0) {
  due = time.parse("2027-03-01T09:00:00Z") else panic("it's a time")
  scenarios.wait(due + 1m * minutes + 1s * seconds + 1ms - Clock.now())
}

// --- The README's example

const readme: [u8] = embed "../README.md"
const example_boat: [u8] = embed "../boat.example.json"

// Whether the README shows those lines as an example.
fn is_in_readme(lines: [Str]) -> Bool {
  readme.contains(lines.map(line => "    {line}".trim_end() + "\n").join(""))
}

test "the README's lines give the report that it shows" with scenarios {
  on_machine(() => {
    lines: List<Str> = [
      "Ames and Ruiz aboard barge",
      "pump 2 on",
      "@-10 under way",
      "Ames and Ruiz back, pump 2 off",
    ]
    write_file("boat.example.json", example_boat)
    program = start_command("log barge-fire --boat boat.example.json", has_terminal: true)
    for number, line in lines {
      wait_until(number + 1)
      program.type_text(entered(line))
    }

    wait_until(5)
    program.type_text(close_key)
    expect program.wait_for_exit(5s) == 0

    printed = run_command("report barge-fire").stdout
    expect read_file("barge-fire/report.txt") == printed and printed.contains("Closed")
    expect is_in_readme(lines) and is_in_readme(printed.lines())
  })
}

// --- The terminal and the clock

test "it says so if there's no terminal" with scenarios {
  on_machine(() => {
    result = run_command("log fire")
    expect result.exit_code == 1 and result.stderr.contains("can't use the terminal")
  })
}

test "Esc counts even if the next key comes right behind it, as over a slow link" with scenarios {
  on_machine(() => {
    program = open_with_ames_away()
    press(program, "{up}\r", "Correcting")
    press(program, "{escape}Ruiz overboard\r", "overboard")
    press(program, "half a li{escape}pump 1 on\r", "1 on")
    expect saved_lines() == ["Ames ashore", "Ruiz overboard", "pump 1 on"]
  })
}

test "a line has the clock's time at its first key, and a correction the time at Enter"
    with scenarios {
  on_machine(() => {
    program = open_log()
    scenarios.wait(1m)
    press(program, "A", "begun 09:01:00")
    scenarios.wait(2m)
    press(program, "mes ashore\r{up}\r now", "Correcting")
    scenarios.wait(3m)
    press(program, "\r", "CORRECTED 09:06:01")
    expect screen(program).contains("5 min")
    expect saved_log().entries[0].history().map(wording => "{wording.at} {wording.written}") == [
      "2027-03-01T09:01:00.000Z 2027-03-01T09:01:00.000Z",
      "2027-03-01T09:01:00.000Z 2027-03-01T09:06:01.000Z",
    ]
  })
}

fn bells(program: HostProcess) -> Int { program.terminal_output().count(bell) }

test "with no key pressed, someone becomes overdue and the bell rings once" with scenarios {
  set_time_limit(120s)
  on_machine(() => {
    write_file("boat.json", `{"crew": ["Ames", "Ruiz", "Cho"]}`)
    program = open_log("--boat boat.json")
    wait_until(1)
    press(program, entered("Ames and Ruiz aboard barge"), "Away: 2")
    wait_until(13)
    press(program, entered("Ames ok"), "Ames ok")
    wait_until(20)
    press(program, "half a li", "half a li")
    wait_until(20, seconds: 59)
    expect not screen(program).contains("OVERDUE") and bells(program) == 0

    wait_until(21)
    scenarios.wait(500ms)
    expect bells(program) == 1
    for text in ["1 OVERDUE: Ruiz", "heard 8 min ago", "begun 09:20:00", "half a li"] {
      expect screen(program).contains(text)
    }

    wait_until(27)
    press(program, "{clear_line}Ruiz ok\r", "heard 0 min ago")
    expect not screen(program).contains("OVERDUE") and screen(program).contains("Away: 2")
    expect bells(program) == 1

    wait_until(28)
    press(program, "{up}\r{clear_line}Ames ok\r", "1 OVERDUE: Ruiz")
    expect bells(program) == 2
    printed = run_command("report fire").stdout
    program.signal(:kill)

    again = open_log()
    scenarios.wait(5s)
    expect bells(again) == 1 and run_command("report fire").stdout == printed
    for text in ["1 OVERDUE: Ruiz", "OVERDUE, heard 27 min ago", "heard 1 min ago"] {
      expect screen(again).contains(text)
    }
  })
}

// --- Closing, and report.txt

test "Ctrl-C warns too, and the program ends once the warning is accepted" with scenarios {
  on_machine(() => {
    program = open_log()
    press(program, "Ames aboard barge\r{other_close_key}", "1 STILL AWAY: Ames")
    program.type_text(confirm_key)
    expect program.wait_for_exit(5s) == 0
  })
}

test "a call that's typed over the warning is logged, and the closing names both" with scenarios {
  on_machine(() => {
    program = open_with_ames_away()
    press(program, close_key, "Press Ctrl-X")
    press(program, "Yates overboard\r", "Away: 2")
    program.type_text("{close_key}{confirm_key}")
    expect program.wait_for_exit(5s) == 0 and saved_lines() == ["Ames ashore", "Yates overboard"]
    expect saved_log().closings.map(closing => closing.still_away) == [["Ames", "Yates"]]
  })
}

test "closing writes the report, and a late line is in the next one" with scenarios {
  on_machine(() => {
    first = open_log()
    first.type_text("Ames aboard barge\r{close_key}{confirm_key}")
    expect first.wait_for_exit(5s) == 0
    expect read_file("fire/report.txt") is some(text) and text.contains("STILL AWAY: Ames")

    scenarios.wait(30m)
    second = open_log()
    press(second, "@-10 Ames back\r", "Away: 0")
    expect run_command("report fire").stdout.contains("NOT CLOSED")

    second.type_text(close_key)
    expect second.wait_for_exit(5s) == 0
    printed = run_command("report fire").stdout
    expect read_file("fire/report.txt") == printed and not printed.contains("STILL AWAY")
    expect printed.contains(each("[BACKDATED", "20 min", "were away: Ames", "Closed again"))
  })
}

test "closing warns of a roll call, and the report is the same a day later" with scenarios {
  set_time_limit(120s)
  on_machine(() => {
    write_file("boat.json", `{"crew": ["Ames", "Ruiz", "Cho"]}`)
    first = open_log("--boat boat.json")
    wait_until(1)
    first.type_text("@-30 Ames and Ruiz ashore\r@-25 PAR\r@-24 Ames ok\r@-20 PAR\r")
    press(first, "@-19 Ruiz ok\r", "08:42:00 Ruiz ok")
    first.signal(:kill)

    second = open_log()
    press(second, close_key, "2 STILL AWAY: Ames (30 min, OVERDUE), Ruiz (30 min)")
    expect screen(second).contains("│ ROLL CALL 08:41:00: 1 of 2 answered, waiting for Ames ")
    second.type_text(confirm_key)
    expect second.wait_for_exit(5s) == 0

    scenarios.wait(24h)
    printed = run_command("report fire").stdout
    expect read_file("fire/report.txt") == printed and printed.contains("""
      Roll calls
      2027-03-01 08:36:00  1 of 2 answered  unfinished, no answer from Ruiz
      2027-03-01 08:41:00  1 of 2 answered  unfinished, no answer from Ames
      """)
  })
}

test "there's no report without a log" with scenarios {
  on_machine(() => {
    result = run_command("report fire")
    expect result.exit_code == 1 and result.stderr.contains("there's no log in fire")
  })
}

test "a crash after a late line doesn't leave a report that says all are back" with scenarios {
  on_machine(() => {
    first = open_log()
    first.type_text(close_key)
    expect first.wait_for_exit(5s) == 0

    second = open_log()
    press(second, entered("Ames ashore"), "Away: 1")
    second.signal(:kill)
    expect read_file("fire/report.txt") is none
  })
}

test "however a second session ends, any report.txt is the log's report" with scenarios {
  on_machine(() => {
    first = open_with_ames_away()
    first.type_text("{close_key}{confirm_key}")
    expect first.wait_for_exit(5s) == 0

    second = open_log()
    (keys, shown) =
      each(("", "Away: 1"), (entered("Ames back"), "Away: 0"), ("{up}\r!\r", "CORRECTED"))
    press(second, keys, shown)
    match each(0..4) {
      0 => second.signal(:kill)
      1 => scenarios.power_loss()
      2 => second.signal(:term)
      else => second.type_text("{close_key}{confirm_key}")
    }

    scenarios.wait(5s)
    if read_file("fire/report.txt") is some(text) {
      expect text == run_command("report fire").stdout
    } else {
      expect not keys.is_empty() and not saved_log().is_closed()
    }
  })
}

// --- Carrying on after a kill

test "after a kill, a hangup or a power cut, the log carries on with the same crew" with scenarios {
  on_machine(() => {
    write_file("boat.json", `{"crew": ["Ames", "Ruiz"]}`)
    first = open_log("--boat boat.json")
    press(first, "a\taboard barge\r", "Away: 1")
    match each(0..3) {
      0 => first.signal(:kill)
      1 => first.signal(:hup)
      else => scenarios.power_loss()
    }

    scenarios.wait(10m)
    second = open_log()
    expect screen(second).contains("10 min")
    press(second, "r\tashore\r", "Away: 2")
    expect saved_lines() == ["Ames aboard barge", "Ruiz ashore"]
  })
}

test "a stop with all is the same after a kill" with scenarios {
  on_machine(() => {
    write_file("boat.json", `{"crew": ["Ames", "Ruiz", "Cho"]}`)
    first = open_log("--boat boat.json")
    wait_until(1)
    first.type_text("@-30 pumps 1 and 2 on\r@-25 foam on\r@-10 Ames ashore\r")
    press(first, "All secured", "pump 1, pump 2, foam stopped")
    press(first, "\r", "Running: 0")
    printed = run_command("report fire").stdout
    expect printed.contains("09:01:00  All secured\n          [stopped pump 1, pump 2, foam]\n")
    first.signal(:kill)

    second = open_log()
    for text in ["stopped pump 1, pump 2, foam", "Running: 0", "Away: 1", "heard 10 min ago"] {
      expect screen(second).contains(text)
    }

    expect run_command("report fire").stdout == printed
  })
}

// --- A full disk

test "on a full disk it says so, goes on, and saves once there's room" with scenarios {
  on_machine(() => {
    program = open_log()
    set_disk_fault(:full)
    press(program, "one\rtwo\r", "NOT SAVED")
    press(program, close_key, "Close the log?")
    set_disk_fault(:ok)
    expect becomes_true(5s, () => not screen(program).contains("NOT SAVED"))
    expect saved_lines() == ["one", "two"]
  })
}

test "a signal saves what a full disk had refused, and leaves the log open" with scenarios {
  on_machine(() => {
    program = open_log()
    set_disk_fault(:full)
    press(program, "Ames ashore\r", "NOT SAVED")
    set_disk_fault(:ok)
    program.signal(each(:term, :hup))
    expect program.wait_for_exit(5s) is not none
    expect saved_lines() == ["Ames ashore"] and saved_log().closings.is_empty()
    expect read_file("fire/report.txt") is some(text)
      and text.contains("NOT CLOSED\nSTILL AWAY: Ames")
  })
}

test "a log that can't be saved by the end is printed" with scenarios {
  on_machine(() => {
    program = open_log()
    set_disk_fault(:full)
    program.type_text("hull breached\r{close_key}{confirm_key}")
    expect program.wait_for_exit(5s) == 1
    expect screen(program).contains("hull breached")
      and screen(program).contains("FIREBOAT LOG: fire")
  })
}

// --- Every fault, in each kind of change

// Whether the screen comes to show the text, with no warning that it isn't saved.
fn is_shown_as_saved(program: HostProcess, keys: Str, text: Str) -> Bool {
  program.type_text(keys)

  // Watching the screen of a program that has ended would use up the simulation's time for faults.
  _ = becomes_true(5s, () => program.exit_code() is not none or screen(program).contains(text))
  shown = screen(program)
  shown.contains(text) and not shown.contains("NOT SAVED") and not shown.contains(printed_report)
}

// Adds three lines, with faults in one. Each test's simulation has just one change, so that there's
// time to try every fault in it.
fn expect_shown_lines_outlast_power_cut(faulty: Int) {
  on_machine(() => {
    program = open_log()
    var shown = List<Text>()
    for number in 1..=3 {
      (line, count) = ("pump {number} on", "Running: {number}")
      is_shown = if number == faulty {
        simulate(() => is_shown_as_saved(program, entered(line), count))
      } else {
        is_shown_as_saved(program, entered(line), count)
      }

      if is_shown { shown.push(line) }
    }

    scenarios.power_loss()
    expect shown.size >= faulty - 1
    for line in shown { expect saved_lines().has(line) }
  })
}

test "whatever fails in the first line, those shown with no warning are kept" with scenarios {
  set_time_limit(120s)
  expect_shown_lines_outlast_power_cut(faulty: 1)
}

test "whatever fails in a middle line, those shown with no warning are kept" with scenarios {
  set_time_limit(120s)
  expect_shown_lines_outlast_power_cut(faulty: 2)
}

test "whatever fails in the last line, those shown with no warning are kept" with scenarios {
  set_time_limit(120s)
  expect_shown_lines_outlast_power_cut(faulty: 3)
}

fn expect_correction_is_whole(replay: Str = "") {
  on_machine(() => {
    program = open_with_ames_away()
    press(program, "{up}\r{clear_line}Ruiz ashore", "Ruiz away")
    is_shown = simulate(replay: replay, () => is_shown_as_saved(program, "\r", "CORRECTED"))

    // An editor that's still running has tried again by now. If a panic undid the key, the new
    // wording is still being typed.
    scenarios.wait(3s)
    is_owed = is_shown
      or program.exit_code() is none and not screen(program).contains("Correcting the line")
    scenarios.power_loss()
    [entry] = saved_log().entries else panic("a line was lost or added")
    wordings = entry.history().map(wording => wording.text)
    expect wordings == ["Ames ashore", "Ruiz ashore"] or not is_owed and wordings == ["Ames ashore"]
  })
}

test "whatever fails, a correction is kept whole or not at all, and so is the first wording"
    with scenarios {
  set_time_limit(120s)
  expect_correction_is_whole()
}

test "so it is if a signal cuts its save short, and the last try fails too" with scenarios {
  expect_correction_is_whole(replay: "sigterm(write, 1), error(Disk.write_at, 2, failed(other))")
}

const ended_by_sigterm = 143

fn expect_closing_loses_nothing(replay: Str = "") {
  on_machine(() => {
    program = open_with_ames_away()
    press(program, close_key, "1 STILL AWAY: Ames")
    exit_code = simulate(replay: replay, () => {
      program.type_text(confirm_key)
      program.wait_for_exit(5s)
    })

    scenarios.power_loss()
    expect saved_lines() == ["Ames ashore"]

    closings = saved_log().closings.map(closing => closing.still_away)
    expect closings == [["Ames"]] or exit_code != 0 and closings.is_empty()
    if read_file("fire/report.txt") is some(text) {
      // A signal writes the report of a log that's still open.
      expect not closings.is_empty() or exit_code == ended_by_sigterm
      expect text == run_command("report fire").stdout
    } else {
      expect exit_code != 0
    }
  })
}

test "whatever fails at closing, no line is lost, and exit code 0 means that all is saved"
    with scenarios {
  set_time_limit(120s)
  expect_closing_loses_nothing()
}

test "nor is one lost if a panic undoes the closing and a signal ends the program" with scenarios {
  expect_closing_loses_nothing(replay: "sigterm(write, 1), task_panic(Disk.unlink, 1)")
}

test "whatever fails as a log is started, it can be started again" with scenarios {
  set_time_limit(120s)
  on_machine(() => {
    write_file("boat.json", `{"crew": ["Ames"]}`)
    simulate(() => {
      first = start_command("log fire --boat boat.json", has_terminal: true)
      _ = is_shown_as_saved(first, "", "New line")
      first.signal(:kill)
    })

    press(open_log("--boat boat.json"), "a\tashore\r", "Away: 1")
    scenarios.power_loss()
    expect saved_lines() == ["Ames ashore"]
  })
}

test "whatever fails, what the next editor shows with no warning outlasts a power cut"
    with scenarios {
  set_time_limit(120s)
  on_machine(() => {
    first = open_with_ames_away()
    _ = simulate(() => is_shown_as_saved(first, entered("Ruiz ashore"), "Away: 2"))
    first.signal(:kill)

    is_shown = is_shown_as_saved(open_log(), "", "Away: 2")
    scenarios.power_loss()
    expect saved_lines() == ["Ames ashore", "Ruiz ashore"]
      or not is_shown and saved_lines() == ["Ames ashore"]
  })
}

// --- The folder, and who may change it

test "a second editor is refused while the first is open" with scenarios {
  on_machine(() => {
    first = open_log()
    second = run_command("log fire", has_terminal: true)
    expect second.exit_code == 1 and second.stderr.contains("already open")
    press(first, "pump 1 on\r", "Running: 1")
  })
}

test "a damaged log or a bad boat file is refused, and left alone" with scenarios {
  on_machine(() => {
    (file, message) = each(("fire/log.json", "is damaged"), ("fire/boat.json", "can't be used"))
    write_file(file, `{"shopping": []}`)
    result = run_command("log fire", has_terminal: true)
    expect result.exit_code == 1 and result.stderr.contains(message)
    expect read_file(file) == `{"shopping": []}`
  })
}

fn log_and_report(folder: Str) -> (Text?, Text?) {
  (read_file("{folder}/log.json"), read_file("{folder}/report.txt"))
}

// Logs a whole incident, and closes it.
fn log_other_incident(folder: Str) {
  program = start_command("log {folder}", has_terminal: true)
  press(program, "", "New line")
  program.type_text("Cho ashore\rpump 1 on\rCho back, all off\r{close_key}")
  expect program.wait_for_exit(5s) == 0
}

test "an editor whose folder is renamed saves there, and not in the next incident" with scenarios {
  on_machine(() => {
    first = open_log()
    press(first, "Ames ashore\rAmes back\r", "Ames back")
    io.rename("fire", "barge-fire")
    log_other_incident("fire")
    other = log_and_report("fire")

    first.type_text("Ruiz ashore\r{close_key}{confirm_key}")
    expect first.wait_for_exit(5s) == 0
    expect log_and_report("fire") == other
    expect saved_lines("barge-fire") == ["Ames ashore", "Ames back", "Ruiz ashore"]
    expect read_file("barge-fire/report.txt") is some(text) and text.contains("STILL AWAY: Ruiz")
    expect not screen(first).contains("fire/report.txt")
  })
}

type Swap = renamed | removed | link_moved

test "however its name goes to another incident, an editor leaves that one alone" with scenarios {
  set_time_limit(120s)
  on_machine(() => {
    swap = each(Swap.all)
    if swap is :link_moved {
      io.make_folders("barge-fire")
      file_details.make_symlink("barge-fire", "fire")
    }

    first = open_with_ames_away()
    log_other_incident("other")
    other = log_and_report("other")
    match swap {
      :renamed => io.rename("fire", "barge-fire")
      :removed => io.remove_tree("fire")
      :link_moved => io.remove("fire")
    }

    home = if each(false, true) {
      io.rename("other", "fire")
      "fire"
    } else {
      file_details.make_symlink("other", "fire")
      "other"
    }

    (keys, lines): (Str, List<Text>) = each(
      ("", ["Ames ashore"]),
      (entered("Ruiz ashore"), ["Ames ashore", "Ruiz ashore"]),
      ("{up}\r!\r", ["Ames ashore!"]),
    )
    first.type_text(keys)
    scenarios.wait(2s)
    expect screen(first).contains("NOT SAVED") == (swap is :removed and not keys.is_empty())

    is_closed = each(false, true)
    if is_closed { first.type_text("{close_key}{confirm_key}") } else { first.signal(:term) }
    exit_code = first.wait_for_exit(5s)
    expect log_and_report(home) == other
    expect not is_closed or exit_code == if swap is :removed { 1 } else { 0 }
    if swap is :removed {
      expect not is_closed or first.terminal_output().contains(printed_report)
    } else {
      expect saved_lines("barge-fire") == lines
    }
  })
}

test "a log.json that's a link is refused, and left alone" with scenarios {
  on_machine(() => {
    log_other_incident("fire")
    io.rename("fire/log.json", "fire/real.json")
    file_details.make_symlink("real.json", "fire/log.json")
    before = read_file("fire/real.json")
    result = run_command("log fire", has_terminal: true)
    expect result.exit_code == 1 and result.stderr.contains("it's a symbolic link")
    expect file_details.link_target("fire/log.json") == "real.json"
    expect read_file("fire/real.json") == before
  })
}

test "a boat.json that's a link is followed" with scenarios {
  on_machine(() => {
    write_file("fire/real.json", `{"crew": ["Ames"]}`)
    file_details.make_symlink("real.json", "fire/boat.json")
    press(open_log(), "a\tashore", "Ames away")
    expect file_details.link_target("fire/boat.json") == "real.json"
  })
}

// --- Settings that are refused

const dead_phrase_boat = `{"crew": ["Ames"], "back_phrases": ["back", "R.T.B."]}`

test "--boat refuses a phrase that can never count, and changes nothing" with scenarios {
  on_machine(() => {
    open_with_ames_away().signal(:kill)
    before = (read_file("fire/log.json"), read_file("fire/boat.json"))
    write_file("boat.json", dead_phrase_boat)
    result = run_command("log fire --boat boat.json")
    expect result.exit_code == 1 and result.stderr.contains("R.T.B.")
    expect (read_file("fire/log.json"), read_file("fire/boat.json")) == before
  })
}

test "an incident that already has such a phrase still opens" with scenarios {
  on_machine(() => {
    open_with_ames_away().signal(:kill)
    write_file("fire/boat.json", dead_phrase_boat)
    press(open_log(), "Ames back\r", "Away: 0")
  })
}

test "a crew name may have a period in it" with scenarios {
  on_machine(() => {
    write_file("boat.json", `{"crew": ["J. Smith", "St. John"]}`)
    program = open_log("--boat boat.json")
    press(program, "St. John ashore\r", "Away: 1")
    press(program, "St. John back\r", "Away: 0")
  })
}

test "a phrase of any kind and shape is accepted just if a line can use it" with scenarios {
  on_machine(() => {
    (field, name) = each(
      ("away_phrases", "Ames"),
      ("back_phrases", "Ames"),
      ("ok_phrases", "Ames"),
      ("start_phrases", "pump 2"),
      ("stop_phrases", "pump 2"),
    )
    piece =
      each("", ".", ",", "?", "!", ";", " - ", "-", "/", " (not ", " and ", " foam ", " Ames ")
    phrase = each("{piece}all set", "all{piece}set", "all set{piece}").trim()
    settings = "\{\"crew\": [\"Ames\"], \"{field}\": [\"{phrase}\"]}"
    effects = reading.effects_of("{name} {phrase}", Vocabulary(json.decode<Boat>(settings)))
    changed = match field {
      "away_phrases" | "start_phrases" => effects.opened
      "ok_phrases" => effects.checked_in
      else => effects.closed
    }

    counts = not changed.is_empty()

    write_file("boat.json", settings)
    said = run_command("log fire --boat boat.json").stderr
    expect said.contains(if counts { "can't use the terminal" } else { phrase })
  })
}

test "--boat says which limit or ok phrase it refuses" with scenarios {
  on_machine(() => {
    (settings, named) = each(
      (`{"check_minutes": 0}`, "check_minutes"),
      (`{"check_minutes": 121}`, "check_minutes"),
      (`{"check_minutes": 2.5}`, "check_minutes"),
      (`{"check_minutes": "10"}`, "check_minutes"),
      (`{"check_minutes": null}`, "check_minutes"),
      (`{"ok_phrases": ["back"]}`, `"back" is both an ok and a back phrase`),
    )
    write_file("boat.json", settings)
    result = run_command("log fire --boat boat.json", has_terminal: true)
    expect result.exit_code == 1 and result.stderr.contains(named)
    expect read_file("fire/boat.json") is none
  })
}

// --- Settings that change

test "new settings don't bring back someone whom the old ones sent away" with scenarios {
  on_machine(() => {
    first = open_log()
    press(first, "Ames ashore\rAmes home\r", "Ames home")
    first.signal(:kill)

    write_file("boat.json", `{"away_phrases": ["gone"], "back_phrases": ["home"]}`)
    second = open_log("--boat boat.json")
    expect screen(second).contains("Away: 1")
    press(second, "Ames home\r", "Away: 0")
  })
}

test "equipment that new settings leave out can still be stopped" with scenarios {
  on_machine(() => {
    first = open_log()
    press(first, "foam on\r", "Running: 1")
    first.type_text("{close_key}{confirm_key}")
    expect first.wait_for_exit(5s) == 0

    scenarios.wait(10m)
    write_file("boat.json", `{"equipment": ["pump"]}`)
    second = open_log("--boat boat.json")
    press(second, "foam off\r", "Running: 0")
    expect not screen(second).contains("not tracked")

    press(second, "generator on\r", `not tracked: "generator on"`)
    expect screen(second).contains("Running: 0")
    expect run_command("report fire").stdout
      .lines()
      .any(row => row.starts_with("foam ") and row.ends_with(" 10 min"))
  })
}

test "a default ok phrase gives way to a back phrase, after a restart too" with scenarios {
  on_machine(() => {
    settings = `{"crew": ["Ames"], "back_phrases": ["back", "accounted for"]}`
    write_file("boat.json", settings)
    first = open_log("--boat boat.json")
    press(first, "Ames ashore\r", "Away: 1")
    program = if each(false, true) {
      first.signal(:kill)

      // An incident that was begun before there were check-ins has no more in its settings.
      if each(false, true) { write_file("fire/boat.json", settings) }
      open_log()
    } else {
      first
    }

    press(program, "Ames ok", "Ames checked in")
    press(program, "\rAmes accounted for\r", "Away: 0")
  })
}

// Its limit is 10 minutes, and Ames was silent for 15.
fn close_after_silence() {
  write_file("boat.json", `{"check_minutes": 10}`)
  program = open_log("--boat boat.json")
  press(program, "@-15 Ames ashore\rAmes back\r", "Ames back")
  program.type_text(close_key)
  expect program.wait_for_exit(5s) == 0
}

test "the report has the incident's present limit, and one with an old limit is removed"
    with scenarios {
  on_machine(() => {
    close_after_silence()
    printed = run_command("report fire").stdout
    expect printed.contains("Overdue (limit 10 min)\nAmes")
    expect read_file("fire/report.txt") == printed

    open_log("--boat boat.json").signal(:kill)
    expect read_file("fire/report.txt") == printed

    write_file("boat.json", `{"check_minutes": 16}`)
    open_log("--boat boat.json").signal(:kill)
    expect read_file("fire/report.txt") is none
    expect not run_command("report fire").stdout.contains("Overdue")
  })
}

test "damaged settings don't keep the report from being printed, and --boat replaces them"
    with scenarios {
  on_machine(() => {
    close_after_silence()
    write_file("fire/boat.json", "damaged")
    result = run_command("report fire")
    expect result.exit_code == 0 and result.stdout.contains("Ames back")
    expect result.stderr.contains("default check_minutes")

    open_log("--boat boat.json").signal(:kill)
    expect run_command("report fire").stdout.contains("Overdue (limit 10 min)")
  })
}

// --- A log that an older program saved, or that was edited

// A line as the program saved it before there were check-ins.
fn old_entry(text: Str, clock: Str, opened: Str = "", unclear: Str = "") -> Text {
  moment = "\"2027-03-01T{clock}:00.000Z\""
  effects = "\{\"opened\":[{opened}],\"closed\":[],\"unclear\":[{unclear}]}"
  wording = "\{\"text\":\"{text}\",\"at\":{moment},\"written\":{moment},\"effects\":{effects}}"
  "\{\"original\":{wording},\"corrections\":[]}"
}

fn write_log(entries: [Text]) {
  write_file("fire/log.json", "\{\"entries\":[{entries.join(",")}],\"closings\":[]}")
}

test "lines that were saved before there were check-ins don't become any" with scenarios {
  on_machine(() => {
    ames = `{"subject":{"kind":"person","key":"ames"},"name":"Ames","detail":"ashore"}`
    entries = [
      old_entry("Ames ashore", "08:39", opened: ames),
      old_entry("Ames ok", "08:49"),
      old_entry("PAR", "08:54"),
    ]
    write_log(entries)
    write_file("fire/boat.json", `{"crew": ["Ames", "Ruiz", "Cho"]}`)
    program = open_log()
    expect screen(program).contains("OVERDUE, heard 21 min ago")
    expect not screen(program).contains("ROLL CALL")

    press(program, "Ames ok\r", "heard 0 min ago")
    expect not screen(program).contains("OVERDUE")
  })
}

test "an all that was saved before it could stop anything is still only flagged" with scenarios {
  on_machine(() => {
    pump = `{"subject":{"kind":"equipment","key":"pump 1"},"name":"pump 1","detail":"on"}`
    entries = [
      old_entry("pump 1 on", "08:46", opened: pump),
      old_entry("all pumps off", "08:56", unclear: `"all pumps off"`),
    ]
    write_log(entries)
    program = open_log()
    wait_until(1)
    expect screen(program).contains("Running: 1")

    press(program, "all pumps off\r", "Running: 0")
    expect screen(program).contains(`not tracked: "all pumps off"`)
    expect run_command("report fire").stdout
      .contains("Time running\npump 1  2027-03-01 08:46:00  to 09:01:00  15 min\n")
  })
}

test "a line break or an escape in an edited log doesn't reach the report" with scenarios {
  on_machine(() => {
    write_log([old_entry(`fire\nout\u001b[2J`, "08:39")])
    printed = run_command("report fire").stdout
    expect printed.contains("\n08:39:00  fire out [2J\n") and not printed.contains(escape)
  })
}
