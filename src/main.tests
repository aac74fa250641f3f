// These tests run the real main on a simulated machine.
import json
import extra/tui
import server/scenarios {
  HostProcess, becomes_true, read_file, run_command, set_disk_fault, start_command, write_file,
}
import ./log

fn on_machine(scene: fn()) { scenarios.run(main, autostart: false, scene) }

fn screen(program: HostProcess) -> Text {
  var pane = tui.Pane.new(80, 24, 0)
  _ = pane.push(program.terminal_output().bytes)
  pane.frame(0).text()
}

// Types the keys, and waits for the screen to show the text.
fn press(program: HostProcess, keys: Str, expected: Str) {
  program.type_text(keys)
  expect becomes_true(5s, () => screen(program).contains(expected))
}

fn open_log(options: Str = "") -> HostProcess {
  program = start_command("log fire {options}", has_terminal: true)
  press(program, "", "New line")
  program
}

fn saved_lines() -> List<Text> {
  saved = json.decode<log.Log>(read_file("fire/log.json") else panic("there's no log"))
  saved.entries.map(entry => entry.current().text)
}

test "Ctrl-C warns too, and the program ends once the warning is accepted" with scenarios {
  on_machine(() => {
    program = open_log()
    press(program, "Ames aboard barge\r\x03", "1 STILL AWAY: Ames")
    program.type_text("y")
    expect program.wait_for_exit(5s) == 0
  })
}

test "it says so if there's no terminal" with scenarios {
  on_machine(() => {
    result = run_command("log fire")
    expect result.exit_code == 1 and result.stderr.contains("can't use the terminal")
  })
}

test "after a kill, a hangup or a power cut, the log carries on with the same crew" with scenarios {
  on_machine(() => {
    write_file("boat.json", `{"crew": ["Ames", "Ruiz"]}`)
    first = open_log("--boat boat.json")
    press(first, "a\taboard barge\r", "Away: 1")
    match each(0..3) {
      0 => first.signal(:kill)
      1 => first.signal(:hup)
      else => scenarios.power_loss()
    }

    scenarios.wait(10m)
    second = open_log()
    expect screen(second).contains("10 min")
    press(second, "r\tashore\r", "Away: 2")
    expect saved_lines() == ["Ames aboard barge", "Ruiz ashore"]
  })
}

test "a second editor is refused while the first is open" with scenarios {
  on_machine(() => {
    first = open_log()
    second = run_command("log fire", has_terminal: true)
    expect second.exit_code == 1 and second.stderr.contains("already open")
    press(first, "pump 1 on\r", "Running: 1")
  })
}

test "on a full disk it says so, goes on, and saves once there's room" with scenarios {
  on_machine(() => {
    program = open_log()
    set_disk_fault(:full)
    press(program, "one\rtwo\r", "NOT SAVED")
    press(program, "\x11", "Close the log?")
    set_disk_fault(:ok)
    expect becomes_true(5s, () => not screen(program).contains("NOT SAVED"))
    expect saved_lines() == ["one", "two"]
  })
}

test "a damaged log or a bad boat file is refused, and left alone" with scenarios {
  on_machine(() => {
    (file, message) = each(("fire/log.json", "is damaged"), ("fire/boat.json", "can't be used"))
    write_file(file, `{"shopping": []}`)
    result = run_command("log fire", has_terminal: true)
    expect result.exit_code == 1 and result.stderr.contains(message)
    expect read_file(file) == `{"shopping": []}`
  })
}

test "closing writes the report, and a late line is in the next one" with scenarios {
  on_machine(() => {
    first = open_log()
    first.type_text("Ames aboard barge\r\x11y")
    expect first.wait_for_exit(5s) == 0
    expect read_file("fire/report.txt") is some(text) and text.contains("STILL AWAY: Ames")

    scenarios.wait(30m)
    second = open_log()
    press(second, "@-10 Ames back\r", "Away: 0")
    expect run_command("report fire").stdout.contains("NOT CLOSED")

    second.type_text("\x11")
    expect second.wait_for_exit(5s) == 0
    printed = run_command("report fire").stdout
    expect read_file("fire/report.txt") == printed and not printed.contains("STILL AWAY")
    expect printed.contains(each("[BACKDATED", "20 min", "were away: Ames", "Closed again"))
  })
}

test "a log that can't be saved by the end is printed" with scenarios {
  on_machine(() => {
    program = open_log()
    set_disk_fault(:full)
    program.type_text("hull breached\r\x11y")
    expect program.wait_for_exit(5s) == 1
    expect screen(program).contains("hull breached")
      and screen(program).contains("FIREBOAT LOG: fire")
  })
}

test "there's no report without a log" with scenarios {
  on_machine(() => {
    result = run_command("report fire")
    expect result.exit_code == 1 and result.stderr.contains("there's no log in fire")
  })
}

test "whatever fails, a line that was shown with no warning outlasts a power cut" with scenarios {
  set_time_limit(120s)
  on_machine(() => {
    program = open_log()
    var shown = List<Text>()
    simulate(
      () => for number in 1..=3 {
        program.type_text("pump {number} on\r")
        is_shown = becomes_true(5s, () => screen(program).contains("Running: {number}"))
        if is_shown and not screen(program).contains("NOT SAVED") { shown.push("pump {number} on") }
      }
    )

    scenarios.power_loss()
    for line in shown { expect saved_lines().has(line) }
  })
}
