import ./effects { Effects }

fn minute(count: Int) -> Moment { Moment.epoch() + 1m * count }

fn line(at: Int, opened: [Str] = [], closed: [Str] = [], place: Str = "") -> Wording {
  effects = Effects {
    opened: opened.map(name => Mention(:person, name, place)),
    closed: closed.map(name => Mention(:person, name)),
  }

  Wording { text: "line", at: minute(at), written: minute(99), effects }
}

fn log_of(lines: [Wording]) -> Log {
  var log = Log.new()
  for wording in lines { log.add(wording) }
  log
}

fn away(log: Log) -> List<(Text, Moment)> {
  Status.of(log).open_spells(:person).map(spell => (spell.mention.name, spell.since))
}

test "only those who came back leave the list, however their names are capitalized" {
  log = log_of([
    line(1, opened: ["Ruiz", "Ames"]),
    line(2, opened: ["Cho"]),
    line(3, closed: ["AMES"]),
  ])
  expect away(log) == [("Ruiz", minute(1)), ("Cho", minute(2))]
  expect Status.of(log).open_spells(:equipment).is_empty()
}

test "a move changes the place and keeps the time" {
  log = log_of([
    line(1, opened: ["Ames"], place: "barge"),
    line(7, opened: ["Ames"], place: "pier"),
  ])
  heard = Contact { line: 0, at: minute(1) }
  expect Status.of(log).open_spells(:person)
    == [Spell { mention: Mention(:person, "Ames", "pier"), since: minute(1), heard }]
}

test "a backdated departure is matched with a return that was typed first" {
  var log = log_of([line(9, closed: ["Ames"])])
  expect Status.of(log).outcome(0) == Outcome { unmatched: [Mention(:person, "Ames")] }

  log.add(line(2, opened: ["Ames"]))
  status = Status.of(log)
  expect status.open.is_empty() and status.outcomes.is_empty()
  expect status.ended.map(ended => ended.until - ended.spell.since) == [7m]
}

test "a backdated return doesn't cancel a later departure" {
  log = log_of([line(1, opened: ["Ames"]), line(8, opened: ["Ames"]), line(4, closed: ["Ames"])])
  expect away(log) == [("Ames", minute(8))]
}

test "correcting a return to another name puts the first one back on the list" {
  var log = log_of([line(1, opened: ["Ames", "Ruiz"]), line(5, closed: ["Ames"])])
  log.correct(1, line(5, closed: ["Ruiz"]))
  expect away(log) == [("Ames", minute(1))]
}

type Name = ames | ruiz
type Minute = Int where 0 <= it <= 4
data Step { name: Name, leaves: Bool, at: Minute, corrects: u8? }

test "who is away, and each spell that ended, agree with a walk through the minutes" (
  steps: List<Step>,
) {
  var log = Log.new(), standing = List<Step>()
  for step in steps {
    names = [step.name.name]
    wording = if step.leaves { line(step.at, opened: names) } else { line(step.at, closed: names) }
    if step.corrects is some(index) and index < standing.size {
      log.correct(Size(index), wording)
      standing[index] = step
    } else {
      log.add(wording)
      standing.push(step)
    }
  }

  var expected = Map<Text, Moment>(), ended = List<(Text, Moment, Moment)>()
  for at in 0..=4 {
    for step in standing.filter(step => step.at == at) {
      if step.leaves {
        _ = expected.get_or_insert(step.name.name, minute(at))
      } else if expected.swap_remove(step.name.name) is some(since) {
        ended.push((step.name.name, since, minute(at)))
      }
    }
  }

  expect Map.of_pairs(away(log)) == expected
  expect Status.of(log).ended.map(each => (each.spell.mention.name, each.spell.since, each.until))
    == ended
}
