// What each boat sets for itself: its crew, its equipment, its phrases and its limit on silence.
import json { Json }
import ./words { Term }

type Name = Text where words.split(it).size > 0, "can't be blank"

type CheckMinutes = Int where 1 <= it <= 120

const default_ok_phrases: List<Text> = ["ok", "okay", "accounted for", "checked in"]

pub data Boat {
  crew: List<Name> = [],
  equipment: List<Name> = [
    "pump", "monitor", "bow monitor", "stern monitor", "foam", "generator", "dewatering pump",
  ],
  away_phrases: List<Name> = [
    "aboard", "boarded", "boarding", "ashore", "off boat", "off the boat", "on pier", "on dock",
    "in skiff", "in water", "in the water", "overboard",
  ],
  back_phrases: List<Name> = ["back", "back aboard", "back on board", "returned", "recovered"],
  // These stay none if they're left out, since the defaults depend on the other phrases.
  ok_phrases: List<Name>? = none,
  start_phrases: List<Name> = ["on", "back on", "started", "running"],
  stop_phrases: List<Name> = ["off", "stopped", "secured", "shut down"],
  check_minutes: CheckMinutes = 20,
}

pub Boat is Json { null_is_none = false }

pub fn Boat.is_overdue(self, silence: Duration) -> Bool { silence >= 1m * @check_minutes }

pub fn Boat.given_ok_phrases(self) -> List<Name> { @ok_phrases else [] }

// A default gives way to the boat's own phrases. Its names need no such care, since no phrase is
// looked for in one.
pub fn Boat.usable_ok_phrases(self) -> List<Text> {
  if @ok_phrases is some(given) { return given }
  default_ok_phrases.filter(
    phrase => not is_among(phrase, @back_phrases) and not has_any(phrase, @away_phrases)
  )
}

fn is_among(phrase: Str, others: [Name]) -> Bool {
  others.any(other => Term(other).keys == Term(phrase).keys)
}

fn has_any(phrase: Str, others: [Name]) -> Bool {
  (all, terms) = (words.split(phrase), others.map(other => Term(other)))
  for at in 0..all.size {
    if words.longest_match(all[at..], terms) is not none { return true }
  }

  false
}

pub data ConflictingPhrase { phrase: Text, meanings: LogLine }

pub ConflictingPhrase is Shown {
  fn text(self) -> LogLine { "{@phrase} is both {@meanings} phrase" }
}

// An unknown field is refused, since a misspelled one would silently leave the default in force.
pub fn Boat.from_json(source: [u8]) -> Boat {
  boat = json.decode_strict<Boat>(source)
  refuse_overlap(boat.away_phrases, boat.back_phrases, "an opening and a closing")
  refuse_overlap(boat.start_phrases, boat.stop_phrases, "an opening and a closing")
  refuse_overlap(boat.given_ok_phrases(), boat.away_phrases, "an ok and an away")
  refuse_overlap(boat.given_ok_phrases(), boat.back_phrases, "an ok and a back")
  boat
}

fn refuse_overlap(phrases: [Name], others: [Name], meanings: LogLine) {
  for phrase in phrases {
    if is_among(phrase, others) { fail ConflictingPhrase { phrase, meanings } }
  }
}

pub fn Boat.to_json(self) -> Text { json.pretty(json.encode(self)) + "\n" }

test "a field that's left out keeps its default" {
  expect Boat.from_json(`{"crew": ["Ames"]}`) == Boat { crew: ["Ames"] }
  expect Boat.from_json(Boat {}.to_json()) == Boat {}
}

test "a misspelled field, a blank name and a phrase with opposite meanings are refused" {
  expect Boat.from_json(`{"crews": []}`) fails json.Error { .. }
  expect Boat.from_json(`{"crew": [" "]}`) fails json.Error { .. }
  expect Boat.from_json(`{"back_phrases": ["Aboard"]}`) fails ConflictingPhrase {
    phrase: "aboard",
    ..,
  }

  expect Boat.from_json(`{"start_phrases": ["off"]}`) fails ConflictingPhrase { phrase: "off", .. }
}

test "an ok phrase can't be an away or a back phrase too, but a default one can" {
  expect Boat.from_json(`{"ok_phrases": ["Back"]}`) fails ConflictingPhrase { phrase: "Back", .. }
  expect Boat.from_json(`{"ok_phrases": ["ashore"]}`) fails ConflictingPhrase { .. }
  expect Boat.from_json(`{"ok_phrases": null}`) fails json.Error { .. }
  expect Boat.from_json(`{"back_phrases": ["okay"], "away_phrases": ["checked in"]}`)
      .usable_ok_phrases()
    == ["ok", "accounted for"]
}

const example: [u8] = embed "../boat.example.json"

test "the example has the defaults" {
  boat = Boat.from_json(example)
  expect Boat { ..boat, crew: [], ok_phrases: none } == Boat {}
  expect boat.given_ok_phrases() == Boat {}.usable_ok_phrases()
}
