// What each boat sets for itself: its crew, its equipment and its phrases.
import json { Json }
import ./words { Term }

type Name = Text where words.split(it).size > 0, "can't be blank"

const default_ok_phrases: List<Text> = ["ok", "okay", "accounted for", "checked in"]

pub data Boat is Json {
  crew: List<Name> = [],
  equipment: List<Name> = [
    "pump", "monitor", "bow monitor", "stern monitor", "foam", "generator", "dewatering pump",
  ],
  away_phrases: List<Name> = [
    "aboard", "boarded", "boarding", "ashore", "off boat", "off the boat", "on pier", "on dock",
    "in skiff", "in water", "in the water", "overboard",
  ],
  back_phrases: List<Name> = ["back", "back aboard", "back on board", "returned", "recovered"],
  start_phrases: List<Name> = ["on", "back on", "started", "running"],
  stop_phrases: List<Name> = ["off", "stopped", "secured", "shut down"],
}

// Each gives way to the boat's own phrases. A name needs no such care, since no phrase is looked
// for in one.
pub fn Boat.usable_ok_phrases(self) -> List<Text> {
  default_ok_phrases.filter(
    phrase => not is_among(phrase, @back_phrases) and not has_any(phrase, @away_phrases)
  )
}

fn is_among(phrase: Str, others: [Name]) -> Bool {
  others.any(other => Term(other).keys == Term(phrase).keys)
}

fn has_any(phrase: Str, others: [Name]) -> Bool {
  (all, terms) = (words.split(phrase), others.map(other => Term(other)))
  for at in 0..all.size {
    if words.longest_match(all[at..], terms) is not none { return true }
  }

  false
}

pub data ConflictingPhrase { phrase: Text }

pub ConflictingPhrase is Shown {
  fn text(self) -> LogLine { "{@phrase} is both an opening and a closing phrase" }
}

// An unknown field is refused, since a misspelled one would silently leave the default in force.
pub fn Boat.from_json(source: [u8]) -> Boat {
  boat = json.decode_strict<Boat>(source)
  refuse_overlap(boat.away_phrases, boat.back_phrases)
  refuse_overlap(boat.start_phrases, boat.stop_phrases)
  boat
}

fn refuse_overlap(opening: [Name], closing: [Name]) {
  for phrase in opening {
    if is_among(phrase, closing) { fail ConflictingPhrase { phrase } }
  }
}

pub fn Boat.to_json(self) -> Text { json.pretty(json.encode(self)) + "\n" }

test "a field that's left out keeps its default" {
  expect Boat.from_json(`{"crew": ["Ames"]}`) == Boat { crew: ["Ames"] }
  expect Boat.from_json(Boat {}.to_json()) == Boat {}
}

test "a misspelled field, a blank name and a phrase with opposite meanings are refused" {
  expect Boat.from_json(`{"crews": []}`) fails json.Error { .. }
  expect Boat.from_json(`{"crew": [" "]}`) fails json.Error { .. }
  expect Boat.from_json(`{"back_phrases": ["Aboard"]}`) fails ConflictingPhrase { phrase: "aboard" }
  expect Boat.from_json(`{"start_phrases": ["off"]}`) fails ConflictingPhrase { phrase: "off" }
}

const example: [u8] = embed "../boat.example.json"

test "the example has the defaults" {
  expect Boat { ..Boat.from_json(example), crew: [] } == Boat {}
}
