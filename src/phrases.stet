// Checks the boat's phrases by reading a line with each, so that this can't disagree with the
// reader.
import ./boat { Boat }
import ./reading
import ./tokens { Meaning, Vocabulary }
import ./words

// These are made up, since a boat may list no crew or equipment.
const person = "Anyone0"
const item = "anything0"

pub fn find_unusable(boat: Boat) -> Text? {
  vocabulary =
    Vocabulary(Boat { ..boat, crew: boat.crew + [person], equipment: boat.equipment + [item] })
  ok_phrases = boat.given_ok_phrases()
  for (meaning, phrases) in [
    (Meaning.away, boat.away_phrases[..]),
    (Meaning.back, boat.back_phrases[..]),
    (Meaning.ok, ok_phrases[..]),
    (Meaning.start, boat.start_phrases[..]),
    (Meaning.stop, boat.stop_phrases[..]),
  ] {
    for phrase in phrases {
      if not can_count(phrase, meaning, vocabulary) { return phrase }
    }
  }

  none
}

// Whether it counts right after a name, in a line that says nothing else. The line mustn't count
// just by a shorter phrase, as it would with "pump off".
fn can_count(phrase: Str, meaning: Meaning, vocabulary: Vocabulary) -> Bool {
  name = if meaning.kind is :person { "{person}" } else { "{item} 1" }
  line = words.one_line("{name} {phrase}")
  effects = reading.effects_of(line, vocabulary)
  changed = match meaning {
    :away | :start => effects.opened[..]
    :back | :stop => effects.closed[..]
    :ok => effects.checked_in[..]
  }

  changed.any(mention => mention.name == name)
    and vocabulary.tokenize(line).get(1) is some(next)
    and next.begins(meaning)
}

expect find_unusable(Boat {}) is none
expect find_unusable(Boat { equipment: [], away_phrases: ["O.B."], stop_phrases: ["0"] }) is none
expect find_unusable(Boat { stop_phrases: ["off", "pump off"] }) == "pump off"
expect find_unusable(Boat { ok_phrases: ["all good", "safe aboard", "O.K."] }) == "O.K."
expect find_unusable(Boat { crew: ["Ok", "Okay"] }) is none
expect find_unusable(Boat { crew: ["Ok"], ok_phrases: ["ok"] }) == "ok"
