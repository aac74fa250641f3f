// Whether a line keeps the meaning that it was saved with, if a correction leaves its words alone.
//
// The same words may mean more now that a visitor is known, and the line then takes that meaning.
// But it mustn't lose anything to new settings, or gain anything from a newer program.
import ./effects { Effects }
import ./log { Wording }
import ./reading
import ./tokens { Vocabulary }
import ./words

// `reread` is what its words would mean if they were typed now.
pub fn is_kept(saved: Wording, reread: Effects, vocabulary: Vocabulary) -> Bool {
  would_lose = not saved.effects.without(reread).is_empty()
  gained = reread.without(saved.effects)
  would_lose or OlderForm.all.any(form => form.fits(saved, gained, vocabulary))
}

// The words that an older program read as doing less.
type OlderForm = unspaced_note | par | check_in | all_stop | short_with

// A log doesn't say which program saved a line, so this goes by what the line would gain.
fn OlderForm.fits(self, saved: Wording, gained: Effects, vocabulary: Vocabulary) -> Bool {
  match self {
    // A note's # once needed no space after it, so "#Ames back" did nothing and had no flag.
    :unspaced_note => saved.text.starts_with("#") and saved.effects == Effects {}

    // A lone PAR calls the roll under any settings, so one that didn't is from before roll calls.
    :par => gained.calls_roll

    // A check-in that was only refused has a flag. One from before there were check-ins has none.
    :check_in => not gained.checked_in.is_empty()
      and reading.effects_of_flagged(saved.effects, vocabulary)
        .all(alone => alone.checked_in.is_empty())

    // An "all" that stopped nothing was flagged, whether it was refused or came before there were
    // such stops, so each is taken for an old one. So is one that took its name only as spelled.
    :all_stop => not gained.stopped_groups.is_empty()

    // "w/" was once two words, so "Ames ashore w/ Ruiz" sent only Ames away, and flagged Ruiz.
    :short_with => not gained.opened.is_empty() and has_short_with(saved.text)
  }
}

fn has_short_with(text: Str) -> Bool {
  words.split(text).any(word => words.is_short_with(text[word.start..word.end]))
}
