// A committed line that's being reworded.
import unicode
import zone { Zone }
import extra/tui { Editor }
import ./backdating
import ./draft { Pending, Start }
import ./effects { mentions }
import ./incident { Incident }
import ./log { Wording }
import ./reading
import ./saved_meaning
import ./tokens { Vocabulary }
import ./words

pub type Correction {
  pub readonly index: Size,
  pub readonly standing: Wording,
  pub editor: Editor,
  // Its stamp is the latest time that the line can be moved to.
  pub readonly begun: Start,
  vocabulary: Vocabulary,
}

pub fn Correction.new(incident: Incident, index: Size, now: Moment) -> Correction {
  claim result.index == index and result.standing == incident.log.entries[index].current()
  claim result.editor.text() == result.standing.text

  standing = incident.log.entries[index].current()
  Correction {
    index,
    standing,
    editor: Editor.with_text(standing.text, []),
    begun: Start(incident.log, now),
    vocabulary: incident.vocabulary_without(index),
  }
}

// What Enter would commit, or none if nothing has been changed. The line keeps its time unless it
// states another, and an empty line strikes it out.
pub fn Correction.pending(self, local: Zone, now: Moment) -> Pending? {
  claim if succeeds and result is some(Pending { wording, .. }) {
    wording.written == now
      and (wording.at == @standing.at or wording.at <= @begun.stamp)
      and (wording.effects == reading.effects_of(wording.text, @vocabulary)
        or wording.text == @standing.text and wording.effects == @standing.effects)
  }

  // If its words are left alone, the line still does all that it did.
  claim if succeeds and result is some(Pending { wording, .. }) and wording.text == @standing.text {
    every mention in @standing.effects.opened { mentions(wording.effects.opened, mention.subject) }
      and every mention in @standing.effects.closed {
        mentions(wording.effects.closed, mention.subject)
      }
      and every group in @standing.effects.stopped_groups {
        wording.effects.stopped_groups.has(group)
      }
      and every mention in @standing.effects.checked_in {
        mentions(wording.effects.checked_in, mention.subject)
      }
      and (wording.effects.calls_roll or not @standing.effects.calls_roll)
  }

  // A rewording with no @ is never refused or dropped, and doesn't move the line.
  spec typed = unicode.trim(words.one_line(@editor.text()))
  claim if not typed.starts_with("@") {
    succeeds
      and if result is some(Pending { wording, .. }) {
        wording.text == typed and wording.at == @standing.at
      } else {
        typed == @standing.text
      }
  }

  (stated, text) = backdating.split_time(words.one_line(@editor.text()), @begun.stamp, local)
  reread = reading.effects_of(text, @vocabulary)
  keeps_meaning = text == @standing.text and saved_meaning.is_kept(@standing, reread, @vocabulary)
  wording = Wording {
    ..@standing,
    text,
    at: stated.moment() else @standing.at,
    written: now,
    effects: if keeps_meaning { @standing.effects } else { reread },
  }

  if Wording { ..@standing, written: now } == wording { return none }
  Pending { wording, stated, begun: @begun }
}
