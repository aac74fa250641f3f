// A roll call of everyone who was away at its time.
import ./effects { Mention, Subject, mentions }
import ./log { Wording }

pub data RollCall {
  // The index of the line that called it, and that line's time.
  line: Size,
  at: Moment,
  called: Size,
  waiting: List<Mention>,
  // The time of the last answer that it needed.
  completed: Moment?,
}

pub fn RollCall.new(line: Size, at: Moment, take away: List<Mention>) -> RollCall {
  completed = if away.is_empty() { some(at) } else { none }
  RollCall { line, at, called: away.size, waiting: away, completed }
}

pub fn RollCall.answered(self) -> Int { @called - @waiting.size }

pub spec fn is_answered_by(wording: Wording, before: RollCall, after: RollCall) -> Bool {
  after.line == before.line
    and after.at == before.at
    and after.waiting.size <= before.waiting.size
    and every subject: Subject {
      mentions(after.waiting, subject)
        == (mentions(before.waiting, subject)
          and not mentions(wording.effects.checked_in, subject)
          and not mentions(wording.effects.closed, subject))
    }
    and after.completed
      == if after.waiting.is_empty() and not before.waiting.is_empty() {
        some(wording.at)
      } else {
        before.completed
      }
}

// Takes the check-ins and returns of a later line as answers.
pub fn RollCall.hear(edit self, wording: Wording) {
  claim is_answered_by(wording, old self, self)

  if @waiting.is_empty() { return }

  answers = wording.effects.checked_in + wording.effects.closed
  @waiting.retain(person => not answers.any(answer => answer.subject == person.subject))
  if @waiting.is_empty() { @completed = wording.at }
}
