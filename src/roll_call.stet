// A roll call of everyone who was away at its time.
import ./effects { Mention }
import ./log { Wording }

pub data RollCall {
  // The index of the line that called it, and that line's time.
  line: Size,
  at: Moment,
  called: Size,
  waiting: List<Mention>,
  // The time of the last answer that it needed.
  completed: Moment?,
}

pub fn RollCall.new(line: Size, at: Moment, take away: List<Mention>) -> RollCall {
  completed = if away.is_empty() { some(at) } else { none }
  RollCall { line, at, called: away.size, waiting: away, completed }
}

pub fn RollCall.answered(self) -> Int { @called - @waiting.size }

// Takes the check-ins and returns of a later line as answers.
pub fn RollCall.hear(edit self, wording: Wording) {
  if @waiting.is_empty() { return }

  answers = wording.effects.checked_in + wording.effects.closed
  @waiting.retain(person => not answers.any(answer => answer.subject == person.subject))
  if @waiting.is_empty() { @completed = wording.at }
}
