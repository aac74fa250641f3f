// What a line did at its place in event order. Its effects are only what it says, and are fixed
// when it's committed. This depends on what was open then, so a backdated line can change it.
import ./effects { Effects, Mention }

pub data Outcome {
  // The running equipment that its groups covered, in the panel's order.
  stopped_by_all: List<Mention> = [],
  // Its returns, check-ins and stops by name that found nothing open.
  unmatched: List<Mention> = [],
}

// The line's effects, with what "all" stopped named, and without those that changed nothing.
pub fn Outcome.done(self, effects: Effects) -> Effects {
  effects.spelled_out(@stopped_by_all).without_unmatched(@unmatched)
}
