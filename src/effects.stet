// What a line does: whom it sends away, brings back or checks in, what it starts or stops, and
// whether it calls the roll.
import unicode
import ./words { Term, is_number }

pub table Kind | when_open: Str | when_closed: Str {
  person       | "away"         | "back"
  equipment    | "running"      | "stopped"
}

// Someone or something that's tracked. The key is its name without regard to case.
pub data Subject { kind: Kind, key: Text }

// `detail` says where or how, as in "aboard barge".
pub data Mention { subject: Subject, name: Text, detail: Text = "" }

pub fn Mention.new(kind: Kind, name: Str, detail: Str = "") -> Mention {
  Mention { subject: Subject { kind, key: unicode.name_key(name) }, name, detail }
}

pub spec fn mentions(list: [Mention], subject: Subject) -> Bool {
  any mention in list { mention.subject == subject }
}

// What a stop with "all" is about: the equipment of one name, or with no name, all of it. A line
// in an older log takes the name only as it's spelled.
pub data Group { name: Text?, ignores_plural: Bool = false }

fn Group.spellings(self, name: Str) -> List<Text> {
  if @ignores_plural { words.singular_and_plural(name) } else { [name] }
}

// The name's words are the last of the subject's, or the last before a number that ends them.
pub spec fn is_of_kind(subject: Subject, name: Str) -> Bool {
  (own, wanted) = (Term(subject.key).keys, Term(name).keys)
  any end in wanted.size..=own.size {
    own[end - wanted.size..end] == wanted
      and (end == own.size or end == own.size - 1 and own[end].get(0) is some('0'..='9'))
  }
}

pub fn Group.has(self, subject: Subject) -> Bool {
  // It never has a person, or equipment of another kind, and it has all the rest.
  claim result
    == (subject.kind is :equipment
      and if @name is some(name) {
        any spelling in @spellings(name) { is_of_kind(subject, spelling) }
      })

  if subject.kind is :person { return false }

  name = @name else return true
  @spellings(name).any(spelling => ends_with_name(subject, spelling))
}

fn ends_with_name(subject: Subject, name: Str) -> Bool {
  claim result == is_of_kind(subject, name)

  ending = Term(name).keys
  keys = Term(subject.key).keys
  keys.ends_with(ending)
    or keys.last() is some(last) and is_number(last) and keys[..keys.size - 1].ends_with(ending)
}

// What's closed takes effect before what's opened, as in "Ames back; Ames aboard tug".
// What a stopped group has in it depends on what's running at that place in the event order.
// `unclear` has the clauses that look as if they should have changed something, and didn't.
pub data Effects {
  opened: List<Mention> = [],
  closed: List<Mention> = [],
  stopped_groups: List<Group> = [],
  checked_in: List<Mention> = [],
  calls_roll: Bool = false,
  unclear: List<Text> = [],
}

pub fn Effects.is_empty(self) -> Bool {
  @opened.is_empty() and not @reassures() and not @calls_roll
}

// Whether it has a return, a check-in or a stop. Those mustn't be taken on a guess.
pub fn Effects.reassures(self) -> Bool {
  not @closed.is_empty() or not @stopped_groups.is_empty() or not @checked_in.is_empty()
}

// A person is closed only by name.
pub spec fn Effects.closes(self, subject: Subject) -> Bool {
  opaque
  mentions(@closed, subject)
    or subject.kind is :equipment
      and not mentions(@opened, subject)
      and any group in @stopped_groups { group.has(subject) }
}

// Whether its "all" is about that. It leaves out what the same line starts.
pub fn Effects.groups_cover(self, subject: Subject) -> Bool {
  @stopped_groups.any(group => group.has(subject))
    and not @opened.any(mention => mention.subject == subject)
}

// Adds what its "all" stopped to what it closes by name.
pub fn Effects.spelled_out(self, by_all: [Mention]) -> Effects {
  claim every subject: Subject {
    mentions(result.closed, subject) == (mentions(@closed, subject) or mentions(by_all, subject))
  }

  Effects { ..self, closed: left_out(@closed, by_all) + by_all }
}

// Leaves out the returns, check-ins and stops of these. A check-in still counts for someone whom
// the same line sends away.
pub fn Effects.without_unmatched(self, unmatched: [Mention]) -> Effects {
  Effects {
    ..self,
    closed: left_out(@closed, unmatched),
    checked_in: left_out(@checked_in, left_out(unmatched, @opened)),
  }
}

// What this does, and the other doesn't.
pub fn Effects.without(self, other: Effects) -> Effects {
  Effects {
    opened: left_out(@opened, other.opened),
    closed: left_out(@closed, other.closed),
    stopped_groups: @stopped_groups.filter(group => not other.stopped_groups.has(group)),
    checked_in: left_out(@checked_in, other.checked_in),
    calls_roll: @calls_roll and not other.calls_roll,
  }
}

fn left_out(list: [Mention], others: [Mention]) -> List<Mention> {
  list.filter(mention => not others.any(other => other.subject == mention.subject))
}

// Keeps the later mention of anyone who is named twice.
pub fn Effects.merge(edit self, other: Effects) {
  claim every mention in @closed { (old @closed).has(mention) or other.closed.has(mention) }
  claim if other.closed.is_empty() { @closed == old @closed }
  claim every group in @stopped_groups {
    (old @stopped_groups).has(group) or other.stopped_groups.has(group)
  }

  claim if other.stopped_groups.is_empty() { @stopped_groups == old @stopped_groups }
  claim every mention in @checked_in {
    (old @checked_in).has(mention) or other.checked_in.has(mention)
  }

  claim if other.checked_in.is_empty() { @checked_in == old @checked_in }
  claim every subject: Subject {
    mentions(@opened, subject)
      == (mentions(old @opened, subject) or mentions(other.opened, subject))
  }

  claim every subject: Subject {
    mentions(@closed, subject)
      == (mentions(old @closed, subject) or mentions(other.closed, subject))
  }

  for mention in other.opened { add_once(edit @opened, mention) }
  for mention in other.closed { add_once(edit @closed, mention) }
  for group in other.stopped_groups { _ = @stopped_groups.push_unique(group) }
  for mention in other.checked_in { add_once(edit @checked_in, mention) }
}

fn add_once(edit list: List<Mention>, take mention: Mention) {
  list.retain(earlier => earlier.subject != mention.subject)
  list.push(mention)
}
