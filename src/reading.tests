import ./boat { Boat }

const crew = Boat { crew: ["Ames", "Ruiz", "Cho", "De La Cruz"] }

// Writes the effects as "-closed *group =checked_in +opened ?unclear".
fn outcome(text: Str, boat: Boat = crew) -> Text {
  effects = effects_of(text, Vocabulary(boat))
  closed = effects.closed.map(mention => "-{mention.name}")
  groups = effects.stopped_groups.map(group => "*{group.name else ""}")
  checked_in = effects.checked_in.map(mention => "={mention.name}")
  opened = effects.opened.map(mention => "+{mention.name}")
  (closed + groups + checked_in + opened + effects.unclear.map(clause => "?{clause}")).join(" ")
}

table Part  | text: Str {
  ames      | "Ames"
  ruiz      | "ruiz"
  visitor   | "Diaz"
  pump      | "pump 2"
  number    | "3"
  joiner    | "and"
  comma     | ","
  semicolon | ";"
  away      | "aboard"
  back      | "back"
  on        | "on"
  off       | "off"
  other     | "not"
}

// Any of these may stand among the names of those who leave.
table Among | text: Str    | is_joiner: Bool {
  crew      | "ruiz"       | false
  long_name | "De La Cruz" | false
  visitor   | "Diaz"       | false
  slip      | "riuz"       | false
  capitals  | "LEE"        | false
  title     | "Lt"         | false
  number    | "7"          | false
  equipment | "foam"       | false
  joiner    | "and"        | true
  ampersand | "&"          | true
  along     | "with"       | true
}

// Any of these may stand around a return or a check-in.
table Around | text: Str {
  name       | "Ames"
  same_name  | "Cho"
  visitor    | "Diaz"
  joiner     | "and"
  comma      | ","
  semicolon  | ";"
  departure  | "; Ruiz ashore"
  no_crew    | "; Diaz ashore"
  start      | "; foam on"
  come_back  | "; Ames back;"
  check_in   | "; Ames ok;"
  question   | "?"
  hedge      | "(not"
  request    | "need"
}

type Surroundings = List<Around> where it.size <= 3

const marks: List<Text> = [
  "", "-", "--", "–", "—", "'", "’", "\"", "(", ")", ":", "*", "_", "/", ",", ".", "…",
]

// --- Lines and clauses

test "the brief's lines" {
  expect effects_of("Ames and Ruiz aboard barge", Vocabulary(crew)).opened
    == [Mention(:person, "Ames", "aboard barge"), Mention(:person, "Ruiz", "aboard barge")]
  expect effects_of("pump 2 on", Vocabulary(crew)).opened == [Mention(:equipment, "pump 2", "on")]
}

test "each clause is read by itself" {
  expect outcome("Ames back, Ruiz aboard tug") == "-Ames +Ruiz"
  expect outcome("Ames aboard Mary Kay, Ruiz back") == "-Ruiz +Ames"
  expect outcome("pump 1 off and pump 2 on at 150 psi") == "-pump 1 +pump 2"
  expect outcome("Ames aboard barge and foam on") == "+Ames +foam"
}

test "the period after a title doesn't end the clause" {
  expect outcome("Ames and Lt. Diaz aboard barge") == "+Ames +Diaz ?Lt"
}

test "the phrases are the boat's own" {
  boat = Boat { ..crew, away_phrases: ["over the side"], back_phrases: ["home"] }
  expect outcome("Ames over the side; Ruiz home", boat) == "-Ruiz +Ames"
  expect outcome("Ames over the side; Cho back", boat) == "+Ames ?Cho back"
}

test "other lines are plain notes" {
  expect outcome(each("fire on deck", "Ames at helm", "", "...", "# Ames says fire aboard barge"))
    == ""
}

test "a note's # is followed by a space or by nothing" {
  expect outcome("#Cho ashore") == "+Cho"
  expect outcome("#2 pump on") == "?2 pump on"
  expect outcome(each("# Cho ashore", "#\u{a0}Cho back", "#")) == ""
}

test "what might have been meant to count is flagged" {
  expect outcome("Ames aboard barge, Ruiz too") == "+Ames ?Ruiz too"
  expect outcome("Heavy smoke aboard barge") == "?Heavy smoke aboard barge"
  expect outcome("Ames on barge") == "?Ames on barge"
  expect outcome("searchlight on") == "?searchlight on"
}

test "any text can be read" (text: Text) { _ = effects_of(text, Vocabulary(crew)) }

test "the limits are as README.md and NOTES.md give them" {
  expect outcome("Ames back, Cho ashore I hope") == "-Ames +Cho"
  expect outcome("Ames back, Hopefully back") == "-Ames -Hopefully"
  expect effects_of("Ames and heading back", Vocabulary(crew, visitors: ["Heading"])).closed.size
    == 2
  expect outcome("Ames ashore and diaz too") == "+Ames"
  expect outcome("Ames ashore Diaz and Cho overboard") == "+Ames +Cho"
  expect outcome("Cho ashore to bring hose and Ames back") == "-Ames +Cho"
  expect outcome("Ames ashroe") == ""
  expect outcome("John-Diaz and Maria-Diaz ashore") == "+John-Diaz +Maria-Diaz"
  expect outcome("generator 10-8", Boat { start_phrases: ["10-8"] }) == ""
  expect outcome("generator on and all pumsp off") == "+generator"
  expect outcome("generator on, all pumsp off") == "+generator ?all pumsp off"

  counted = Vocabulary(crew, visitors: ["2"])
  expect effects_of("pumps 1 and 2 on", counted) == Effects { unclear: ["pumps 1 and 2 on"] }
  expect effects_of("pump 1 and pump 2 on", counted).opened.size == 2
}

// --- Departures

test "an away phrase takes everyone in its clause" {
  expect outcome("ames, RUIZ, and de la cruz ashore") == "+Ames +Ruiz +De La Cruz"
  expect outcome("Capt Ames now boarding tug with Cho") == "+Ames +Cho ?Capt ?now"
  expect outcome("Ames back aboard barge") == "+Ames ?back"
  expect outcome("Ames aboard Mary Kay") == "+Ames"
}

test "someone who isn't on the crew list is tracked too" {
  expect outcome("Ames and Ruiz aboard barge", Boat {}) == "+Ames +Ruiz"
  expect outcome("Lt Diaz aboard barge") == "+Diaz ?Lt"
  expect outcome("Ames aboard barge with Lt Diaz") == "+Ames +Diaz ?Lt"
  expect outcome("ames, diaz and ruiz aboard barge") == "+Ames +diaz +Ruiz"
  expect outcome("Diaz back") == "-Diaz"
}

test "whatever surrounds it, a name and an away phrase send that person away" (
  before: List<Part>,
  after: List<Part>,
) {
  parts = before.map(part => part.text) + ["Cho aboard barge"] + after.map(part => part.text)
  effects = effects_of(parts.join(" "), Vocabulary(crew))
  expect effects.opened.any(mention => mention.name == "Cho")
  expect not effects.closed.any(mention => mention.name == "Cho")
}

test "a dash or a quote that touches a word doesn't hide a departure" {
  text = each("Ames overboard- port side", "Ames overboard--port side", "'Ames overboard'")
  expect outcome(text) == "+Ames"
  expect outcome("-Ames and Ruiz- ashore") == "+Ames +Ruiz"
  expect outcome("Ames overboard-port side") == "?Ames overboard-port side"
}

test "whatever marks touch a name or an away phrase, that person is away or the line is flagged" {
  (mark, space) = (each(marks), each("", " "))
  text = each(
    "{mark}Ames overboard{mark}",
    "Ames{mark} overboard",
    "Ames {mark}overboard",
    "Ames overboard{mark}{if mark.is_empty() { " " } else { space }}port side",
  )
  effects = effects_of(text, Vocabulary(crew))
  expect effects.opened.map(mention => mention.name) == ["Ames"]
    or effects.opened.is_empty() and not effects.unclear.is_empty()
}

test "a mark is never a visitor, and a touching dash doesn't set a return apart" {
  expect outcome("Ames, (ashore)") == "+Ames"
  text = each("Ames back -5", "Ames back-- I hope", "Ames back -- I hope")
  expect outcome(text) == "?{text}"
}

test "a hyphen in one of the boat's own names or phrases hides nothing" {
  boat = Boat { crew: ["Ames", "Lee-Ashore"], away_phrases: ["ashore", "off boat", "off-boat"] }
  expect outcome("Ames ashore off-boat", boat) == "+Ames"
  expect outcome("Ames ashore with Lee-Ashore", boat) == "+Ames +Lee-Ashore"
}

test "a visitor who leaves with the crew is tracked or flagged" {
  expect outcome("Diaz with Ames aboard barge") == "+Diaz +Ames"
  expect outcome("Ames aboard barge with Cho, Diaz") == "+Ames +Cho ?Diaz"
  expect outcome("Ames aboard barge, Diaz too") == "+Ames ?Diaz too"
  expect outcome("Ames aboard barge. Heavy smoke") == "+Ames"
}

test "however a new name is joined to a departure, it's tracked or flagged" {
  link = each(" and ", ", ", ", and ", " & ", "/", " with ", ", with ", " w/ ", ", w/ ", ", also ")
  name = each("Diaz", "Lt Diaz")
  text = each(
    "{name}{link}Ames aboard barge",
    "Ames{link}{name} aboard barge",
    "Ames aboard barge{link}{name}",
    "Ames aboard barge with Cho{link}{name}",
  )
  effects = effects_of(text, Vocabulary(crew))
  expect effects.opened.any(mention => mention.name == "Diaz")
    or effects.unclear.any(clause => clause.contains("Diaz"))
}

// --- What's flagged in and around a departure

test "a word before an away phrase or after \"with\" is tracked, a joiner or flagged" (
  words: List<Among>,
) {
  listed = words.map(word => word.text).join(" ")
  text = each(
    "{listed} Ames ashore",
    "Ames {listed} ashore",
    "Ames ashore with {listed}",
    "Ames ashore w/ {listed}",
    "Ames ashore, with {listed}",
    "Ames ashore with Cho, {listed}",
  )
  effects = effects_of(text, Vocabulary(crew))
  expect effects.opened.any(mention => mention.name == "Ames")
  for word in words {
    is_tracked = effects.opened.any(mention => mention.name.equals_no_case_ascii(word.text))
    expect word.is_joiner or is_tracked or effects.unclear.any(part => part.contains(word.text))
  }
}

test "a departure's flags have just the words that aren't tracked" {
  expect outcome("Lt Ames and 2 medics ashore with Ruiz and hose")
    == "+Ames +Ruiz ?Lt ?2 medics ?hose"
  expect outcome("Ames ashore w/ diaz") == "+Ames ?diaz"
  expect outcome("Ames ashore with pump 2") == "+Ames ?pump 2"
  expect outcome("Ames ashore with big pump running") == "+Ames ?big pump running"
  expect outcome("Ames with Ruiz aboard barge port side") == "+Ames +Ruiz"
  expect outcome("Ames ashore W side") == "+Ames"
  expect outcome("pump 2 on with foam") == "+pump 2"
}

test "a piece of a departure's list that a comma cuts off is flagged, and a later remark isn't" {
  expect outcome("riuz, ames ashore") == "+Ames ?riuz"
  expect outcome("Ames ashore with Ruiz, diaz, lee") == "+Ames +Ruiz ?diaz ?lee"
  expect outcome("fire out, Ames ashore, searching") == "+Ames ?fire out"
  expect outcome("alongside. Ames ashore with Ruiz. heavy smoke") == "+Ames +Ruiz ?alongside"
}

test "someone who is named after a start or a departure, or first in a list, isn't dropped" {
  (text, expected) = each(
    ("pump 1 on and riuz overboard", "+pump 1 ?riuz"),
    ("PUMP 1 ON AND DIAZ ASHORE", "+pump 1 ?DIAZ"),
    ("foam on and 2 medics aboard barge", "+foam ?2 medics"),
    ("Ames ashore Diaz overboard", "+Ames ?Diaz"),
    ("Ames ashore then Diaz aboard barge", "+Ames ?then Diaz"),
    ("pump 1 on Ames off-boat", "+pump 1 ?Ames off-boat"),
    ("R. Diaz and J. Lopez overboard", "+Lopez ?R ?Diaz and J"),
    ("Diaz and J. Lopez aboard barge", "+Lopez ?Diaz and J"),
    ("Diaz and medic, Ames and Cho aboard barge", "+Ames +Cho ?Diaz and medic"),
    ("riuz and chp, Ames ashore", "+Ames ?riuz and chp"),
    ("Ames, riuz, chp ashore", "?Ames, riuz ?chp ashore"),
    ("Ruiz back, Ames ashore Diaz overboard", "+Ames ?Diaz ?Ruiz back"),
  )
  expect outcome(text) == expected
}

test "a plain description, or a second departure, isn't flagged" {
  expect outcome(each("Ames aboard barge, Ruiz ashore", "Ames aboard barge and Ruiz in skiff"))
    == "+Ames +Ruiz"
  expect outcome(each("Ames ashore on pier 9", "Ames aboard barge, checking hold 2")) == "+Ames"
  expect outcome("dewatering pump running aboard barge") == "+dewatering pump"
}

test "a description's flags have just the words that may be someone who left" {
  expect outcome("Ames aboard barge in the water near bow") == "+Ames ?barge"
  expect outcome("Ames ashore Ruiz overboard, chp on pier") == "+Ames +Ruiz ?chp on pier"
  expect outcome("pump 1 back on and riuz off the-boat now") == "+pump 1 ?riuz off the-boat"
  expect outcome("Ames ashore o’neil overboard-port side") == "+Ames ?o’neil overboard-port"
  expect outcome("foam on at bow and riuz, Ames overboard") == "+foam +Ames ?riuz"
  expect outcome("pump 1 on Ames, Ruiz overboard") == "+pump 1 +Ruiz ?Ames"
  expect outcome("Ames aboard barge and tug, Ruiz back aboard") == "-Ruiz +Ames"
  expect outcome("Ames ashore on pier 9-b") == "+Ames"
}

// `word` has to be seen on the panel or in a flag.
table Leaver | text: Str  | word: Str {
  crew       | "ruiz"     | "ruiz"
  visitor    | "Diaz"     | "diaz"
  slip       | "chp"      | "chp"
  capitals   | "LEE"      | "lee"
  initial    | "J. Lopez" | "lopez"
  rank       | "Det. Kim" | "kim"
  head_count | "2 medics" | "medics"
}

table Link | text: Str {
  word     | " and "
  comma    | ", "
  both     | ", and "
  sign     | " & "
  slash    | "/"
}

table Lead  | text: Str {
  remark    | "fire out"
  start     | "pump 1 on"
  described | "foam on at 3 percent"
  departure | "Ames ashore"
  placed    | "Ames aboard Mary Kay"
  come_back | "Cho back"
}

type MoreLeavers = List<(Link, Leaver)> where it.size <= 3

test "whoever is named before an away phrase, alone or in a list, is away or flagged" (
  lead: Lead,
  first: Leaver,
  others: MoreLeavers,
) {
  set_time_limit(120s)
  listed = "{first.text}{others.map(((link, leaver)) => "{link.text}{leaver.text}").join("")}"

  // With nothing to set it apart, the start of a list can't be told from a description.
  gaps: List<Str> = [" and ", ", ", ". ", " + "]
    + if others.is_empty() { [" ", " then "] } else { [] }
  phrase = each("overboard", "in the water", "off-boat", "overboard-port side")
  text = "{each("", "{lead.text}{each(gaps)}")}{listed} {phrase}"
  effects = effects_of(text, Vocabulary(crew))
  seen = (effects.opened.map(mention => mention.name) + effects.unclear).join(" ").lower_ascii()
  for leaver in [first] + others.map(other => other.1) { expect seen.contains(leaver.word) }
  expect effects.unclear.is_empty() or not effects.reassures()
}

// --- "With", "w/" and "w"

test "an away phrase may have \"with\" in it" {
  boat = Boat { ..crew, away_phrases: ["with the medics", "left with"] }
  expect outcome("Ames with the medics", boat) == "+Ames"
  expect outcome("Ames left with diaz", boat) == "+Ames ?diaz"
}

test "\"w/\" takes people along" {
  expect outcome(each("Ames ashore w/ Ruiz", "Ames ashore w/Ruiz")) == "+Ames +Ruiz"
  expect outcome("Ames ashore w/ hose") == "+Ames ?hose"
}

test "\"w/\" means just what \"with\" does, wherever it stands" (
  before: List<Part>,
  after: List<Among>,
) {
  boat = each(crew, Boat { ..crew, away_phrases: ["aboard", "left with"] })
  start = "{before.map(part => part.text).join(" ")} {each("", "Cho aboard", "Cho left")}"
  end = "{after.map(word => word.text).join(" ")}{each("", " aboard")}"
  short = outcome("{start} w/{each("", " ")}{end}", boat).replace("w/", "with")
  expect short.replace(" ", "") == outcome("{start} with {end}", boat).replace(" ", "")
}

test "a \"w\" that has no slash on it is flagged, or has the name after it flagged" {
  expect outcome("Diaz w Ames ashore") == "+Diaz +Ames ?w"
  expect outcome("Ames ashore, w Diaz") == "+Ames ?w Diaz"
  expect outcome("Ames ashore w / Ruiz") == "+Ames ?Ruiz"
}

// --- Returns

test "a plain list and a closing phrase close" {
  expect outcome("Ames, Ruiz & Cho back aboard.") == "-Ames -Ruiz -Cho"
  expect outcome("ames ruiz back") == "-Ames -Ruiz"
  expect outcome("pumps 1 and 2 shut down") == "-pump 1 -pump 2"
  expect outcome("Ames back; Ames back") == "-Ames"
}

test "a line that only talks about coming back brings nobody back, and is flagged" {
  text = each(
    "Ames not back",
    "Ames back?",
    "Ames back in 5",
    "Ames heading back",
    "need Ames, Ruiz and Cho back",
    "Ames and Diaz not back",
    "AMES, NOT BACK",
    "Ames, Not back",
    "Ames or Ruiz back",
    "all back",
    "pump 2 not off",
  )
  expect outcome(text) == "?{text}"
}

test "nor does a return that the rest of the line puts in doubt" {
  text = each(
    "Ames back!?",
    "Ames back...?",
    "Ames back, right?",
    "Ames back - negative",
    "Ames back, not confirmed",
    "Ames back, ETA 5",
    "Ames back, in 5",
    "when fire is out, Ames back",
    "Ames recovered, now in skiff",
    "Ames back - on pier",
    "need diaz, Ames and Cho back",
    "NEED DIAZ, AMES AND CHO BACK",
    "need Ruiz ashore and Ames back",
    "Is J. Ames back",
    "pump 2 off, if it overheats",
  )
  effects = effects_of(text, Vocabulary(crew))
  expect effects.closed.is_empty()
  expect effects.unclear.any(
    clause => clause.lower_ascii().contains("ames") or clause == "pump 2 off"
  )
}

test "nor does one in a line that says anything else" {
  expect outcome("fire out, ames ruiz back, no injuries") == "?ames ruiz back"
  expect outcome("Ames back, need medic") == "?Ames back"
  expect outcome("Ames back, Ruiz not back") == "?Ames back ?Ruiz not back"
  expect outcome("Ames back aboard, Ruiz at helm") == "?Ames back aboard"
}

test "whatever surrounds it, someone who is not back isn't brought back" (
  before: List<Part>,
  after: List<Part>,
) {
  parts = before.map(part => part.text) + ["Cho not back"] + after.map(part => part.text)
  expect not effects_of(parts.join(" "), Vocabulary(crew)).closed
    .any(mention => mention.name == "Cho")
}

test "a word that was once taken for a visitor can't turn a line into a return" {
  vocabulary = Vocabulary(crew, visitors: ["Not", "Diaz"])
  text = each("Ames not back", "Ames, not back", "AMES NOT BACK", "Ames Not back", "not Ames back")
  expect effects_of(text, vocabulary).closed.is_empty()
  expect effects_of(
    each("ames and diaz back", "Ames, Diaz back", "diaz, ames back"),
    vocabulary,
  ).closed.size == 2
}

test "nor can it hide an away phrase" {
  effects = effects_of("Ruiz in water", Vocabulary(crew, visitors: ["In"]))
  expect effects.opened.has(Mention(:person, "Ruiz", "in water"))
}

test "a word that's flagged in a departure stops the line's returns" {
  expect outcome("Ames back, Cho ashore with hose") == "+Cho ?hose ?Ames back"
}

// Each of these is about someone or something different, so any of them can share a line.
table Piece   | text: Str                  | closes: Str? | opens: Str? | spoils: Bool {
  one_return  | "Ames back"                | "Ames"       | none        | false
  new_return  | "Diaz back aboard"         | "Diaz"       | none        | false
  stop        | "pump 2 off"               | "pump 2"     | none        | false
  departure   | "Cho ashore at pier 9"     | none         | "Cho"       | false
  start       | "foam on at 3 percent"     | none         | "foam"      | false
  two_starts  | "pump 1 on monitor on"     | none         | "pump 1"    | true
  remark      | "so they say"              | none         | none        | true
  named       | "Ruiz at helm"             | none         | none        | true
  near_return | "think De La Cruz is back" | none         | none        | true
}

test "a line's returns and stops all count if all of it does, and are otherwise all flagged" (
  clauses: List<Piece>,
) {
  text = clauses.map(clause => clause.text).join(each(", ", "; ", ". ", " - "))
  effects = effects_of(text, Vocabulary(crew))
  is_spoiled = clauses.any(clause => clause.spoils)
  expect is_spoiled or effects.unclear.is_empty()
  for clause in clauses {
    if clause.opens is some(name) { expect effects.opened.any(mention => mention.name == name) }
    if clause.closes is some(name) {
      expect effects.closed.any(mention => mention.name == name) == not is_spoiled
      expect effects.unclear.has(clause.text) == is_spoiled
    }
  }
}

// --- What puts a return in doubt

// The claims share the code's lists of these words, so they're written out again here.
test "each hedge and each request in NOTES.md stops a return" {
  for hedge in "not negative unconfirmed maybe ETA in soon if unless when once until after".words() {
    expect outcome("Ames back; {hedge}") == "?Ames back"
    expect outcome("Ames back; Cho ashore ({hedge})") == "+Cho ?Ames back"
  }

  for request in "need want send get tell waiting is are".words() {
    expect outcome("{request} diaz, Ames back") == "?Ames back"
  }

  for request in "need needs want wants send get tell waiting".words() {
    expect outcome("Cho ashore {request} help, Ames back") == "+Cho ?Ames back"
  }

  for question in ["Is", "Are"] {
    vocabulary = Vocabulary(crew, visitors: [question])
    expect effects_of("{question} Cho ashore, Ames back", vocabulary).closed.is_empty()
  }
}

test "a hedge counts after a bracket or a comma, and a request after other words" {
  text = each(
    "Ames back, (not confirmed)",
    "Ames, Not back",
    "we need Ruiz ashore and Ames back",
    "chief wants diaz, Ames and Cho back",
  )
  effects = effects_of(text, Vocabulary(crew, visitors: ["Not"]))
  expect effects.closed.is_empty() and effects.unclear.any(clause => clause.contains("Ames"))
}

test "no mark hides a hedge, and no word hides a request" {
  vocabulary = Vocabulary(crew, visitors: ["Not", "Maybe"])
  (mark, hedge) = (each(marks), each("not", "Not", "Maybe", "ETA 5"))
  request = each("need", "needs", "want", "wants", "send", "get", "tell", "waiting")
  text = each(
    "Ames back, {mark}{hedge}{mark}",
    "Ames back, Cho ashore & {mark}{hedge}{mark}",
    "Ames, {mark}{hedge} back",
    "{mark}{request} diaz, Ames back",
    "{mark}chief now {request} Ruiz ashore and Ames back",
  )
  expect effects_of(text, vocabulary).closed.is_empty()
}

test "someone whose name is also a hedge can come back" {
  boat = Boat { crew: ["Ames", "Soon"] }
  expect outcome("Soon back", boat) == "-Soon"
  expect outcome("Ames back. Soon", boat) == "?Ames back"
}

test "a request in a departure stops the line's returns only if one comes after it" {
  expect outcome("Ames back, Cho ashore to get hose") == "-Ames +Cho"
  expect outcome("Ames back, Cho ashore to get hose, Ruiz back") == "+Cho ?Ames back ?Ruiz back"
}

test "a question in a departure stops a return" {
  expect outcome("Ames back, Cho ashore?") == "+Cho ?Ames back"
}

test "nobody is back if an away phrase in the line may be about them" {
  expect outcome("Ames recovered. Still in water") == "+Still ?Ames recovered"
  expect outcome("Ames recovered, now in skiff with Ruiz") == "+Ruiz ?now ?Ames recovered"
  expect effects_of("Ames back. Now on pier", Vocabulary(crew, visitors: ["Now"])).closed.is_empty()
}

test "a return doesn't count if the line says something else about that person" {
  expect outcome("Ames back, correction Ames not back") == "?Ames back ?correction Ames not back"
  expect outcome("Ames back, no, Ames missing") == "?Ames back"
  expect outcome("Ames back, foam on but Ames missing") == "+foam ?Ames back"
}

test "nobody ends up back if another clause names them and isn't a return" (between: List<Part>) {
  other = each("Cho not back", "no sign of Cho", "Cho", "pump 2 on but Cho missing", "Cho ashore")
  (first, last) = each(("Cho back", other), (other, "Cho back"))
  text = "{first}; {between.map(part => part.text).join(" ")}; {last}"
  effects = effects_of(text, Vocabulary(crew))
  expect not effects.closed.any(mention => mention.name == "Cho")
    or effects.opened.any(mention => mention.name == "Cho")
}

// --- Starts and stops

test "equipment that's passed over in a line that counts is flagged" {
  expect outcome("pump 1 on pump 2 on") == "+pump 1 ?pump 2 on"
  expect outcome("pump 1 on and 2 off") == "+pump 1 ?2 off"
  expect outcome("pump 1 on, pump 2 too") == "+pump 1 ?pump 2 too"
  expect outcome("Ames aboard barge with dewatering pump running")
    == "+Ames ?dewatering pump running"
  expect outcome("pump 1 back on at 150 on deck") == "+pump 1"
}

test "whatever surrounds it, equipment and a phrase take effect or are flagged" (
  before: List<Part>,
  after: List<Part>,
) {
  phrase = each("on", "off")
  parts = before.map(part => part.text) + ["foam {phrase}"] + after.map(part => part.text)
  effects = effects_of(parts.join(" "), Vocabulary(crew))
  changed = if phrase == "on" { effects.opened[..] } else { effects.closed[..] }
  expect changed.any(mention => mention.name == "foam")
    or effects.unclear.any(clause => clause.contains("foam {phrase}"))
}

test "a crew member named Stern doesn't keep the stern monitor from being tracked" {
  expect outcome("Stern ashore, stern monitor on", Boat { crew: ["Stern"] })
    == "+Stern +stern monitor"
}

// --- Stops with "all"

test "all and a stop phrase stop a group, which may have the name of some equipment" {
  (all, phrase) = (each("all", "All", "ALL"), each("off", "Secured.", "shut down"))
  expect outcome("{all} {phrase}") == "*"
  expect outcome("{all} {each("pump", "PUMPS")} {phrase}") == "*pump"
  expect outcome("{all} dewatering pumps {phrase}") == "*dewatering pump"
}

test "it can share a line with other clauses that are understood" {
  expect outcome("Ames back, all pumps off, Ruiz ok") == "-Ames *pump =Ruiz"
  expect outcome("pump off; all pumps off; all foam off, all pump off") == "-pump *pump *foam"
  expect outcome("all off and generator on") == "* +generator"
  expect outcome("Ames aboard Mary Kay, All secured") == "* +Ames"
}

test "anything else with all and a stop phrase is flagged" {
  text = each(
    "all off?",
    "all off now",
    "not all off",
    "all pumps off but pump 2",
    "all pump 2 off",
    "all pumps 1 and 2 off",
    "all pumps and monitors off",
    "all hoses off",
    "all hoses off?",
    "all Ames off",
    "need all pumps off",
    "all off the boat",
  )
  expect outcome(text) == "?{text}"
  expect outcome("all off, I think") == "?all off"
  expect outcome("all pumps on") == "?all pumps on" and outcome("all on") == "?all on"
  expect outcome(each("# all off", "all clear")) == ""
}

test "it's refused if another clause says something else about equipment of its kind" {
  expect outcome("all pumps off, foam on from pump 2") == "+foam ?all pumps off"
  expect outcome("all off, Ames ashore for foam") == "+Ames ?all off"
  expect outcome("all monitors off, foam on from pump 2") == "*monitor +foam"
}

test "the boat's own names and phrases come before all" {
  boat = Boat { crew: ["All Hands"], equipment: ["all round light", "light"] }
  expect outcome("all round light off", boat) == "-all round light"
  expect outcome("All Hands off", boat) == "?All Hands off"

  named = Boat { crew: ["All"] }
  expect outcome("All secured", named) == "*" and outcome("All back, all off", named) == "-All *"
  expect outcome("All secured", Boat { ..named, back_phrases: ["secured"] }) == "-All"
  expect outcome("All secured", Boat { ..named, ok_phrases: ["secured"] }) == "=All"
  expect outcome("All secured", Boat { ..named, away_phrases: ["secured"] }) == "+All"
  expect outcome("All secured", Boat { ..crew, back_phrases: ["secured"] }) == "*"
}

test "an \"and\" sets it apart as it does any stop, and in a description it's flagged" {
  expect outcome("Ames back and all pumps off") == "-Ames *pump"
  expect outcome("Ames ashore and All secured") == "* +Ames"
  expect outcome("all pumps off and all monitors off") == "*pump *monitor"
  expect outcome("foam on and all pumps off but pump 2") == "+foam ?all pumps off but pump 2"
  expect outcome("Ames ashore all secured") == "+Ames ?all secured"
  expect outcome("foam on all pumps off") == "+foam ?all pumps off"
  expect outcome("Ames ashore and all is well") == "+Ames"
  expect outcome("Ames ashore and all off the boat") == "+Ames ?all"
}

test "it counts just where a stop by name would, and is otherwise flagged" (
  before: Surroundings,
  after: Surroundings,
) {
  vocabulary = Vocabulary(crew, visitors: ["Diaz"])
  (start, end) = (before.map(part => part.text).join(" "), after.map(part => part.text).join(" "))
  (gap, stop) = (each(" ", "; ", " and "), each("all off", "all pumps off"))
  by_name = effects_of("{start}{gap}pump 7 off{gap}{end}", vocabulary)
  effects = effects_of("{start}{gap}{stop}{gap}{end}", vocabulary)
  pump = Mention(:equipment, "pump 7")
  expect effects.stopped_groups.is_empty() == not by_name.closed.has(pump)
  expect effects.stopped_groups.size == 1 or effects.unclear.any(part => part.contains(stop))
  expect effects.closed == by_name.closed.filter(mention => mention != pump)
  expect effects.checked_in == by_name.checked_in
}

test "a group's name may have any regular plural, and goes without a number from the settings" {
  boat = Boat { equipment: ["Winch", "battery", "relay", "pump 1", "fan #2", "bow monitor"] }
  expect outcome("all winches off; all batteries off; all relays off", boat)
    == "*Winch *battery *relay"
  expect outcome("all pumps off; all fan off", boat) == "*pump *fan"
  expect effects_of("all pumps off", Vocabulary(Boat { equipment: [] }, started: ["pump 2"]))
    == Effects { stopped_groups: [Group { name: "pump", ignores_plural: true }] }

  text = each("all monitors off", "all pump 1 off", "all pump 3 off", "all relaies off", "pump on")
  expect outcome(text, boat) == "?{text}"
}

test "All isn't taken for a new name in a return, but someone called All can come back" {
  boat = Boat { ..crew, back_phrases: ["back", "back aboard", "aboard again"] }
  text = "{each("All", "all", "ALL")} {each(boat.back_phrases)}"
  expect outcome(text, boat) == "?{text}"
  expect outcome("Ames back, {text}", boat) == "?Ames back ?{text}"

  known = each(Vocabulary(boat, visitors: ["All"]), Vocabulary(Boat { ..boat, crew: ["All"] }))
  expect effects_of(text, known) == Effects { closed: [Mention(:person, "All")] }
}

// --- Check-ins

test "known names and an ok phrase are a check-in" {
  phrase = each("ok", "OK", "Okay.", "accounted for", "checked in")
  expect outcome("Ames and ruiz {phrase}") == "=Ames =Ruiz"
  expect outcome("Soon {phrase}", Boat { crew: ["Soon"] }) == "=Soon"
  expect effects_of("diaz {phrase}", Vocabulary(crew, visitors: ["Diaz"]))
    == Effects { checked_in: [Mention(:person, "Diaz")] }
}

test "a check-in can share a line with other clauses that are understood" {
  expect outcome("Cho back, Ruiz ok") == "-Cho =Ruiz"
  expect outcome("Ames ok and Ruiz ashore") == "=Ames +Ruiz"
  expect outcome("Ames ashore and Ruiz ok; pump 2 off") == "-pump 2 =Ruiz +Ames"
  expect outcome("Ames on pier 9, Ames ok") == "=Ames +Ames"
}

test "anything else with an ok phrase checks nobody in" {
  text = each("Ames ok?", "Ames not ok", "all ok", "All ok", "Diaz ok", "pump 2 ok", "Ames ok now")
  expect outcome(text) == "?{text}"
  expect outcome("Ames ok, I think") == "?Ames ok"
  expect outcome("Ames ok, foam on but Ames missing") == "+foam ?Ames ok"
  expect outcome("Ames on pier 9 ok") == "+Ames"
  expect outcome("Okay, Ames ashore") == "+Ames ?Okay"
  expect outcome("# Ames ok") == ""
}

test "a check-in counts just where a return would, and is otherwise flagged" (
  before: Surroundings,
  after: Surroundings,
) {
  vocabulary = Vocabulary(crew, visitors: ["Diaz"])
  (start, end) = (before.map(part => part.text).join(" "), after.map(part => part.text).join(" "))
  gap = each(" ", "; ")
  as_return = effects_of("{start}{gap}Cho back{gap}{end}", vocabulary)
  effects = effects_of("{start}{gap}Cho ok{gap}{end}", vocabulary)
  cho = Mention(:person, "Cho")
  expect effects.checked_in.has(cho) == as_return.closed.has(cho)
  expect effects.opened.map(mention => mention.name)
    == as_return.opened.map(mention => mention.name)
  expect effects.unclear == as_return.unclear.map(part => {
    if part == "back" { "ok" } else { part.replace("Cho back", "Cho ok") }
  })
}

test "a default ok phrase gives way to the boat's own names and phrases" {
  expect outcome("Ames accounted for", Boat { ..crew, back_phrases: ["Accounted for"] }) == "-Ames"
  expect outcome("Ames checked in", Boat { ..crew, away_phrases: [each("checked in", "checked")] })
    == "+Ames"
  expect outcome("Ames checked in", Boat { ..crew, away_phrases: ["in"] }) == "+Ames ?checked"
  expect outcome("Ames back ok, Ruiz ok", Boat { ..crew, back_phrases: ["back ok"] })
    == "-Ames =Ruiz"
  expect outcome("pump 2 ok, Ames ok", Boat { ..crew, start_phrases: ["ok"] }) == "=Ames +pump 2"

  named = Boat { crew: ["Ames", "Ok"] }
  expect outcome("Ames Ok ashore", named) == "+Ames +Ok"
  expect outcome("Ok okay", named) == "=Ok" and outcome("Ames Ok", named) == ""
}

test "the ok phrases are the boat's own, and one may have an away phrase in it" {
  boat = Boat { ..crew, ok_phrases: ["all good", "safe aboard"] }
  expect outcome("Ames all good, Ruiz safe aboard", boat) == "=Ames =Ruiz"
  expect outcome("Ames ok", boat) == ""
  expect effects_of("Diaz safe aboard", Vocabulary(boat, visitors: ["Diaz"]))
    == Effects { checked_in: [Mention(:person, "Diaz")] }
}

// --- Roll calls

test "a line that's just PAR calls the roll, whatever else the word means to the boat" {
  boat = each(crew, Boat { crew: ["Par"] }, Boat { ok_phrases: ["PAR"] })
  expect effects_of(each("PAR", "par", "Par"), Vocabulary(boat)) == Effects { calls_roll: true }
}

test "any other PAR is flagged, and stops the line's returns and check-ins" {
  text = each("PAR all accounted for", "PAR?", "need par", "Ames has PAR", "PAR PAR")
  expect outcome(text) == "?{text}"
  expect outcome("PAR.") == "?PAR"
  expect outcome("PAR, Ames ok") == "?PAR ?Ames ok"
  expect outcome("Ames back, Cho ashore for PAR") == "+Cho ?PAR ?Ames back"
  expect outcome("pump 1 on after par") == "+pump 1 ?par"
  expect outcome(each("PAR and Ames ashore", "Ames and PAR ashore")) == "+Ames ?PAR"
}

test "but not in a note, a name or one of the boat's phrases" {
  expect outcome(each("# PAR", "# PAR due", "partly out")) == ""
  expect outcome("Par ashore") == "+Par" and outcome("Par back") == "-Par"

  boat = Boat {
    crew: ["Ames", "Par Lee", "Van Par"],
    equipment: ["par lamp"],
    away_phrases: ["at par post"],
    ok_phrases: ["PAR", "has par"],
  }

  expect outcome("Par Lee", boat) == "" and not effects_of("Par Lee", Vocabulary(boat)).calls_roll
  expect outcome("Van Par at par post, par lamp on", boat) == "+Van Par +par lamp"
  expect outcome("Ames PAR, Par Lee has PAR", boat) == "=Ames =Par Lee"
}

test "whatever surrounds PAR, it's flagged, and isn't taken for someone who left" (
  before: List<Part>,
  after: List<Part>,
) {
  parts = before.map(part => part.text) + ["PAR"] + after.map(part => part.text)
  effects = effects_of(parts.join(" "), Vocabulary(crew))
  expect effects.calls_roll == (parts.size == 1)
  expect effects.calls_roll or effects.unclear.any(part => part.contains("PAR"))
  expect not effects.reassures() and not effects.opened.any(mention => mention.name == "PAR")
}
