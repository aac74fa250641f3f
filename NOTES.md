# Notes

## Rules that must always hold
1. Nothing that I've committed is ever rewritten or removed. A correction keeps the earlier wording, and says when it was made.
2. Anyone who left the boat is shown as away until a later line says that they're back, and the same goes for what's running. A check-in or a roll call never puts anyone on the Away panel or takes them off it.
3. Lines take effect in the order that things happened, whenever I typed them, and the report has every line in that order. A backdated line is marked.
4. A line has the time at which I began it, however long I took to finish, and even if I cleared it and brought it back, unless I give it an earlier one.
5. I can't close the log without a warning that names everyone who is still away.
6. A crash or a power cut loses no committed line, unless the screen was saying that it isn't saved.
7. Only a return or a check-in that names someone, in a line that the program wholly understood, brings them back, ends their silence or answers a roll call for them. `all` never stands in for a name. A doubtful line may still send someone away.
8. Anyone named right before an away phrase, alone or in a list, goes on the Away panel or is flagged, and in a departure each word before the phrase is tracked, a joiner or flagged. The limit is a list that runs on from a description with nothing to set it apart. So `Ames ashore Diaz and Cho overboard` misses Diaz, since it has the shape of `Ames aboard barge and Ruiz in skiff`, which mustn't be flagged.
9. Anyone away who hasn't been heard from for `check_minutes` is shown as overdue, without my pressing a key.
10. `all` with an equipment name never stops equipment of another kind.
11. An editor never changes another incident's log or report.
12. The preview never shows a return, a check-in or a stop as done if Enter won't do it.

## Other rules
Reading a line
- Clauses end at a period, a semicolon, an exclamation mark or a hyphen with a space on each side, and at a comma unless that's within a list of names. "And" ends one that's already complete, if a name follows, or a stop with `all`.
- An away phrase sends away every known name in its clause, even in "Ames not aboard barge".
- The longest name wins, so "stern monitor" is equipment even with a Stern on the crew.
- A hyphen or an apostrophe between letters is part of the word. If that hides an away phrase, as in "Ames off-boat", the line is flagged.
- An unknown word that stands where a name would is tracked as a visitor, as in "Diaz aboard barge". It's then completed like a crew name. That goes for All in "All aboard", and for Det in "Ames ashore with Det. Diaz from PD", which misses Diaz. A word that's right before a name is taken for a title, so "Diaz Ames ashore" tracks only Ames, and flags Diaz. In a line with a departure, a clause that may be just more names is flagged.
- In a departure, the joiners are "and", "with", "w/", a comma, &, + and /. Other marks aren't words, and aren't flagged. Equipment that the departure doesn't start is flagged like any other word, as in "Ames ashore with pump 2".
- A departure's "with" reaches to the end of its sentence, so "Ames ashore with Ruiz, diaz" flags diaz.
- An away phrase that a hyphen hides makes the clauses before it flagged like any other. One that's part of a return or a check-in, as in "Ames back aboard", doesn't.
- If a later clause has an away phrase, a description's words after a joiner are flagged, and so is a known person whom it doesn't send away. So "pump 1 on and riuz, Ames overboard" flags riuz, and "Ames aboard barge and tug, Ruiz ashore" flags tug.
- "w/" means just what "with" does, with or without a space after it.
- Equipment is tracked only if it's in the settings, or a line of this incident has started it, even one that has since been corrected or struck out. If new settings leave out `pump`, then "pump 2 on" keeps pump 2 known, but not pump 3.
- Equipment is started only by a clause that begins with its name, or with a list that has it. Any that's passed over, as in "pump 1 on pump 2 on", is flagged.
- Two names of equipment side by side are a list, so "foam pump off" stops the foam. A range isn't one, so "pumps 1-3 on" starts one thing. "pump 2-off" does nothing and isn't flagged, and nor is the second half of "foam on and shut down pump 2".
- Even if all of a line is understood, its returns, check-ins and stops are flagged and don't count if it has a question mark, a departure with no crew name before its phrase ("Ames recovered. Still in water", but also "Ames back, Diaz ashore"), or a hedge at the start of a clause or after a mark or an "and". The hedges are not, negative, unconfirmed, maybe, ETA, in, soon, if, unless, when, once, until and after. A crew name in a return or a check-in doesn't count as one of those words.
- Nor do any of them count if one comes after a clause that has need, needs, want, wants, send, get, tell or waiting in it, or that begins with is or are.
- Nor do they if another clause says something else about what the line would close or check in, as in "Ames back, foam on but Ames missing".
- With no crew list, everyone is a visitor, so a return and a departure need separate lines. Two visitors with one surname count as one.
- In a return or a check-in, a visitor has to be joined to the other names, as in "Ames and Diaz back" or "Ames, Diaz back". "Ames Diaz back" is flagged.
- If one line both opens and closes something, it stays open.
- Someone who moves while away keeps their first time, and the panel shows the new place.
- Closing what isn't open changes nothing and is flagged, until a backdated line opens it.
- What a line means is fixed when it's committed or corrected. New settings don't change older lines. A correction that leaves the words alone may add to what they mean, as when a visitor has become known, but takes nothing away, and a note stays a note. Nor does it make a roll call of a "PAR" from before there were any, a check-in of words that weren't flagged, or a stop of an `all` that didn't count, or send anyone else away in a line with "w/". I have to reword those, or type them again.

Stopping with `all`
- It stops what's running at its place in event order. So it also stops what a backdated line starts before it, and its note changes to match.
- Something that was running, and that the same line starts, keeps its first time and isn't in the note.
- The name has to be that of known equipment, less any number. With just pump 1 and the bow monitor known, "all pumps off" counts and "all monitors off" is flagged. Its singular and its plural are one kind, if the plural is made with -s, -es or -ies on the last word. So "knives" isn't the kind of "knife".
- An `all` that was saved before singular and plural were one kind covers only the spelling in the settings, unless I reword it.
- It takes one name, so "all pumps and monitors off" is flagged. So is any other clause that does nothing and has `all` before a stop phrase, as "all off now" does, and a stop with `all` in a description, as in "Ames ashore all secured".
- It's refused if another clause says something else about any equipment of its kind, running or not, as in "all pumps off, foam on from pump 2".
- The boat's own names come first. "All round light off" stops just that light, if there is one. With someone called All known, "All secured" still stops everything, unless "secured" is also an away, a back or an ok phrase.

Check-ins and roll calls
- A check-in takes only people who are already known. "Diaz ok" is flagged until a line has sent Diaz away, and so is "pump 2 ok".
- An ok phrase after an away phrase is part of the description, so "Ames on pier 9 ok" is only a move. "Ames on pier 9, Ames ok" is both.
- A check-in isn't noted as "wasn't recorded as away" if its own line sends that person away or brings them back.
- "PAR." and "PAR?" aren't just PAR, and are flagged. So is a PAR in a description, as in "Cho ashore for PAR", which stops the line's returns, check-ins and stops like any other flag.
- An ok phrase is never taken for a new visitor. Nor is PAR, unless it's written "Par".
- The bell rings once for all who become overdue together. It also rings if a correction or a backdated line makes someone overdue, and if someone is overdue when the log is opened.
- Where the Away panel has no room for two rows each, it gives the minutes as "20m/8m", away and then silent. In a crowd it gives just one number if the two are the same.
- The report's Overdue table is in the order that the silences began.

Settings
- A phrase can never count if a line of just a name and that phrase doesn't. That rules out one that begins with a crew name or equipment, and a back, ok or stop phrase that has a question mark, a hedge after a mark, or the end of a clause in it. An away or start phrase such as "O.B." does count, and is accepted.
- A default ok phrase gives way if it's a name or a back phrase, or has an away phrase in it. A given one may have an away phrase in it, as "safe aboard" does. Either may also be a start or a stop phrase, since the name before it tells which is meant.
- `report` takes `check_minutes` from the incident's settings. If they can't be read, it says so and uses the default.

Keys
- The preview under the editor is cut off at five rows. Once the line is committed, all that's "not tracked" is listed under it.
- A correction's preview doesn't say that it undoes a return, a check-in or a stop that had changed nothing.
- The log stays at its end when a line is backdated, so that line and its notes may be off the screen.
- Tab never picks among several names.
- Alt with a letter counts as Esc and then that letter. Esc is missed only if `O` or `[` comes within 50 ms, since a terminal's own keys begin that way.
- Words that are typed afresh after a clear take a new time. Those that undo, redo or Ctrl-Y (put back the last cut) brings into an empty editor have the time of the line that they came from.

Times
- Times are kept to the second, and shown in the computer's time zone. Lines with the same time take effect in the order that they were committed.
- `@14:02` is the latest such time up to when the line, or its correction, was begun. More than 12 hours back needs a date, so that a time slightly ahead isn't taken as yesterday's.
- If the clock is set back, a new line gets the time of the latest event, and a note says what the clock read. That's so even if the latest was typed by a fast clock, and has been struck out. An `@` counts back from that time, and the line is marked as backdated if it's earlier.
- Setting the clock back while the editor is open doesn't shorten a silence on the screen, and after a correction the silence is what it would have been with the clock left alone. There `@-5` is five minutes ago, and a time that the clock has read twice goes by the clock as it was set for the line that's moved, or for a new line is the later one. After a restart, and in the report, only the log's times and the clock are there to go by, so a silence may begin again.

Closing and saving
- A closed log can be opened again, and each closing stays on record.
- The warning gives the number who are away, and then their names. If it's too long for the screen, Page Up and Page Down scroll it. The side panel doesn't scroll: it has the number, and widens for a crowd, to about 40 names on a screen of 80 by 24. A roll call takes up to four of its rows, and is cut off there, but the warning has all its names.
- A paste over the warning counts as typing. Any other key that isn't a character, such as Enter or Backspace, only takes the warning down. Ctrl-X with no warning up does nothing.
- Closing also warns of running equipment, uncommitted typing and a failed save.
- A signal, a crash or a lost terminal leaves the log open, and loses only uncommitted typing. The report says NOT CLOSED then, and after any late change until the log is closed again.
- If a save fails, logging goes on under a warning, and it's tried again each second. If it still fails at the end, the report is printed and the exit code is 1.
- Any report.txt in the folder is taken for the program's own, and is removed or replaced.
- Only one editor can have an incident open. A damaged log is refused and left as it is, and so is a log.json that's a link.
- An editor goes on saving to its own folder if that's renamed, or if the link that led to it is pointed elsewhere. If the folder is removed, its saves fail.
