# Notes

## Rules that must always hold
1. Nothing that I've committed is ever rewritten or removed. A correction keeps the earlier wording, and says when it was made.
2. Anyone who left the boat is shown as away until a later line says that they're back, and the same goes for what's running. A check-in or a roll call never puts anyone on the Away panel or takes them off it.
3. Lines take effect in the order that things happened, whenever I typed them, and the report has every line in that order. A backdated line is marked.
4. A line has the time at which I began it, however long I took to finish, and even if I cleared it and brought it back, unless I give it an earlier one.
5. I can't close the log without a warning that names everyone who is still away.
6. A crash or a power cut loses no committed line, unless the screen was saying that it isn't saved.
7. Only a return or a check-in that names someone, in a line that the program wholly understood, brings them back, ends their silence or answers a roll call for them. `all` never stands in for a name. A doubtful line may still send someone away.
8. Anyone named right before an away phrase, alone or in a list, goes on the Away panel or is flagged, and in a departure each word before the phrase is tracked, a joiner or flagged. The limit is a list that runs on from a description with nothing to set it apart. So `Ames ashore Diaz and Cho overboard` misses Diaz, since it has the shape of `Ames aboard barge and Ruiz in skiff`, which mustn't be flagged.
9. Anyone away who hasn't been heard from for `check_minutes` is shown as overdue, without my pressing a key.
10. `all` with an equipment name never stops equipment of another kind.
11. An editor never changes another incident's log or report.
12. The preview never shows a return, a check-in or a stop as done if Enter won't do it.

## Other rules
Clauses and names
- Clauses end at a period, a semicolon, an exclamation mark or a hyphen with a space on each side, and at a comma unless that's within a list of names. "And" ends one that's already complete, if a name follows, or a stop with `all`.
- A hyphen or an apostrophe between letters is part of the word. Other marks aren't words, and aren't flagged.
- The joiners are "and", a comma, &, + and /, and in a departure "with" too. "w/" means just what "with" does, with or without a space after it. A "w" alone isn't one, since it may be a side of the fire. So "Diaz w Ames ashore" sends both away and flags the w, and "Ames ashore w Diaz" misses Diaz.
- The longest name wins, so "stern monitor" is equipment even with a Stern on the crew, and "all round light off" stops just that light if there is one.
- An unknown word that stands where a name would is tracked as a visitor, and is then completed like a crew name. That goes for All in "All aboard", and for Det in "Ames ashore with Det. Diaz from PD", which misses Diaz. A word that's right before a name is taken for a title, so "Diaz Ames ashore" tracks only Ames, and flags Diaz.
- If one line both opens and closes something, it stays open.

Departures
- An away phrase sends away every known name in its clause, even in "Ames not aboard barge".
- Someone who moves while away keeps their first time, and the panel shows the new place.
- In a line with a departure, a clause that may be just more names is flagged. A departure's "with" reaches to the end of its sentence, so "Ames ashore with Ruiz, diaz" flags diaz.
- Equipment that a departure doesn't start is flagged like any other word, as in "Ames ashore with pump 2".
- An away phrase that a hyphen hides is flagged, as in "Ames off-boat" and "pump 1 on Ames off-boat", and so is what comes before it, as with any other. One that's part of a return or a check-in, as in "Ames back aboard", flags nothing.
- If a later clause has an away phrase, a description's words after a joiner are flagged, and so is a known person whom it doesn't send away. So "pump 1 on and riuz, Ames overboard" flags riuz, and "Ames aboard barge and tug, Ruiz ashore" flags tug.

Returns, check-ins and stops
- Even if all of a line is understood, they're flagged and don't count if:
  - it has a question mark.
  - it has a departure with no crew name before its phrase, as in "Ames recovered. Still in water" and "Ames back, Diaz ashore". With no crew list, a return and a departure therefore need separate lines.
  - a hedge begins a clause, or follows a mark or an "and". The hedges are not, negative, unconfirmed, maybe, ETA, in, soon, if, unless, when, once, until and after. A crew name in a return or a check-in isn't one.
  - one of them comes after a clause that has need, needs, want, wants, send, get, tell or waiting in it, or that begins with is or are.
  - another clause says something else about what the line would close or check in, as in "Ames back, foam on but Ames missing". For `all`, that's any equipment of its kind, running or not, as in "all pumps off, foam on from pump 2".
- A visitor has to be joined to the other names, as in "Ames and Diaz back" or "Ames, Diaz back". "Ames Diaz back" is flagged.
- A return may have one new capitalized name, but a check-in may not. A visitor's name can't be told from an ordinary word, so "Ames back, Hopefully back" brings Ames back, and so does "Ames and heading back" once a line has sent Heading away.
- One that finds nothing open has a note, until a backdated line opens it. A check-in has none if its own line sends that person away or brings them back.

Equipment
- Equipment is tracked only if it's in the settings, or a line of this incident has started it, even one that has since been corrected or struck out. If new settings leave out `pump`, then "pump 2 on" keeps pump 2 known, but not pump 3.
- It's started only by a clause that begins with its name, or with a list that has it. Any that's passed over with a phrase after it, as in "pump 1 on pump 2 on", is flagged.
- Two names side by side are a list, so "foam pump off" stops the foam. A range isn't one, so "pumps 1-3 on" starts one thing. "pump 2-off" does nothing and isn't flagged, and nor is the second half of "foam on and shut down pump 2".

Stopping with `all`
- It also stops what a backdated line starts before it, and its note changes to match.
- Something that was running, and that the same line starts, keeps its first time and isn't in the note.
- The name has to be that of known equipment, less any number. With just pump 1 and the bow monitor known, "all pumps off" counts and "all monitors off" is flagged. A plural has to be made with -s, -es or -ies on the last word, so "knives" isn't the kind of "knife".
- "all pumps and monitors off" is flagged. So is any other clause that does nothing and has `all` before a stop phrase, as "all off now" does, and a stop with `all` in a description, as in "Ames ashore all secured".
- With someone called All known, "All secured" still stops everything, unless "secured" is also an away, a back or an ok phrase.

Check-ins and roll calls
- An ok phrase after an away phrase is part of the description, so "Ames on pier 9 ok" is only a move. "Ames on pier 9, Ames ok" is both.
- "PAR." and "PAR?" aren't just PAR.
- An ok phrase is never taken for a new visitor. Nor is PAR, unless it's written "Par".
- The bell rings once for all who become overdue together. It also rings if a correction or a backdated line makes someone overdue, and if someone is overdue when the log is opened.

What a saved line means
- Its meaning is fixed when it's committed or corrected, and new settings don't change it. A correction that leaves the words alone may add to what they mean, as when a visitor has become known, but takes nothing away.
- Such a correction adds nothing that an older program may not have read: a note with no space after its #, a roll call, a check-in in words that weren't flagged, a stop with `all` or the other spellings of its name, or anyone in a line with "w/". I have to reword those, or type them again.

Settings
- A phrase can never count if a line of just a name and that phrase doesn't. That rules out one that begins with a crew name or equipment, and a back, ok or stop phrase that has a question mark, a hedge after a mark, or the end of a clause in it. An away or start phrase such as "O.B." does count.
- A default ok phrase gives way if it has an away phrase in it, but a given one may have one, as "safe aboard" does. Either may also be a start or a stop phrase, since the name before it tells which is meant.
- If `report` can't read the incident's settings, it says so and uses the default `check_minutes`.

Keys
- Tab never picks among several names.
- Alt with a letter counts as Esc and then that letter. Esc is missed only if `O` or `[` comes within 50 ms, since a terminal's own keys begin that way.
- Words that are typed afresh after a clear take a new time. Those that undo, redo or Ctrl-Y (put back the last cut) brings into an empty editor have the time of the line that they came from.
- A paste over the warning counts as typing. Page Up and Page Down scroll the warning, and Ctrl-L redraws it. Any other key that isn't a character, such as Enter or Backspace, only takes it down.

The screen and the report
- The preview is cut off at five rows. Once the line is committed, all that's "not tracked" is listed under it.
- A correction's preview doesn't say that it undoes a return, a check-in or a stop that had changed nothing.
- The log stays at its end when a line is backdated, so that line and its notes may be off the screen.
- Where the Away panel has no room for two rows each, it gives the minutes as "20m/8m", away and then silent. In a crowd it gives just one number if the two are the same. It doesn't scroll: it has the number, and widens to about 40 names on a screen of 80 by 24.
- A roll call takes up to four rows, and is cut off there, but the warning has all its names.
- The warning gives the number who are away, and then their names. Closing also warns of running equipment, uncommitted typing and a failed save.
- The report repeats the day's title when the clocks change, and prints a line break or a control character as a space. Its Overdue table is in the order that the silences began.

Times
- Times are kept to the second, and shown in the computer's time zone. Lines with the same time take effect in the order that they were committed.
- `@14:02` is the latest such time up to when the line, or its correction, was begun. More than 12 hours back needs a date, so that a time slightly ahead isn't taken as yesterday's.
- If the clock is set back, a new line gets the time of the latest event, and a note says what the clock read. That's so even if the latest was stamped by a fast clock, and has been struck out. An `@` counts back from that time, and the line is marked as backdated if it's earlier.
- Setting the clock back while the editor is open doesn't shorten a silence on the screen, and after a correction the silence is what it would have been with the clock left alone. There `@-5` is five minutes ago, and a time that the clock has read twice goes by the clock as it was set for the line that's moved, or for a new line is the later one. After a restart, and in the report, only the log's times and the clock are there to go by, so a silence may begin again.

Closing and saving
- Each closing stays on record, even if the log is opened again.
- A signal, a crash or a lost terminal leaves the log open, and loses only uncommitted typing. The report says NOT CLOSED then, and after any late change until the log is closed again.
- If a save fails, logging goes on under a warning, and it's tried again each second. If it still fails at the end, the report is printed and the exit code is 1.
- Only one editor can have an incident open. A damaged log is refused and left as it is, and so is a log.json that's a link. A boat.json may be a link to another file in its folder.
- An editor goes on saving to its own folder if that's renamed, or if the link that led to it is pointed elsewhere. If the folder is removed, its saves fail.
- Any log.json or report.txt in an editor's folder is taken for its own, so one that's copied in is replaced or removed at the next change.
