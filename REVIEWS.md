# Reviews

Of the bugs below, 3 to 6 of the second review are still open. The rest have been fixed. So have these gaps: the preview of `Everyone back`, and the people who were missed in `2 medics, Ames ashore`, `lt diaz, Ames and Cho ashore` and `Ames, riuz, chp ashore`.

## 2027-01-07, at 18836b5

I typed into the built program on a terminal, with the crew Ames, Ruiz and Cho and the default settings, unless others are given.

I tried about 120 odd lines, `all` with unusual equipment and with backdating, a strike, accented names, dates back to year 0, and the bell. I also tried a kill and a restart, a hangup, a second editor, a log that's cut short, links, a folder that's moved while in use, screens from 1 by 1 to 400 by 200, a line of 2,000 names, a paste of 100 KB (2 s), 12,000 random keys, and, in a test, the stamps under random undo and redo. Nothing panicked or was slow.

### Bugs, worst first

**1. A departure that follows a start, or another departure, can be dropped with no flag.**

| Line | What it did |
|-|-|
| `pump 1 on and riuz overboard` | Started pump 1, and nothing else. The preview is just "pump 1 running" |
| `PUMP 1 ON AND DIAZ ASHORE` | The same |
| `foam on and 2 medics aboard barge` | Started the foam, and nothing else |
| `Ames ashore and riuz overboard` | Sent only Ames away |
| `Ames ashore Diaz overboard`, `Ames ashore then Diaz aboard barge` | The same |
| `Ruiz back, Ames ashore Diaz overboard` | Brought Ruiz back, as if it were all understood, and sent only Ames away |
| `pump 1 on and Diaz off-boat`, `pump 1 on Ames off-boat` | Started pump 1, and nothing else |

None of these has a flag in the preview, the log or the report. After `pump 1 on and riuz overboard`, `Ames ashore Diaz overboard`, `Ames back` and `all off`, Ctrl-Q closed the log with no warning, "with nobody recorded as away".

Each should track the person or be flagged, as `riuz ashore` and `pump 1 on, riuz ashore` are. Rule 9 in NOTES.md, and README.md, say that every word before the away phrase is tracked, a joiner or flagged, and NOTES.md says that a line is flagged if a hyphen hides an away phrase. README.md allows a name "elsewhere in the line" to be missed, but these stand right before an away phrase.

**2. An editor whose folder has been replaced overwrites another incident's log.**

1. Run `log current`, and enter `Ames ashore` and `Ames back`. Leave that window open.
2. Rename the folder, as with `mv current barge-fire`.
3. In another window, run `log current` for a new incident. Enter `Cho ashore` and `pump 1 on`, and close it.
4. Press Ctrl-Q in the first window.

It ended normally, and neither window said NOT SAVED. current/log.json and current/report.txt then had only the two lines about Ames. The second incident was gone, with no copy. If both editors stay open, each save wipes out the other's lines. The same happens when `current` is a link that's pointed at another incident: the next line in the old window replaced that incident's whole log.

The second incident's lines should survive, with the first editor either saving to its own folder or saying that it can't save. Rule 1 says that nothing committed is ever removed, and NOTES.md says that only one editor can have an incident open.

**3. `all pumps off` misses equipment whose own name is plural, and can say that none was running.**

With `"equipment": ["pump", "bilge pumps"]`, enter `bilge pumps on` and then `all pumps off`. The bilge pumps stayed running, and the note was "no pump was recorded as running". With pump 1 on as well, the note was just "stopped pump 1". It also happens the other way around: with `["lights", "deck lights", "search light"]` all on, `all lights off` left the search light running, with no flag.

All of them should stop. The ticket takes the name as "singular or plural", and covers "whatever has a name that is or ends with that one", and `bilge pumps` ends with the very word that was typed.

**4. `all` refuses a known kind if its first word is other equipment.**

With `"equipment": ["foam", "foam pump 1", "foam pump 2"]`, enter `foam pump 1 on` and then `all foam pumps off`. It was flagged, and the pump stayed running. Without `foam` in the settings it works. With `["foam", "foam branch"]`, `all foam branches off` is flagged too.

Both should count, since NOTES.md says that the name is that of known equipment less any number, with a plural in -s, -es or -ies.

### For the owner to decide

These follow from gaps that README.md or NOTES.md names, or look deliberate, but each could hurt.

- **A description can bring someone back or stop equipment.** `Cho ashore to bring hose and Ames back` takes Ames off the Away panel, as `Ames back, Cho ashore I hope` and `Ames back, Hopefully back` do. `Cho aboard barge to confirm valves shut and all pumps off` stops the boat's own pumps. None is flagged.
- **People are missed with no flag** in `Ames ashore and diaz too`, `Ames ashore plus Diaz`, `2 medics, Ames ashore` and `lt diaz, Ames and Cho ashore`. `Ames, riuz, chp ashore` sends nobody away, and flags only `chp ashore`.
- **Two visitors with one surname are one person.** After `John Diaz ashore` and `Maria Diaz ashore`, one `Diaz back` clears both. Only the first names are flagged.
- **`Everyone back` previews as though it had worked,** which was the ticket's complaint about `All back`. `Both back` and `Crew back aboard` are read the same way, and none of them brings the crew back.
- **A visitor called All is easy to make,** by `All aboard` or `Ames ashore with Ruiz and All secured`. `All back` is then no longer flagged, and brings back only that visitor.
- **Two names of equipment side by side are a list.** With the defaults, `foam pump off` stops the foam, and `foam monitor on` starts two things.
- **A restart after the clock is set back begins a silence again.** Ames, silent for 19 minutes, was shown as "heard 0 min ago". I made this case by moving a saved log's times an hour ahead.
- **Any report.txt in the folder is removed** by the first line, even one that the program didn't write.

## 2027-01-07, at 87bbfe8

A second look at the same code, where the review above didn't go. Its findings still stand, and aren't repeated. The crew and the settings are as above, unless others are given.

I typed about 150 lines into the built program: initials, ranks, head counts, radio codes as phrases, and `all` after "and". I also tried settings that change during an incident, corrections made the next day, corrections after the clock is set back, four time zones and the end of daylight saving, a save that fails and then recovers, SIGTERM with an unsaved log, a log.json that's foreign, missing or a link, a paste of several lines, scrolling and resizing, and the warning with 130 away. Nothing panicked or was slow, and no committed line was lost. I made saves fail by a limit on file size, not by a full disk. For the clock I shifted a saved log's times, or set it in a test that I didn't commit.

### Bugs, worst first

**1. A name in a departure's list is dropped with no flag if an initial follows it.**

Enter `Diaz and J. Lopez aboard barge`. Only Lopez was sent away, and there was no "not tracked" in the preview, the log or the report. After `Lopez back`, Ctrl-Q closed the log with no warning, "with nobody recorded as away". These lose people with no flag too:

| Line | Who was sent away |
|-|-|
| `R. Diaz and J. Lopez overboard` | Only Lopez |
| `Diaz and medic, Ames and Cho aboard barge` | Only Ames and Cho |
| `DIAZ AND LOPEZ, AMES AND CHO ASHORE` | Only Ames and Cho |
| `riuz and chp, Ames ashore` | Only Ames |

Each missing person should be tracked or flagged, as in `Diaz and Det. Lopez aboard barge` and `riuz, chp, Ames ashore`. README.md lets a name "elsewhere in the line" be missed, but these are in the list of who left. Rule 9 covers each word before the away phrase, and NOTES.md says that in a line with a departure, "a clause that may be just more names is flagged".

**2. After the clock is set back, a correction takes someone off the overdue list.**

1. At 14:00, enter `Ames ashore`. At 14:25 Ames is overdue.
2. Set the clock back to 13:25, with the editor still open. Ames is still overdue, which is right.
3. Enter `Ames ok` by mistake, and strike it out. Or, instead, correct the departure to `@13:58 Ames ashore`.

Either way Ames was no longer overdue, and the silence was 0 minutes. It should be 25 minutes after the strike and 27 after the move, as it is when the clock is left alone. Rule 10 says that Ames is shown as overdue, and NOTES.md that setting the clock back while the editor is open "doesn't shorten a silence on the screen". I saw both in a test, and the strike in the built program too, with a shifted log and `check_minutes` of 1.

**3. A start or stop phrase that begins with a digit is accepted, and then ignored with no flag.**

With `"start_phrases": ["on", "10-8"]` and `"stop_phrases": ["off", "10-7"]`, `pump 1 10-8` and `all 10-7` work. But `generator 10-8` and `foam 10-8` started nothing, and `foam 10-7` and `all pumps 10-7` stopped nothing. None of the four was flagged or had a note.

They should count, since each is just a name and one of the boat's phrases. Failing that, `--boat` should refuse the phrase: NOTES.md says that a phrase can never count "if a line of just a name and that phrase doesn't".

**4. `all` with an unknown name isn't flagged after a start or a departure and an "and".**

Enter `pumps 1 and 2 on`, and then `generator on and all pumsp off`. The preview was just "generator running". Both pumps stayed running, and the line had no flag and no note. `Ames ashore and all hoses off`, `foam on and all pumps now off` and `foam on and All back` aren't flagged either. `Ruiz back, foam on and all pumsp off` brought Ruiz back, as if it were all understood.

Each should be flagged, as `generator on, all pumsp off` is. The ticket says that "an unknown name is flagged" and that `All back` is, and NOTES.md lets "and" join a stop with `all` and flags one in a description.

**5. A head count in one departure breaks lists of equipment for the rest of the incident.**

Enter `Ames and 2 aboard barge`, which makes a visitor called 2, and then `Ames and 2 back`. From then on, `pumps 1 and 2 on` and `pumps 1 and 2 off` were flagged and did nothing, and `Ames back, pumps 1 and 2 off` left Ames away. `pumps 2 and 1 on` still worked.

They should start and stop both pumps, as `pumps 1 and 2 on` does in the ticket's cases. Nobody was meant by that 2.

**6. Respacing a crew name in the settings leaves that person away, with no way to type their return.**

With `"crew": ["J.Smith"]` given by `--boat` after `J. Smith ashore` was entered under `"crew": ["J. Smith"]`, both `J. Smith back` and `J.Smith back` were noted as "J.Smith wasn't recorded as away". J. Smith stayed on the Away panel, and the closing records them as away. Mending a doubled space in `De La  Cruz` does the same.

`J. Smith back` should bring back the J. Smith who is on the panel, as rule 2 says. It does work when the new spelling differs more, as with Jose and José.

### For the owner to decide

These follow from what README.md or NOTES.md says, or look deliberate, but each could hurt.

- **A departure that's backdated to the minute of a return is cancelled by it.** After `Ames back` at 16:23:38, `@16:23 Ames aboard barge` left Ames off the Away panel, and the log closed with no warning. The preview does say "Ames is logged as back at", but the committed line has no such note.
- **A rank with a period after "with" hides the name.** `Ames ashore with Det. Diaz from PD` sends Ames and "Det" away, and doesn't flag Diaz.
- **Correcting yesterday's line with `@15:49` moves it to today.** The preview says only "At 15:49:00", with no date. Ames's 30 minutes away became 1,464, with a row under Overdue.
- **One line typed while the clock is fast freezes later stamps,** even once it's struck out. With the clock a day fast, later lines all had that line's time, tomorrow, so the time away is 0 min. Each does note what the clock read.
- **A paste of several lines becomes one line.** `@-9 Ames ashore`, `@-5 Ruiz ashore` and `@-2 Ames back`, pasted together, sent both away nine minutes ago, with no flag.
- **Some equipment is missed with no flag:** `pump 2-on`, `pump 2-off`, and the second part of `foam on and started pump 3` and `foam on and shut down pump 2`. `pumps 1-3 on` starts one thing, called "pump 1-3".
- **A misspelled away phrase isn't flagged.** `Ames ashroe` and `Ames in the skiff` are logged as ordinary lines, and Ames isn't away.
- **If log.json is missing, a new log begins without a word,** even beside the old report.txt. Ctrl-Q alone then replaced that report, the only other record, with an empty one.
- **A backdated line's notes can be off the screen.** In a long log, `@-30 Cho back` for someone who wasn't away changed nothing in view, since the log stays at its end.
