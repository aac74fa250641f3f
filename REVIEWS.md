# Reviews

## 2027-01-07, at 18836b5

I typed into the built program on a terminal, with the crew Ames, Ruiz and Cho and the default settings, unless others are given.

I tried about 120 odd lines, `all` with unusual equipment and with backdating, a strike, accented names, dates back to year 0, and the bell. I also tried a kill and a restart, a hangup, a second editor, a log that's cut short, links, a folder that's moved while in use, screens from 1 by 1 to 400 by 200, a line of 2,000 names, a paste of 100 KB (2 s), 12,000 random keys, and, in a test, the stamps under random undo and redo. Nothing panicked or was slow.

### Bugs, worst first

**1. A departure that follows a start, or another departure, can be dropped with no flag.**

| Line | What it did |
|-|-|
| `pump 1 on and riuz overboard` | Started pump 1, and nothing else. The preview is just "pump 1 running" |
| `PUMP 1 ON AND DIAZ ASHORE` | The same |
| `foam on and 2 medics aboard barge` | Started the foam, and nothing else |
| `Ames ashore and riuz overboard` | Sent only Ames away |
| `Ames ashore Diaz overboard`, `Ames ashore then Diaz aboard barge` | The same |
| `Ruiz back, Ames ashore Diaz overboard` | Brought Ruiz back, as if it were all understood, and sent only Ames away |
| `pump 1 on and Diaz off-boat`, `pump 1 on Ames off-boat` | Started pump 1, and nothing else |

None of these has a flag in the preview, the log or the report. After `pump 1 on and riuz overboard`, `Ames ashore Diaz overboard`, `Ames back` and `all off`, Ctrl-Q closed the log with no warning, "with nobody recorded as away".

Each should track the person or be flagged, as `riuz ashore` and `pump 1 on, riuz ashore` are. Rule 9 in NOTES.md, and README.md, say that every word before the away phrase is tracked, a joiner or flagged, and NOTES.md says that a line is flagged if a hyphen hides an away phrase. README.md allows a name "elsewhere in the line" to be missed, but these stand right before an away phrase.

**2. An editor whose folder has been replaced overwrites another incident's log.**

1. Run `log current`, and enter `Ames ashore` and `Ames back`. Leave that window open.
2. Rename the folder, as with `mv current barge-fire`.
3. In another window, run `log current` for a new incident. Enter `Cho ashore` and `pump 1 on`, and close it.
4. Press Ctrl-Q in the first window.

It ended normally, and neither window said NOT SAVED. current/log.json and current/report.txt then had only the two lines about Ames. The second incident was gone, with no copy. If both editors stay open, each save wipes out the other's lines. The same happens when `current` is a link that's pointed at another incident: the next line in the old window replaced that incident's whole log.

The second incident's lines should survive, with the first editor either saving to its own folder or saying that it can't save. Rule 1 says that nothing committed is ever removed, and NOTES.md says that only one editor can have an incident open.

**3. `all pumps off` misses equipment whose own name is plural, and can say that none was running.**

With `"equipment": ["pump", "bilge pumps"]`, enter `bilge pumps on` and then `all pumps off`. The bilge pumps stayed running, and the note was "no pump was recorded as running". With pump 1 on as well, the note was just "stopped pump 1". It also happens the other way around: with `["lights", "deck lights", "search light"]` all on, `all lights off` left the search light running, with no flag.

All of them should stop. The ticket takes the name as "singular or plural", and covers "whatever has a name that is or ends with that one", and `bilge pumps` ends with the very word that was typed.

**4. `all` refuses a known kind if its first word is other equipment.**

With `"equipment": ["foam", "foam pump 1", "foam pump 2"]`, enter `foam pump 1 on` and then `all foam pumps off`. It was flagged, and the pump stayed running. Without `foam` in the settings it works. With `["foam", "foam branch"]`, `all foam branches off` is flagged too.

Both should count, since NOTES.md says that the name is that of known equipment less any number, with a plural in -s, -es or -ies.

### For the owner to decide

These follow from gaps that README.md or NOTES.md names, or look deliberate, but each could hurt.

- **A description can bring someone back or stop equipment.** `Cho ashore to bring hose and Ames back` takes Ames off the Away panel, as `Ames back, Cho ashore I hope` and `Ames back, Hopefully back` do. `Cho aboard barge to confirm valves shut and all pumps off` stops the boat's own pumps. None is flagged.
- **People are missed with no flag** in `Ames ashore and diaz too`, `Ames ashore plus Diaz`, `2 medics, Ames ashore` and `lt diaz, Ames and Cho ashore`. `Ames, riuz, chp ashore` sends nobody away, and flags only `chp ashore`.
- **Two visitors with one surname are one person.** After `John Diaz ashore` and `Maria Diaz ashore`, one `Diaz back` clears both. Only the first names are flagged.
- **`Everyone back` previews as though it had worked,** which was the ticket's complaint about `All back`. `Both back` and `Crew back aboard` are read the same way, and none of them brings the crew back.
- **A visitor called All is easy to make,** by `All aboard` or `Ames ashore with Ruiz and All secured`. `All back` is then no longer flagged, and brings back only that visitor.
- **Two names of equipment side by side are a list.** With the defaults, `foam pump off` stops the foam, and `foam monitor on` starts two things.
- **A restart after the clock is set back begins a silence again.** Ames, silent for 19 minutes, was shown as "heard 0 min ago". I made this case by moving a saved log's times an hour ahead.
- **Any report.txt in the folder is removed** by the first line, even one that the program didn't write.
