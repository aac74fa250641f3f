# Notes

## Open questions
- The brief doesn't say whether a closed log is final. It asks for entries that are added late, so a closed log can be opened again, and each closing stays on record.
- It doesn't say what to do with a line that could be read two ways. Such a line may record someone as away, but never as back, because a false "away" is a nuisance and a false "back" leaves someone behind.

## Rules that must always hold
1. Nothing that I've committed is ever rewritten or removed. A correction keeps the earlier wording, and says when it was made.
2. Anyone who left the boat is shown as away until a later line says that they're back. The same goes for what's running.
3. Lines take effect in the order that things happened, whenever I typed them, and a backdated line is marked.
4. A line has the time at which I began it, however long I took to finish.
5. I can't close the log without a warning that names everyone who is still away.
6. The report has every line, in event order.
7. A crash or a power cut loses no committed line, unless the screen was saying that it isn't saved.
