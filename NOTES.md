# Notes

## Open questions
- **Is a character a code point, or all that a reader sees as one?** The carrier's tables list code points, so parts are cut between code points, and the count matches the bill. A character of two units is never cut. A flag, or a letter with a separate accent, is several code points and may span two parts, which the phone joins again.
- **Whose count must a substitution lower?** The total for all recipients, since that is the bill. Turning `…` into `...` may cost one recipient a part while it saves more on the others.
- **Which typed words are people's names?** No program can be sure, so it errs towards keeping them. README.md gives the rule.

## Rules that must always hold
1. The number of parts shown for each person is the number that the carrier charges for, even with characters that take two units.
2. No character is cut in two, lost or repeated where a message splits.
3. A substitution is offered only if it helps to lower the count, and taking an offer saves just what it said.
4. Nobody's name is changed to save money.
5. The saved messages are the ones on the screen, and the saved total is their exact cost.
6. What I typed isn't lost without my say, and saving never overwrites some other kind of file.
