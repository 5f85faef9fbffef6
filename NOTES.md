# Notes

## Rules that must always hold
1. The number of parts shown for each person is the number that the carrier charges for, even with characters that take two units.
2. No character is cut in two, lost or repeated where a message splits.
3. A substitution is offered only if it helps to lower the total for all recipients, and taking an offer saves just what it said.
4. Nobody's name is changed to save money, by one offer or by any run of them.
5. The saved messages are the ones on the screen, and the saved total is their exact cost.
6. Neither saving nor quitting loses a message, mine or one that the file is found to hold, without my say. Saving never overwrites some other kind of file.
7. Each person's message has their own row's cells, exactly as listed, and none is saved with a gap. No offer changes a heading or a cell, and the list is never written to.
8. Each row of the sheet has that person's own number, and exactly the text that was priced for them.
9. When a save or a reopening shows Saved, the sheet has those messages, or the screen says that it doesn't.
10. The program changes no file but the messages and their sheet.

## Other rules
- A character is a code point, as in the carrier's tables. So a flag, or a letter with a separate accent, may span two parts, which the phone joins again.
- An offer may cost one recipient a part, so long as it saves more on the others.
- Characters are blamed a kind at a time: those of two units, those that the tables lack, and those that the tables lack and that also lengthen a Unicode message, as an emoji or an invisible character does. So a red character may have no offer, as when an emoji needs Unicode anyway, and a long one is red with its kind even if its own part has a unit to spare.
- A character in a fallback is red only if its kind adds a part for the people who get that fallback. An offer's swap is made in every fallback, even one that nobody gets.
- The note above a person's parts gives each two-unit or Unicode character in their inserted cells, once for each column, and only if together they add a part.
- The note on the whole list is the total less what it would be with an ordinary letter for each such character outside the `name` column. It gives the characters of just the people whose count they raise.
- The substitutes are built in, and one is used only if the carrier's tables make it cheaper. Emoji and fractions have none, and only a Latin letter may lose its accent.
- An invisible character is drawn as ◌.
- A `{` that begins neither a field nor `{=text}` stops offers and saving, since it's likely a mistyped field. So does a `{=` with another `{` before its `}`, apart from `{={}`. The hint leaves out any heading that doesn't fit in its four rows, and then shows `…`.
- A heading's accents and inner spaces have to match. One of only spaces or invisible characters is blank. A fallback's spaces are sent as typed.
- A gap's first person and first column go by the list's order, and not the message's.
- A refused save gives one reason: a stray `{`, or else a gap, or else that someone's message is blank.
- A field's braces and `|` end a typed word. Only the `name` column protects a name that's typed in lower case.
- Spaces, digits and punctuation, other than an apostrophe inside a word, divide a listed name into words. So `Noël, Jean` protects a typed `noël`. Accents have to match, but ı counts as i, and ß as ss.
- A dash joins two words of a listed name even with spaces around it, and a bullet counts as one. It's kept where both words are typed with what the list has between them, with or without its spaces.
- A space beside a listed name's apostrophe may be left out, so `O’ Brien` protects `o’brien`. A listed word that ends in an apostrophe keeps it before s, d, ll, m, re or ve, unless the word is a pronoun. Any other letter there makes a different word.
- An invisible character that's between a capitalized word and its ’s is kept.
- An offer is withheld if a later one could then change a name, as when `zoë×2` would become `zoëx2`.
- A first line that isn't CSV with any of the separators, as with a quote left open, is refused for that, and not for having no heading called name.
- Names and other cells are sent exactly as the list has them, spaces included. A row that's repeated gets two messages. A row with no name, or a list with nobody, is refused. A cell of only spaces or invisible characters is empty.
- A price is from 0 to 100,000, with up to six decimal places. Costs are never rounded.
- There's no limit on a message's parts.
- The program won't start if the file to save in holds anything but saved messages, and each save checks that again.
- The file's messages count as other ones if anything in them differs, even a name or a cost. How its JSON is laid out doesn't matter.
- The question about replacing quotes the start of the other text. If the file has yet other messages by the time of `r`, it's asked again. Escape, or an `r` that fails, goes back to the text and calls off any quitting.
- Reopened messages count as unsaved if the list or the carrier has changed them or their cost.
- Ctrl-Q and Ctrl-C ask whenever the text is Not saved, unless it's blank, and do nothing while a question is open. Once the file is found changed or unreadable, the text is Not saved until this run saves it again.
- A file counts as a sheet if its first line is just `phone,message`, with or without a byte order mark or a CR. Any sheet is replaced unasked, even one that was edited by hand, so `may.json` and `may.txt` share one. An empty file isn't a sheet. A folder at the sheet's name takes it too, so another name is suggested.
- A dot that begins the saved file's name doesn't begin an ending, so `.may` gives `.may.csv`.
- A phone of only spaces or invisible characters is no phone, so its cell in the sheet is empty. Any other is copied exactly. A cell that begins with U+FEFF is quoted too.
- If another window replaces the messages before their sheet is written, the sheet is left to that window, and this one says that it wasn't written, and Not saved. So it does if the messages' file can't be read again just then.
- Any edit or try at saving clears a line about the sheet, even a save that's refused, and undoing the edit doesn't bring it back. If the line that it wasn't written still stands when the program ends, it's also printed to standard error, since a quick Ctrl-Q or a signal may come before it's drawn.
- After a signal, text that's unsaved, or that the file has lost, is printed to standard error and not saved, so that it can't replace final messages.
