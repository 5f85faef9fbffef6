# Notes

## Rules that must always hold
1. The number of parts shown for each person is the number that the carrier charges for, even with characters that take two units.
2. No character is cut in two, lost or repeated where a message splits.
3. A substitution is offered only if it helps to lower the total for all recipients, and taking an offer saves just what it said.
4. Nobody's name is changed to save money, by one offer or by any run of them.
5. The saved messages are the ones on the screen, and the saved total is their exact cost.
6. Neither saving nor quitting loses a message, mine or one that the file is found to hold, without my say.
7. Each person's message has their own row's cells, exactly as listed, and none is saved with a gap. No offer changes a heading or a cell.
8. Each row of the sheet has that person's own number, and exactly the text that was priced for them.
9. When a save or a reopening shows Saved, the sheet has those messages, or the screen says that it doesn't.
10. The program changes no file but the messages and their sheet, and never writes either over the list or some other kind of file.

## Other rules
**Counts and costs**
- A character is a code point, as in the carrier's tables. So a flag, or a letter with a separate accent, may span two parts, which the phone joins again. In Unicode, one above U+FFFF takes two units.
- There's no limit on a message's parts. A price is from 0 to 100,000, with up to six decimal places, and costs are never rounded.
- Characters are blamed a kind at a time: those of two units, those that the tables lack, and those that the tables lack and that also lengthen a Unicode message, as an emoji or an invisible character does. So a red character may have no offer, and a long one is red with its kind even if its own part has a unit to spare. One in a fallback is red only if its kind adds a part for those who get that fallback.
- An invisible character is drawn as ◌.
- Two notes say what the two-unit or Unicode characters in inserted cells add, compared with an ordinary letter for each. Each shows only if a part is added, and gives a character once for each column. One is for the chosen person. The other is for the whole list, leaves out the `name` column, and gives the characters of just the people whose count they raise.

**The list**
- The headings alone settle the separator, which is the first of comma, semicolon, tab and `|` that gives a heading called `name`. If none does, the list is refused for that, or for its CSV error if no separator can read the first line.
- A row with no name, or a list with nobody, is refused. A row that's repeated gets two messages.
- A cell, a phone or a heading of only spaces or invisible characters is empty. Any other cell or phone is copied exactly, spaces included.
- A heading's capitals and outer spaces don't matter, but its accents and inner spaces do. One such as `Mobile` isn't taken for `phone`. One that's empty, begins with `=`, or has a brace or `|` can't be a field.

**Fields**
- A fallback is all that follows the first `|`, spaces included, and may be empty. It can't hold a brace, and is otherwise like the rest of the text, so an offer's swap is made even in one that nobody gets.
- A `{` is mistyped if it begins neither a field nor `{=text}`, or is a `{=` with another `{` before its `}`. The exception is `{={}`, which sends a brace. A mistyped one stops offers too, and a hint lists the headings that fit in four rows, and then `…`.
- A warning says how many people have a gap, and gives the first person and their first column, in the list's order.
- A refused save gives one reason: a mistyped `{`, or else a gap, or else that someone's message is blank.

**Offers and names**
- An offer may cost one recipient a part, so long as it saves more on the others.
- The substitutes are built in, and one is used only if the carrier's tables make it cheaper. Emoji and fractions have none, and only a Latin letter may lose its accent.
- A capital anywhere protects a word, as in d’Arcy, but not an English ending, as in Zoë’s, Don’t and We’ll. A field's braces and `|` end a word.
- A listed name is one in the `name` column. It's protected whole and word by word, in capitals or not, and with any kind of apostrophe. Accents have to match, but ı counts as i, and ß as ss.
- Spaces, digits and punctuation, other than an apostrophe inside a word, divide a listed name into words, so `Noël, Jean` protects `noël`. A word that ends in ’s counts without it too.
- A dash or a bullet that joins two words of a listed name is kept, where both are typed with what the list has between them. Spaces there, or beside an apostrophe, may be left out, so `O’ Brien` protects `o’brien`.
- A scrap of a listed name, such as the ’t of `van ’t Hoff`, is kept alone or with the rest of the name, and not in a different word, such as Don’t. But a listed word that ends in an apostrophe keeps it before s, d, ll, m, re or ve, unless the word is a pronoun.
- An invisible character doesn't stop a name being found. It's kept inside a name, between a name and its apostrophe or a capitalized word and its ’s, and where it alone parts a listed name from a letter. One in ordinary text may be removed.

**Saving and quitting**
- The program won't start if the file to save in holds anything but saved messages. The file isn't watched, but it's read again at each save and on quitting.
- A save asks first if the file has messages that differ in anything, apart from the JSON's layout, both from the new ones and from those that this window last opened or saved. The question quotes the start of their text. `r` replaces just those, so it's asked again if the file has changed again. Escape, or an `r` that fails, goes back to the text and calls off any quitting.
- Saved and Not saved go by the JSON file alone. Reopened messages are Not saved if the list or the carrier has changed them or their cost. Once the file is found changed or unreadable, the text is Not saved until this run saves it again.
- Ctrl-Q and Ctrl-C ask whenever the text is Not saved, unless it's blank, and do nothing while a question is open.
- After a signal, text that's unsaved, or that the file has lost, is printed to standard error and not saved, so that it can't replace final messages.

**The sheet**
- Its name has `.csv` in place of the saved file's last ending, or added if there's none. A dot that begins the name doesn't begin an ending, so `.may` gives `.may.csv`.
- It's UTF-8 with no byte order mark, and every row ends in CR LF. A cell that has a comma, a double quote or a line break, or begins with U+FEFF, is in double quotes, with its own doubled. Someone with no phone has an empty first cell.
- Every save replaces it unasked, even if it was edited by hand or the text hasn't changed, so `may.json` and `may.txt` share one. A save that's refused, fails or is called off leaves it alone.
- A file is a sheet if its first line is just `phone,message`, with or without a byte order mark or a CR. If anything else has its name, even an empty file or a folder, no sheet is written, and the screen suggests saving under another name.
- If it can't be written, the messages are still saved, a line says why, and a save on quitting goes back to the text. If that's because the messages' file has just been replaced, or can't be read again, the text is also Not saved. If this line still stands when the program ends, it's printed to standard error.
- If messages reopen as Saved, and their sheet is missing, unreadable or not exactly what a save would write, a line says so. Opening writes nothing, and the sheet isn't watched after that.
- Either line is seen in any window from 40 columns by 4 rows, cut short if need be. Any try at saving clears it, as an edit does, even a save that's refused.
