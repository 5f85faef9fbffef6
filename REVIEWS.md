# Reviews

## 2027-01-07, of 09361f6
I ran the built program on a terminal, and tried:
- 900 runs of random pastes, keys and resizes, with odd characters and small part sizes. None panicked. In the 821 that saved, the texts, parts, total cost and sheet matched a separate model.
- Odd lists, prices and file names, a cut-short JSON file, and a folder, a pipe, a link or another file at the sheet's name.
- Two and three windows on one file, in turn and at the same moment. The sheet always matched the JSON.
- Large input. With 10,000 people, a key took 0.05 to 1.1 s, by the number of substitutes. With 100,000 people it took up to 2 s, and with 96,000 characters 0.3 s.

### Bugs, worst first
All use the sample carrier.

**1. An offer changes a recipient's surname, if the list has a comma after it.** The list is:

    name,phone
    "Smith–Jones, Anne",0701

Paste this, which has the same en dash, and press Ctrl-R and Ctrl-S:

    Ask Smith–Jones for the key. The crew meets on Friday at seven by the old ford.

- Right: no offer, as when she's listed as `Anne Smith–Jones`. SPEC.md says that names are never altered to save money, and README.md leaves a dash unprotected only in an unlisted name. NOTES.md does say that punctuation divides a listed name into words, but the order of her names shouldn't decide how she's spelled.
- Seen: it offers `– → -`, and both files have `Ask Smith-Jones`.

**2. A valid list is refused, for a false reason, if its cells have several lines with commas or semicolons.** Start with either of these:

    name,phone,days
    Amina,0701,"Mon; 7 am
    Tue; 7 am
    Wed; 8 am"
    Juma,0702,"Mon; 7 am
    Tue; 7 am
    Wed; 8 am"

and, as a spreadsheet saves it where semicolons are the separator:

    name;phone;address
    Amina;0701;"Ford Road, Plot 4
    Kisumu, Kenya"
    Juma;0702;"Mill Lane, Plot 9
    Siaya, Kenya"

- Right: it opens with 2 people. Each is UTF-8 CSV with a column called `name`, which is all that README.md asks. The first opens without its semicolons, and other lists with semicolons for separators open too.
- Seen: it exits with `can't read the recipients: the first line has no heading called name`. Lists of 8 such people were refused too, though one of 200 opened.

**3. A window says Saved after finding that the file no longer has its messages.** Open two windows on a new `may.json`, type `Friday` in one and `Monday` in the other, and send Ctrl-S to both at once. One tmux command with two `send-keys` did it 3 times out of 3.

- Right: the window whose text was replaced says Not saved. NOTES.md says so "once the file is found changed", and the ticket has Saved go by the JSON file alone.
- Seen: both files have `Friday`. The `Monday` window shows a green Saved, along with `The sheet wasn't written: something else has just changed the saved messages`. Ctrl-Q does then ask.

**4. Two offers in a row change a listed name that an invisible character parts from the next word.** With `Zoë` as the only recipient, paste `ask zoë`, U+200B, `for`, a space and 123 of `a`. Press Ctrl-R twice, and save.

- Right: `zoë` keeps its accent. NOTES.md says that an invisible character may part a listed name from the word beside it, and rule 4 that no name is changed.
- Seen: the first offer removes the U+200B, and the second is `ë → e`. It saves `ask zoefor`.

### For the owner to decide
I saw each of these, and each could hurt a user. Most are in README.md or NOTES.md.
- **An old sheet can sit beside messages that say Saved.** After a save that wrote no sheet, a restart shows Saved and no warning, so the earlier text could be uploaded. A sheet that a spreadsheet has saved with `"phone","message"` or `phone;message` gets there, since it's never replaced again.
- **Messages saved in `may.14` and `may.21` share `may.csv`,** as the ticket's rule has it. Reopen `may.14`, and it says Saved while the sheet has the other day's text.
- **A hand-made `may.csv` that begins `phone,message` is replaced unasked.** Staff have been making such sheets by hand.
- **Saving in `crews.json` beside the list `crews.csv` gives no sheet.** This is NOTES.md's open question.
- **Of two saves at the same moment, the later wins unasked,** as in bug 3.
- **A name in another column isn't protected when it's typed, even with its capitals.** With foremen `Anne–Marie` and `Gerard van ’t Hoff`, an offer makes those `Anne-Marie` and `van 't Hoff`. The ticket accepts this only for names in lower case.
- **An offer changes web addresses too.** `https://x.org/café–día` became `https://x.org/café-dia`.
- **A flag can be cut between two parts,** as in 65 of `a`, 🇰🇪 and 5 of `b`, though SPEC.md says that no character is split.
- **A message that's only a direction mark (U+200E) or a soft hyphen isn't counted as blank,** so it's saved and paid for.
- **A very short window has no room to say that the sheet wasn't written.** With two warnings, that line was missing at 40 by 8, and shown at 60 by 12.

## 2027-01-07, of 03cf15f
A second review of the same code, so the four bugs above still stand. I ran the built program on a terminal, and tried:
- About 40 odd lists, and 40 messages with names, to see what offers change and what they wrongly keep.
- Editing keys, undo, control characters in a paste, keys in the other panels and in the question on quitting, and narrow windows.
- Odd file names, a link to the saved file, a limit on file size, signals and a closed terminal. After SIGTERM at ten moments in a save for 30,000 people, the sheet matched the JSON or the program said that it didn't.
- Large input. With 100,000 people, a file of 192 MB saved in 2 s and reopened in 2 s. A key took at most 0.3 s with 16 fallbacks, with 6 fallbacks for 10,000 people, or with a name of 60 words.

I saw no panic.

### Bugs, worst first
Both use the sample carrier.

**5. One recipient's name can stop the offer for every `Don’t` or `It’s`, which doubles the whole list's bill.** Add this row to sample/crews.csv:

    Gerard van ’t Hoff,0709

Paste this, which names nobody:

    Don’t forget your gloves. The crew meets on Friday at seven by the old ford.

- Right: an offer of `’ → '`, which takes 18 parts to 9, as it does when he's listed as `Gerard van Hoff`. README.md says that the apostrophe in an English ending, as in Don’t, isn't part of a name.
- Seen: the `’` is listed as `×1 in a name, and kept`, and the offers say `None would save a part.` It saves 18 parts.
- The same happens if he's listed with a straight apostrophe, to `It’s` if the list has `Otieno Jr.’s crew`, and to `o’clock` if it has `Mary O’ Brien`.

**6. A valid list with one line for each person is refused, for a false reason, if it has semicolons in its cells.** This is like bug 2, but needs no cell of several lines. Start with:

    name,phone,days (Mon; Tue; Wed)
    Amina,0701,7; 7; 8
    Juma,0702,7; 8; 8

- Right: it opens with 2 people. It's UTF-8 CSV with a column called `name`, which is all that README.md asks.
- Seen: it exits with `the first line has no heading called name`. So does a list with the heading `a|b|c|d` and cells like it, though README.md says only that such a heading can't be a field.
- A list of one column, whose lines are `name`, `Amina; Juma` and `Ali; Bo`, exits with `a row has a different number of cells than the header, on line 2`.

### For the owner to decide
I saw each of these, and each could hurt a user.
- **A Ctrl-C that's meant as Copy can lose the text.** It opens the question on quitting, where a `d` discards at once and other letters, apart from `s`, do nothing. Ctrl-C and then typing `and` ended the program, with nothing saved or printed. There's no redo after Ctrl-Z, either.
- **Some substitutes don't read the same.** `M-PESA › Pay Bill` became `M-PESA ' Pay Bill`, `Kisumu » Siaya` became `Kisumu " Siaya`, and `•5 bags` became `-5 bags`.
- **A phone that's plainly no number gets no warning.** `2.547E+11`, which is how a spreadsheet may save a long number, and `n/a` are saved as phones. If two lists are joined with both their headings, a paid message goes to `name` at `phone`.
- **A list that's corrected while the program is open isn't noticed.** Ctrl-S then says Saved, and writes the old number in the sheet.
- **Reopening a file with another list replaces its messages unasked.** It says Not saved, but Ctrl-S drops the first list's people from both files with no question.
- **Saving through a link leaves an old sheet beside the real file.** With `now.json` linked to `sent/may.json`, a save writes `now.csv`, and `sent/may.csv` keeps the earlier text with no warning.
- **A list is refused if two headings match, even in columns that no message uses,** such as `Note` and `note`, or two that are each one space. The error doesn't say which, and neither README.md nor NOTES.md has the rule.
- **Some spaces have no substitute,** such as U+2005 and U+200A. One of them keeps a message in Unicode, and so stops the offer for its curly apostrophes too.
