# textfit
textfit is a full-screen terminal program for writing one text message to a list of people, when you pay for each part of a long message. One curly apostrophe can put a message in Unicode, which has smaller parts, and so double the bill.

As you type, textfit marks where the message splits, prices it for each person, and offers cheaper characters. It saves the final messages with their total cost, and a sheet to upload to your gateway. It sends nothing itself.

## Try it
Build it, and start it with a carrier, a list of people and a file to save in.

    stet build
    tmp/main sample/carrier.json sample/crews.csv tmp/messages.json

Paste this message. The top line says that the 8 people cost 22 parts, or KES 17.60.

    Hello {name}, the footbridge crew meets on Friday 14 May at 7 am – please bring gloves. We’ll lay the deck if it’s dry. Ask Zoe for €5.

Press Ctrl-R to take the offer of cheaper characters, and they cost 12 parts. Press Ctrl-S to save and Ctrl-Q to quit. The messages are now in tmp/messages.json, and the sheet is tmp/messages.csv. Run the same command to carry on from them.

A mark such as `┃2┃` shows where part 2 begins for the chosen person. A character is red if it's adding parts, and yellow if it could in a longer message or for other people.

| Key | What it does |
|-|-|
| PgUp, PgDn | Shows the message for another person |
| Ctrl-G | Goes to the person whose message costs most |
| Ctrl-R | Takes the best offer, or the one chosen in its list |
| Ctrl-Z | Undoes typing, or an offer |
| Tab | Moves among the panels, and into a long offer or note, where Up and Down scroll or choose |
| Ctrl-S, Ctrl-Q | Saves, and quits |

## Your own files
- **The list** is a UTF-8 CSV file with a column called `name`, and usually one called `phone`. You can save without everyone's phone, but a warning stays on the screen.
- **The carrier** is a JSON file, so copy sample/carrier.json, which has the usual GSM tables, and put in your price. `one_unit` and `two_units` list the standard encoding's characters, and any other character puts a message in Unicode. For each encoding, `single` is the most units in a message of one part, and `part` is the most in each part of a longer one.
- **The messages** are saved as JSON, with each person's text, parts and cost, and the totals.
- **The sheet** is written at every save, so `may.json` gives `may.csv` in the same folder. Its columns are `phone` and `message`, with each person's whole text. Upload it as it is, since a spreadsheet may change the numbers, or run a text as a formula. If the screen warns about the sheet, don't upload it until a new save shows Saved with no warning.

## Fields
In a message, `{heading}` becomes each person's cell in that column of the list. `{place|the usual site}` gives a fallback for those whose cell is empty. You can't save while someone has a gap, which is an empty cell with no fallback, or while a `{` is mistyped or anyone's message is blank.

    tmp/main sample/carrier.json sample/work_days.csv tmp/work_days.json

Paste this, and the 6 people in that list cost 9 parts.

    Hello {name}, your crew meets on {work date} at {place|the usual site}. Please bring gloves, and ask for {foreman}.

The screen says `– in Work date adds 2 parts to the list.` No offer changes a cell, so change `14–15 May` to `14-15 May` in the list yourself and start again, and they cost 7.

## Names
No offer changes a recipient's name, or any word that has a capital. An apostrophe at either end of such a word is kept too, as in Achieng’, so retype the quotation mark in ‘Bring gloves’ by hand.

No program can be sure what's a name. Write any other name as `{=zoë}`, which is sent without the braces and is never changed. You need that for an unlisted name in lower case, or one such as `van ’t Hoff` or `Anne–Marie`. A fallback can't hold `{=…}`, so read an offer before you take it if such a name is there.

## What could surprise you
- The line that warns about the sheet goes when you edit, and an undo doesn't bring it back. So save before you upload.
- An offer may change a web or mail address, unless it's in `{=…}`.
- › » and • are replaced even where they're arrows or come before a number, and some rare spaces have no substitute.
- A phone isn't checked, so `n/a` goes in the sheet like any number.
- The list is read only at the start. If you reopen a file with another list, saving replaces its messages without asking.
- A list with two matching headings, such as `Note` and `note`, is refused.
- If you save through a symbolic link, the sheet goes beside the link, and not beside its target.
- Ctrl-C quits rather than copies, and `d` at its question discards your text.
- Unsaved text doesn't outlive a closed window.
- A save asks before it replaces another window's messages, but if two save at the same moment, the later may win unasked.

NOTES.md has the finer rules.

## What's proved, and what's only tested
`stet prove` checks the proofs, and `stet test --scripts` runs the tests. The proofs start from the carrier and the list as the program has read them. They're about calls that finish, so they don't rule out a crash.

**Counts.** It's proved that a message's parts cover every character once, whole and in order, that each part fits, and that no other split has fewer parts. A message is in Unicode just when the tables lack one of its characters. The total is the sum of each person's own parts, for the text that's in the editor now.

**Offers.** It's proved that every offer lowers the total, and would save less without any one of its substitutions, of which a pair of square brackets is one. Taking it leaves the total that it promised, and changes the messages by nothing but its substitutions. That a substitute has no brace is checked each time. That it reads the same, that it's put in every ordinary place, and that the best offer is found, are only tested.

**Names.** It's proved that one offer changes no cell, nothing in `{=…}`, and no capitalized word or apostrophe beside one, apart from an English ending such as ’s. Nor does it change a spelling that the program looks for, where that stands apart from other words. Which spellings it takes from the list, when typed text matches one, and what counts as a word, a capital, an apostrophe or an ending, are only tested. An offer with a swap next to a name is checked each time, and withheld if a later offer could then change the name. That this is enough for any run of offers is only tested.

**Saving.** It's proved that each person gets one message, with their own name, phone and cells in the editor's text, and that its parts, its cost and the totals are exact. Messages are refused as unfinished just for a mistyped `{`, a gap or a blank message, and the gaps are counted rightly. A save counts only if it wrote the file that you named. It reads that file first, and replaces different messages only if they're the window's own or you agreed. On quitting, the text counts as saved only if the file still has the window's messages. That a window remembers the right messages as its own, the JSON, reopening, and what a failing disk leaves, are only tested.

**The sheet.** It's proved that its text has one row for each saved message, in order, with that person's phone and exact text. It's written only after a save, and only if the file is read again and still has those messages. If a save doesn't write it, or messages reopen as saved without it, the program notes a problem. That the screen shows the problem, that the sheet on the disk gets the right text and name, and that it replaces only a sheet, are only tested.

**Other files.** The program has permission to change any file, since the limits in package.stet can't name one beside the messages. It's proved instead that it writes only the messages and their sheet. Working out those two paths is only tested, and a crash may leave a hidden file beside them.

**Everything else is only tested.** That includes reading the carrier and the list, which cells are empty, which column a heading means, the keys, all that's drawn, and that quitting doesn't lose your text.
