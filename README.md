# textfit
A full-screen composer for text messages. As you type, it marks where the message splits into paid parts, counts the parts with each recipient's own name and details, shows which characters are raising the cost, and offers cheaper ones. It saves the final messages with their total cost, and a sheet to upload to the gateway. It sends nothing.

    stet build
    tmp/main sample/carrier.json sample/crews.csv tmp/messages.json

Paste this, and the 8 people in the sample cost 22 parts. Press Ctrl-R, and they cost 12.

    Hello {name}, the footbridge crew meets on Friday 14 May at 7 am – please bring gloves. We’ll lay the deck if it’s dry. Ask Zoe for €5.

A mark such as `┃2┃` shows where part 2 begins for the chosen person. A character is red if it's adding parts, and yellow if it could in a longer message or for other people.

| Key | What it does |
|-|-|
| PgUp, PgDn | Shows the message for another person |
| Ctrl-G | Goes to the person whose message costs most |
| Ctrl-R | Takes the best offer, or the one chosen in its list |
| Ctrl-Z | Undoes typing, or an offer |
| Tab | Moves among the panels, and into a long offer or note, where Up and Down scroll or choose |
| Ctrl-S, Ctrl-Q | Saves, and quits |

## Fields
One message can serve every crew, since `{heading}` becomes each person's cell in that column of the list.

    tmp/main sample/carrier.json sample/work_days.csv tmp/work_days.json

Paste this, and the 6 people in that list cost 9 parts.

    Hello {name}, your crew meets on {work date} at {place|the usual site}. Please bring gloves, and ask for {foreman}.

The screen says `– in Work date adds 2 parts to the list.` A cell is always sent exactly as listed, and the list is never written to. So change `14–15 May` to `14-15 May` in the list yourself and start again, and they cost 7.

- **Headings.** Capitals and outer spaces don't matter. A heading that's blank, begins with `=`, or has a brace or `|` can't be used. A `{` that begins no field and no `{=text}` stops offers and saving, and a hint lists the headings.
- **Empty cells.** `{place|the usual site}` sends the text after the first `|` to those whose cell is empty, or has only spaces or invisible characters. `{note|}` sends them nothing there. This fallback can't hold a brace, and is otherwise like the rest of what you type.
- **Gaps.** An empty cell in a field with no fallback is a gap. A warning says how many people have one and who is first, and nothing can be saved. Nor can it if anyone's whole message is blank.
- **What cells cost.** A note above the chosen person's parts says what the costly characters in their name and other inserted cells add, compared with an ordinary letter for each. One at the top says the same for the whole list, leaving the `name` column as it is. Each shows only if a part is added.

## Names
`{name}` becomes each recipient's name. No offer changes that, any other cell or heading, or any of these in what you type, even in a fallback:
- A recipient's name, or one word of it, in capitals or not, and with any kind of apostrophe. A listed word that ends in ’s counts without it too, so `Zoë’s crew` protects zoë.
- A dash that joins two words of a recipient's name, whatever else is in the cell. So `Smith–Jones, Anne` protects Smith–Jones.
- A scrap of a recipient's name, such as the ’t of `van ’t Hoff`, where it stands alone or with the rest of the name. It doesn't protect a different word that contains it, such as Don’t.
- Any word that has a capital, such as Zoë, O’Neil, Van’t or d’Arcy. The apostrophe in an English ending, as in Zoë’s, Don’t and We’ll, isn't part of a name.
- An apostrophe at either end of such a word, as in Achieng’ and ‘Aisha. A single quotation mark looks the same, so retype the one in ‘Bring gloves’ by hand.
- An invisible character inside one of those names, or between it and its apostrophe. It doesn't stop the name being found. Those that alone part a recipient's name from a letter are kept too. Other invisible characters may be removed.
- Whatever you write as `{=zoë}`, which is sent without the braces. Use it for any other name. `{={}` sends a brace.

No program can be sure what's a name, so these need `{=…}`, or an offer may change them. A fallback can't hold `{=…}`, so read an offer before you take it if one of them is there:
- An unlisted name that doesn't look like one: all in lower case, or with a particle such as that of `van ’t Hoff` or `de’ Medici`, a dash such as that of `Anne–Marie`, or a final ’s, which is taken for a possessive.
- A name in lower case whose accents differ from the list's, such as zoë when the list has Zoe.

## Files
- **The carrier** is JSON, like sample/carrier.json, which has the usual GSM tables. `one_unit` and `two_units` list the standard encoding's characters. One character that's in neither puts a message in Unicode, where a character above U+FFFF, such as an emoji, takes two units. For each encoding, `single` is the most units in a message of one part, and `part` the most in each part of a longer one.
- **The recipients** are UTF-8 CSV, with a column called `name`, and any others for fields. The headings alone settle the separator: it's the first of comma, semicolon, tab and `|` that gives a heading called `name`. If none does, the list is refused. A `phone` column is copied to the saved messages. If there's no column with that heading, or some of its cells are empty, you can still price and save the messages, but a warning stays on the screen. Other headings, such as `Mobile`, aren't guessed at.
- **The messages** are saved as JSON, with each person's text, parts and cost, and the totals. Name the same file again to carry on from it.
- **The sheet** is a CSV file beside the messages, described below.

The messages' file isn't watched, but it's read again whenever you save or quit:
- If it has messages other than those that you last opened or saved, as when another window has saved there, a save asks first. `r` replaces just those messages, and Escape goes back. Nothing is asked if the file is missing, or already has what would be written. Any other kind of file is never overwritten.
- If two windows save at the same moment, the later write may win unasked. A window that finds this as it goes to write the sheet says so, and shows Not saved.
- If it no longer has the messages on your screen, or can't be read, Ctrl-Q and Ctrl-C show Not saved and ask whether to save or discard them.

Unsaved text doesn't outlive a closed window. If a signal stops the program, the text is printed in the terminal and kept nowhere else, so save before you close it.

## The sheet
Each save also writes a sheet for the gateway's bulk upload, in the same folder. It has the saved file's name, with `.csv` in place of the last ending, or added if there's none. So `may.json` gives `may.csv`.

    phone,message
    +254700000101,Meet at Kisumu
    0700 000 103,"Meet at Siaya, north bank"
    ,"Meet at the ""old"" ford"

Each person has one row, in the list's order, with their phone, if they have one, and their whole text. The gateway does the splitting. It's UTF-8 with no byte order mark, and every row ends in CR LF. A cell with a comma, a double quote or a line break is in double quotes, with its own doubled. Upload it as it is, since a spreadsheet may change the numbers, or run a text that begins with `=` as a formula.

- **Every save replaces the sheet,** with no question, even if the text hasn't changed. A save that's refused, fails or is called off leaves it alone.
- **If it can't be written,** the messages are still saved, and any earlier sheet is out of date. The screen says why until the next edit or save, and a save on quitting goes back to the text. If you quit while that's showing, it's printed in the terminal too.
- **A line about the sheet is near the top,** so it's seen in any window of 40 columns by 4 rows or more, cut short if need be.
- **It only ever replaces a sheet,** which is a file whose first line is `phone,message`. So you get none if you save in `crews.json` beside the list `crews.csv`, or in a file that ends in `.csv`. The sheet gets no other name, and the screen suggests saving under another.
- **Saved and Not saved go by the JSON file alone.** If messages reopen as Saved, and their sheet is missing, unreadable or not exactly what a save would write, the screen says that the sheet doesn't have these messages, until the next edit or save. Opening writes nothing, so if you see that line, press Ctrl-S before you upload. The sheet isn't watched while the program is open.

## What's proved
The proofs start from the carrier's tables and the list as the program has read them. Reading those files is only tested, and so are which cells count as empty and which column a heading calls for.

**Counts**
- A message's parts cover every character once, whole and in order. Each part's units are counted exactly and fit, and no other split has fewer parts. A message is in Unicode just when the tables lack one of its characters.
- The total is the sum of each person's own parts, for the text that's in the editor now.

**Offers**
- Every offer lowers that total, and would save less without any one of its substitutions. A pair of square brackets counts as one substitution.
- Taking an offer leaves just the total that it promised, and changes the messages by nothing but its substitutions.

That a substitute has no brace is checked each time one is made. That it reads the same, that a swap is made in every ordinary place, and that the best offer is found, are only tested.

**Names.** No offer changes any of these, and each is sent just as it was typed or listed. A name in a fallback is sent to those who get that fallback:
- A field's cell, which for `{name}` is the person's name, and what's inside `{=…}`.
- A word that has a capital, apart from an ’s that no letter follows, or the ending of a contraction that the program lists, such as Don’t and We’ll.
- An apostrophe just before or after such a word, with any invisible characters between them. One that follows an ending is left out.
- Typed text that matches one of the names that the program looks for, even with invisible characters inside it. No letter may be joined to either end, it can't be just another word's ’s, and it can't be longer than the longest name.
- Invisible characters that alone part such text from a letter, apart from one that clings to that letter, as a joiner does. That one is only tested.

That it looks for each recipient's whole name, each word of it and each two that a dash joins, is only tested. So are that a scrap protects no other word, when two spellings match, and what counts as a word, a letter, a capital, an apostrophe, an invisible character or a contraction.

The proofs cover one offer at a time. Each offer with a swap next to a name, with no space between, is checked as it's made, and withheld if a later offer could then change that name. That this is enough for any run of offers is only tested.

**Saving**
- Each person gets one message, with their name and phone. Its text is what's in the editor, with their own row's cell for each field, or its fallback if that cell is empty, and without the braces of `{=…}`.
- Its parts are the carrier's split of that text, and join up to it. Its cost is the price times its parts.
- The saved total is the editor's total, and the total cost is the price times that.
- Messages are refused as unfinished just when there's a stray `{`, or someone has a gap or a blank message.
- The number of people with a gap, the first of them and their first such column are right for the text that's in the editor now.
- A save counts as done only if the messages were written to the file that you named.
- A save reads that file first. It writes only if the file is missing, or holds the same messages, those that this window remembers as its own, or those that you agreed to replace. Another window or program could still save between that read and the write, and the later write then wins.
- The check on quitting reads the file again. The text still counts as saved only if the file holds the messages that this window remembers.

These are only tested:
- That a window remembers just what it last opened or saved, and that `r` agrees to replace just the messages that were asked about.
- Turning the messages into JSON and back, reopening them, and what a failing disk leaves.

**Other files.** The program's permission to change any file couldn't be narrowed. The limits in package.stet can name the messages' file, but not one beside it in whatever folder that is. So nothing stops a stray write as the program runs, and it's proved instead:
- The program's only writes are a save of the file that you named, and an update of its sheet. Code that wrote, renamed or removed any other file would fail `stet prove`.

The library makes hidden files beside those two as it writes, which a crash may leave. That the two paths are worked out rightly from the name that you give is only tested, as is that a run leaves every other file as it was.

**The sheet**
- The text that's made for the sheet reads, as CSV, as `phone,message` and then one row for each saved message, in order. Each row has that message's phone, if it has one, and exactly its text. There's no byte order mark.
- That text is handed over to be written only after a save, from the messages just saved, and only if the JSON file has been read again and still holds them.
- After each save, either the sheet's write succeeded or the program has noted a problem.
- When messages reopen as saved, either the sheet was read and has just that text, or the program has noted a problem. Making that check writes nothing.

These are only tested:
- That the sheet on the disk gets that text, under the right name.
- That it never replaces your list, or any other file that isn't a sheet.
- That the screen shows the problem, if there's one, and that a right sheet isn't called wrong.
- That a window whose messages were replaced before it wrote their sheet says Not saved.
- Its line endings, which cells are quoted, and two windows taking turns to write it.

**Everything else is only tested.** That includes all that's drawn (the numbers as shown, the marks, which characters are blamed, the notes on what cells cost, the hint and the warnings), the keys, and that quitting doesn't lose your text. Generated messages compare the counts, the marks, the notes and the saved parts with a separate model. The proofs are about calls that finish, so they don't rule out a panic.
