# textfit
A full-screen composer for text messages. As you type, it marks where the message splits into paid parts, counts the parts with each recipient's name, shows which characters are raising the cost, and offers cheaper ones. It saves the final messages with their total cost. It sends nothing.

    stet build
    tmp/main sample/carrier.json sample/crews.csv tmp/messages.json

Paste this, and the 8 people in the sample cost 22 parts. Press Ctrl-R, and they cost 12.

    Hello {name}, the footbridge crew meets on Friday 14 May at 7 am – please bring gloves. We’ll lay the deck if it’s dry. Ask Zoe for €5.

A mark such as `┃2┃` shows where part 2 begins for the chosen person. A character is red if it's adding parts, and yellow if it could in a longer message.

| Key | What it does |
|-|-|
| PgUp, PgDn | Shows the message for another person |
| Ctrl-G | Goes to the person whose message costs most |
| Ctrl-R | Takes the best offer, or the one chosen in its list |
| Ctrl-Z | Undoes typing, or an offer |
| Tab | Moves among the panels, where Up and Down scroll or choose |
| Ctrl-S, Ctrl-Q | Saves, and quits |

## Names
`{name}` becomes each recipient's name. No offer changes that, or any of these in what you type:
- A recipient's name, or one word of it, in capitals or not.
- Any word that has a capital, such as Zoë, O’Neil or d’Arcy. The apostrophe in an English ending, as in Zoë’s, Don’t and We’ll, isn't part of a name.
- An apostrophe at either end of such a word, as in Achieng’ and ‘Aisha, unless it's plainly a quotation mark, as in ‘Zoë’ and ‘Bring gloves’.
- Whatever you write as `{=zoë}`, which is sent without the braces. Use it for any other name. `{={}` sends a brace.

## Files
- **The carrier** is JSON, like sample/carrier.json, which has the usual GSM tables. `one_unit` and `two_units` list the standard encoding's characters. One character that's in neither puts a message in Unicode, where a character above U+FFFF, such as an emoji, takes two units. For each encoding, `single` is the most units in a message of one part, and `part` the most in each part of a longer one.
- **The recipients** are UTF-8 CSV, with a column called `name`. A `phone` column is copied to the saved messages.
- **The messages** are saved as JSON, with each person's text, parts and cost, and the totals. Name the same file again to carry on from it.

## What's proved
- A message's parts cover every character once, whole and in order. Each part's units are counted exactly and fit, and no other split has fewer parts. A message is in Unicode just when the tables lack one of its characters.
- Every offer lowers the total, by what it says, and would save less without any one of its substitutions. A pair of square brackets counts as one substitution.
- A substitution never changes a `{name}`, or a character that was found to be part of a name.
- What's saved has one message for each person, with their name and phone, and its total cost is the price times all its parts.

The rest is only tested. That includes finding the names in a message, filling in `{name}`, turning the parts into text, which characters are blamed, that the best offer is found, the screen, and reading and writing the files. So is the total that the screen and the offers use, which counts once for all the names that take the same units. Generated messages compare it, and the saved parts, with a separate model.
