# Ingredient List Decoder

A page that takes a cosmetic's ingredient list apart. It gives each ingredient's job, and the least
and the most of it that the label's order allows. It was made for beauty trainees who want to know
how much argan oil a conditioner could really contain.

1. Paste a list, or pick a sample. A sunscreen's actives and make-up's "may contain" colors are
   shown apart. Click a name to see its answer, a bottle with one formula that fits, and what
   there's at least as much of.
2. Drag the **1% line** to where you think it falls. The arrow keys move it too, and Escape calls a
   drag off. Until it's placed, the ranges allow for it to be anywhere.
3. Type any advertised amounts, such as `5`, `>2`, `<0.5`, `2-5` or `300 ppm`. Those that are
   printed in the list are filled in.
4. Add unknown names to the glossary, or edit it on its tab. It knows some Thai names, and jobs can
   be shown in Thai.

It has no server. The glossary is kept in the browser, and each tab keeps its own product until it's
closed. It's written in Stet, whose pages are experimental, and has only been tried in Chromium.

    stet run --watch    # serves it at http://127.0.0.1:8080, and needs Node 22.15 or later
    stet test           # runs the tests, some of which need Chromium
    stet prove          # proves the claims
    stet release        # writes the site to site/dist

## The rules

A label has up to three parts: actives, the main list, and colors that it "may contain". A *claim*
is an advertised amount. A formula *fits* a label if it adds up to 100% and meets every claim, and
its main list is in descending order and at 1% or more above the line, and at 1% or less below it.
That's written down in [formula.stet](site/src/formula.stet). Amounts are whole parts per billion. A
color may have none, and whatever else is listed has at least one, which the page calls a trace.

Three gaps apply to all the rules below.

- **Reading a label is only tested.** That means telling headings and footnotes from ingredients,
  and finding where each name ends and what its amount means. The ranges and the flag are proved for
  the rows as they were read, so check those against the label. "What could mislead" lists the ways
  that they're known to be wrong.
- **What's on the screen is only tested.** The proofs stop at the rows of
  [decoded.stet](site/src/decoded.stet). They don't cover wording, drawing, clicks or drags, or that
  the bottle and the list of what outweighs an ingredient are for the one that's picked. Tests
  compare the page with a model over generated edits.
- **Only the arithmetic of the ranges and the flag is proved to finish without a crash,** for up to
  150 ingredients and a line within the main list, which is checked on every call. The other proofs
  say what holds if the code, and any library that it calls, finishes.

| Rule | Proved | Also only tested |
|-|-|-|
| Every pasted ingredient reaches the page once, in order and in its own part | Each letter, digit and bracket ends up in a row, a heading or the footnote, once and in order. Only spaces, separating punctuation and the parentheses around an amount can go ([ink.stet](site/src/ink.stet)). A row is an active or a color only under that part's heading. That such a heading has no other words is checked on every call. The footnote and any other heading are kept for the page to quote, unless the heading is judged to say just "Ingredients". A list is refused only if it splits into over 150 pieces. | That each row is one ingredient, and that no active or color is left in the main list. The warnings. That a decimal point or a hyphen inside a name or an amount is kept. |
| Commas inside parentheses never split an ingredient | No row, part or footnote starts inside `()`, `[]` or `{}`, however they nest or mismatch. The one exception is square brackets that hold all the colors and end the list. | The warning about a bracket that's never closed |
| Nor do commas inside chemical names | Only that a comma isn't picked for a cut if it's judged to be inside a name | The judging, which is a guess and can be wrong. It's tried on every pair of 31 awkward names with eight separators, and on generated names, amounts and lists. |
| Unknown names get no invented purpose | A row only gets the job of an entry that lists its name, with the same letters and digits. It may match as it stands, without its brackets, or in every part between slashes. Brackets at an end are only ignored if their words are harmless, but those inside a name, or with only digits, are ignored whatever they say (see "Brackets in a name", and [spelling.stet](site/src/spelling.stet)). A name that's listed as it stands is found. Saving an entry never gives it another's name, and never loses another entry. | What counts as a letter or as the same case. That names with slashes or harmless brackets are found, and which entry is offered for an unknown one. That the form keeps an entry's synonyms. |
| The ranges are right | No formula that fits is outside a range, and some formula that fits reaches each end. Rounding only widens a range, by under 0.1 of a point at each end. The example formula fits. | The grams, the reason for a limit and the pale bars. That there's an example for each amount between the ends. |
| An active or a color is never limited by its place | If two of them trade places, each with its claim, every ingredient keeps its range, and no flag comes or goes. No flag or reason blames their place. Only a color can be absent. | That a color with no claim, an upper limit or `0` may be absent. That reordering the text just reorders the rows. |
| What outweighs the picked ingredient is named | The list has each other row that weighs at least as much in every formula that fits, and no others. Each comes once, in the label's order. Once the line is placed, coming earlier in the main list is enough above the line, and counts for nothing below it. | That it follows a drag, is hidden when it's empty or there's a flag, and leaves the answer and the bottle in view |
| Each row has its own claim and range | Each ingredient has a row. Its claim is read from its own field, and its range is the one for its place, given all the claims and the line. If its field can't be read, that isn't counted, and gets a message. | That a printed amount gets into its field, and means what it would if it were typed. One that isn't recognized stays in the name, and gets no message. Which rows ask for a check. |
| Claims and the line survive an edit | This is proved only while no part lists a name twice, **even for one keystroke,** as it does if a half-typed name matches another. A typed claim stays with its name, and never goes to another. It follows the name to another part unless the name has been in two parts at once. At each edit of the text, the line stays just under the ingredient that's above it then. If that leaves the main list, the line stays just over the one that was below it. If that has gone too, or is now first, the line isn't placed. The one exception is that it may go just under a name that the edit brought in, and then it passes no name that was there before, unless it would otherwise have gone. Correcting one name never moves it past another, and only removes it if that name is its one neighbor. | Parts that repeat a name, where typing brackets can lose or move a claim or the line (bug 1 in [REVIEWS.md](REVIEWS.md)). Which new names go above the line (see "The line through edits"), and where a line that has gone comes back. That a claim comes back with a row that was deleted from one of two parts. Suggest, Undo, and telling an edit from another product, such as one that's pasted over the whole list, which clears them. |
| Ingredients below the line are never assumed to be in order | Any two there can swap amounts, if their own claims allow it, and the formula still fits. Two rows there with the same claim have the same range. | That they're drawn with no rank |
| Claims that can't fit 100% are flagged | There's a flag, and no ranges, exactly when no formula fits. So there's one whenever the counted claims have to come to over 100%. It always has a reason, which is true of the rows. | Which rows it marks, and "Move the line to fit" |

## The line through edits

A name that's added beside the line goes below it, with two exceptions.

- **One that's typed in place of a name just deleted above the line goes above it.** That lasts
  until an edit changes some other row of the main list.
- **Taking back a slip brings the line back.** A name that has been just above the line, even half
  typed, goes above it again if it's put back there, between the same two rows. A line that has gone
  also comes back when either of its last neighbors does.

Moving the line, or removing it, forgets all of that.

## What outweighs the picked ingredient

Its answer has a list titled "There's at least as much of". That names each other row that weighs at
least as much in every formula that fits, whether its place or its amount shows it. A tie counts.

- **A place only counts above the line.** Until the line is placed it may be anywhere, so an earlier
  row is left out if both could be below it. With no line and no claims, that often leaves just the
  first ingredient, as it does for the sample conditioner.
- **Each row counts on its own,** known or unknown, and is written as on its row, in the label's
  order. So a name can come twice, or be the picked one's own. Every other row is named for a color
  that's claimed to be `0`.
- **Neither the list nor its title is shown** if there's nothing to name, or while there's a flag.
- **A long list scrolls** in its own box, which comes after the answer and the bottle.
- It's always for the ingredient, the text, the claims and the marker on show, even during a drag,
  and it changes no range, flag or job.

## Labels in parts

The parts come in this order, and any may be empty. Each is split as a whole list is, with its own
separator. Headings are in any case, with or without a colon. Several for one part may come in a
run, with only spaces and punctuation between them, as in `Active ingredients / สารสำคัญ:`.

- **Actives** follow "Active ingredient(s)", ส่วนประกอบสำคัญ or สารสำคัญ, but only if "Inactive
  ingredient(s)", "Other ingredient(s)" or ส่วนประกอบอื่น(ๆ) then starts the main list. Text before
  them is quoted as not counted, unless it just says "Ingredients".
- **Colors** follow "May contain", "Peut contenir", `+/-` or `±`. A sign is no heading if a hyphen
  or a digit comes next, spaces and closing brackets aside, as in `(±)-Menthol`.
- **Square brackets** that enclose the colors and end the list belong to the heading, if that's just
  inside or just before them. No other brackets are ever split.
- **ส่วนประกอบสำคัญ over a whole list** is common on Thai labels. If it's unpaired and comes before
  the first ingredient, it's quoted as not counted, and gets no second warning.
- **Any other heading** starts nothing, and gets a warning. It may be unpaired, repeated, out of
  order, in the footnote, or in brackets with names. The footnote is found before the parts are.
- **The order and the line** apply to the main list alone. Only their own claims and the total limit
  an active or a color. The line moves and is suggested only in the main list, and for the marker,
  an ingredient that leaves the main list has gone. With no main list there's no line.
- **A color may be absent.** An upper limit on it still allows 0%, and `0` says that this shade has
  none. Other rows refuse `0`. The bottle leaves out what's absent.
- **A name in two parts** has a row and a claim in each, and isn't a repeat. From then on its claims
  stay with their parts, even if a row is deleted. Any other name takes its claim along when an edit
  moves it to another part.
- **An alphabetical main list** of six or more names gets a warning if the label has actives. Its
  ranges are still shown. The order may go by letters or by words, with or without numbers, and Thai
  names go as in a dictionary. One name out of place is enough to lose the warning.

These are the limits of those rules.

- Words that the page doesn't know, as in `May contain/Puede contener:`, end a run. They stay in the
  first name, which is then unknown.
- A heading counts wherever it is, even in a sentence or alone in brackets, so Aqua is a color in
  `Tocopherol (±), Aqua`. One that runs on, as "May contains" does, only gets a warning.
- Headings that start nothing get one warning for each part, which quotes the first of them.
- A line break after a sign counts as a space, so `+/-` above a list with hyphens for bullets is no
  heading.
- Only ส่วนประกอบสำคัญ is spared the warning, so an unpaired `ส่วนประกอบสำคัญ / Active ingredients:`
  gets one for its English. After a product's name it needs a colon, as "Ingredients" does, or else
  that name is taken for the first ingredient.
- Nothing but the total limits a color with no claim, so it can be up to 100%, and the main list's
  first ingredient can be a trace. The line can't be put above that first ingredient, but the ranges
  allow for it to be there until it's placed.

## Choices that the brief left open

- **A comma in a name** is recognized by the numbers and letters around it, as in `1,2-Hexanediol`
  or `N,N-Dimethyl`. Where it could be either, the page guesses and doesn't ask. `Beta-1, 3-Glucan`
  is split, while `Benzophenone-3,4-Methylbenzylidene Camphor` and `Tripeptide-1,1,2-Hexanediol`
  are each kept as one. A wrong guess shows as unknown, and changes the ranges. For any other comma, as in `Glycerin,
  Vegetable`, add that spelling to the glossary.
- **The separator** is the comma or semicolon, unless semicolons, line breaks or full stops are over
  twice as common as commas. The page warns of a list that mixes them, of an unknown name with a
  sentence break, of a row with no letters, and of a list or a main list that's one unknown row.
  Spaces don't separate, and a numbered list has to have its numbers taken off.
- **The list starts** at the first line that begins with just "Ingredients" and a colon, in one or
  several of the languages that the page knows. Whatever comes before is quoted as not counted. Such
  a line starts nothing if it's in brackets or the footnote, starts with `*`, `†` or `°`, or is the
  end of a part's heading, or if the label has actives. With no such line, a heading has to be the
  first line, or end at the first colon after a short product name with no commas.
- **An unknown row with text on both sides of a colon** gets a warning that it may hold a heading,
  unless another warning is about that row. A colon in brackets or between digits doesn't count.
  The row is still counted, as are those after it.
- **A star that starts a sentence or a line** begins a footnote if an earlier name ends in a star.
  In a list with commas, one that starts a sentence also does if there's any earlier star, or no
  comma after it. So does any star that's followed only by words such as "certified organic".
  Otherwise it marks an ingredient, since listing a note does less harm than losing an ingredient.
  The page quotes a footnote, or a product's name, that it hasn't counted.
- **A printed amount** is the longest run of words after a name that can be read as one, such as
  `less than 1%` or `2 - 5%`. A number stays in the name if the glossary has it there, as in
  `Blue 1 - 5%`. It means what it would if it were typed, whatever separates the list and wherever its
  line wraps. So a line or a sentence that's only an amount belongs to the name before it, and the
  stop in `max. 20%` or the comma in `max, 20%` is neither a break nor a decimal mark. One that's in front of a name, in square
  brackets, or followed by more of the name isn't read.
- **A word that the page doesn't know,** as in `Retinol moins de 1%`, stays in the name, which is
  then unknown, and the figure is counted without it. So whenever an amount without brackets follows
  an unknown name, its row asks the reader to check it against the label. That note goes once the
  name is known or she types in the field.
- **An amount after `~` or `≈`** gets the same note, whatever its name, until she types. It's counted
  as exact, unless the sign is inside its parentheses or between two figures, and then it isn't
  counted.
- **A limit's sign** counts even if it touches the name, as in `Argan Oil< 1%`, and its sign or words
  count before the amount's parentheses, as in `max (5%)`. Typed or printed, `＜ ＞ ≦ ≧` mean
  `< > ≤ ≥`. A limit that couldn't be typed, such as `< 2-5%`, goes in the field and isn't counted.
- **A limit can be denied,** typed or printed. "Not", "no" or "ไม่" before a word or sign for over
  (over, above, more than, มากกว่า) or under (under, below, less than, น้อยกว่า, ต่ำกว่า) gives the
  opposite limit, with the figure itself allowed. So `not over 5%` is 5% at most.
- **Amounts are by weight.** So `w/w` after one changes nothing, typed or printed, in either case and
  with or without spaces or brackets. `w/v` and `v/v` come off the name with their figure too, but
  the row says that the amount isn't counted, since it isn't by weight.
- **Spellings** are compared without case, spaces or punctuation. `Aqua/Water` is known only because
  both halves are the same entry. A near miss stays unknown until someone confirms it.
- **Brackets in a name** matter only if the glossary doesn't list the name as it stands.
  - Inside it, as in `Cocos Nucifera (Coconut) Oil`, they're ignored, whatever they say.
  - At its start or end, or those of a part between slashes, they're ignored only if each word in
    them is a word of one of that entry's own names, has no letters, or is one of these: organic,
    certified, natural, vegetable, pure, virgin, cold, pressed, nano. Case and punctuation don't
    count, so `(Cold-Pressed)` and `(C.I. 77891)` pass. Spaces do, so `(CI77891)` doesn't.
  - Otherwise the name is unknown, as `Alcohol (Benzyl)` is. "Add it" then asks whether it's the
    entry that it would be without its brackets, and one click makes it one of that entry's names.
  - No rule can always tell what brackets mean. This one leaves the harmless `Alcohol, Denat. (SD
    40)` unknown, and takes `Propanediol (1,2-)`, which is propylene glycol, for propanediol.
- **A claim goes by its name,** so correcting `Argan Oill` empties its field, and removes the marker
  if that has no other neighbor.
- **"Rarely over 1%"** is a hint for placing the line, and never narrows a range.
- **Pasting another product** clears the marker and the claims, with Undo. That's any different text
  that's pasted over the whole of the last, blank space at its ends aside, and any other single edit
  whose changes span more than half of the text. Clear, the samples and Undo itself also offer Undo,
  for ten seconds, unless all that they replace is an untouched sample. The pack size is a setting
  of the page, and stays.
- **A name that's listed twice** in one part keeps a claim for each row, through edits before,
  between or after them, unless brackets are typed after one. Two that are side by side and written alike, or that one edit spans, go by
  their turn. The page warns of repeated names.
- **An entry that another tab has changed** can't be saved from a form that was opened before that,
  unless it was renamed. Then the glossary gets both.
- A list can have up to 150 ingredients, in all its parts together.

## What could mislead

These are known limits, mostly from [REVIEWS.md](REVIEWS.md). None gets a warning unless it says so.

**Rows that aren't the label's ingredients** change every range.

- A product's name is counted if "Ingredients" is on the next line with no colon.
- Text after the list is counted, such as "Free from: Talc, SLS", a note that starts with `†`, or the
  same list in another language. That gets a warning only if it leaves a row with a sentence break,
  or with text on both sides of a colon.
- A footnote runs to the end of the text. So one that comes before the "Ingredients:" line can take
  the list with it, which is then quoted as not counted.
- A name can be split if a space or a line break follows its comma, as in `Diethylhexyl 2,
  6-Naphthalate`. So is a lone active whose name wraps, and half of `Benzyl Alcohol` then gets
  ethanol's job.
- A heading that the page doesn't know leaves everything in one order. That goes for `+ / -`, `+/−`
  with a minus sign, `May also contain:` and `Active:`. Those with a colon may get its warning.
- `(±) Menthol` starts the colors, and colors that are only numbers, as in `[+/- 77891, 77491]`, stay
  in the name before them.

**Amounts** can be missed or misread.

- `Argan Oil [50%]`, `50% Argan Oil` and `Argan Oil 1% max` have no amount, so they raise no flag.
- `10.000 ppm` is read as 10 ppm, where a European label means 1%.
- Under `Active ingredients (w/v):`, amounts are counted by weight. Only the first row is warned of.
- A limit is taken as exact if its sign isn't known, as `⩽` isn't, or has brackets of its own. So it
  is if the amount is in parentheses, and its words are unknown or run on from the name.

**Jobs** are only what the glossary says of a name.

- Brackets can give the wrong one, as they do for `Coconut (Hydrogenated) Oil`.
- Titanium dioxide is a colorant even among a sunscreen's actives.
- "It's a misspelling of" goes by letters alone, so it offers Vitamin C for `Vitamin K`.

**What's been entered** can be lost or moved, with no Undo.

- Typing brackets after a name that's listed twice, even for one keystroke, can lose a claim, or move
  it or the line to the other row.
- Adding to a name, even ` (Organic)`, empties its field. So does a glossary edit that joins two rows.
- Ctrl+Z after another product brings back the text alone. The claims and the line need the page's
  own Undo.

**"Each of the 7 ingredients before it has to weigh at least as much"** is only true of the picked
ingredient at its most. "There's at least as much of" is true at any amount, so it may name fewer.

The glossary's notes and the Thai wording haven't been checked by a chemist or a native speaker, and
the sample labels are made up. The starting glossary is
[starter_glossary.txt](site/src/starter_glossary.txt).

## The code

Everything is in site/src, apart from a few saved searches for proofs in proofs/.

- **What the proofs go by:** formula, parts, ink and spelling.
- **The arithmetic:** amount, room (one place for the line), possible (every place), conflict,
  verdict and limit.
- **Reading a label:** plain, brackets, mentions, headings, split, locants, advertised, names,
  end_brackets, glossary, ingredient, alphabet and label.
- **The rows:** worksheet (what's been entered), slots (what the line remembers) and decoded.
- **The state:** desk, chosen and saved_glossary.
- **The views** start at app.stet, and have their styles beside them.

It uses Stet's look, icons, tabs, dialogs, toasts, tooltips and combobox, extra/data_table for the
glossary, and extra/sortable's `dragging` for the marker. The chart is neither a `Sortable` nor a
data table, since both would let people reorder the ingredients, whose order is the evidence.
extra/panes' divider is left too, since it moves by pixels and the marker moves by rows.
