# Ingredient List Decoder

This page takes a cosmetic's ingredient list apart. It gives each ingredient's job, and the least
and the most of it that the label's order allows. It was made for beauty trainees in Thailand who
want to know how much argan oil a conditioner could really contain.

A label lists its ingredients from the largest share down to 1%, and the rest in any order. It
doesn't say where that *1% line* falls. So you place the line, and type any advertised amounts,
which the page calls *claims*, and the ranges tighten.

## Start it

The page has no server of its own. It's written in Stet, whose pages are experimental, and it has
only been tried in Chromium.

    stet run --watch    # serves it at http://127.0.0.1:8080, and needs Node 22.15 or later
    stet test           # runs the tests, some of which need Chromium
    stet prove          # runs the proofs
    stet release        # writes the site to site/dist

## An example

1. Paste this over the whole of the sample list. Argan Oil's row says **trace – 25%**.

       Aqua, Cetearyl Alcohol, Glycerin, Argan Oil, Phenoxyethanol, Parfum

2. Click **Suggest**. Phenoxyethanol is rarely used above 1%, so the line goes just before it, and
   Argan Oil becomes **1% – 25%**. You can also drag the line, or move it with the arrow keys.
3. Type `3` in Glycerin's field. Aqua is now **46% – 93%** and Argan Oil is **1% – 3%**, which is at
   most **7.5 g** of a 250 g pack.

Click any name to get its answer, with a bottle that shows one formula that fits. If a name is
unknown, you can add it to the glossary, which has its own tab. The glossary knows some Thai names,
and jobs can be shown in Thai.

## What's proved, and what's only tested

A label has up to three *parts*: the actives, the main list, and the colors that it "may contain".
A formula *fits* if it adds up to 100% and meets every claim, and its main list is in descending
order and at 1% or more above the line, and at 1% or less below it
([formula.stet](site/src/formula.stet)). Amounts are whole parts per billion. A color may have none,
and anything else has at least one, which the page calls a trace.

These things are proved.

- **The ranges are right.** No formula that fits is outside a range, and some formula that fits
  reaches each end. Rounding only widens a range, by under 0.1 of a point at each end. The formula
  in the bottle fits.
- **Claims that can't fit are flagged.** There's a flag, and no ranges, exactly when no formula
  fits, as when the counted claims come to over 100%. Its reason is true of the rows.
- **Nothing below the line is assumed to be in order.** Any two rows there can swap amounts if their
  claims allow it, and two with the same claim have the same range.
- **An active or a color is never limited by its place.** If two trade places, each with its claim,
  no range or flag changes. No flag or reason blames their place, and only a color can be absent.
- **Each row has its own claim and range.** Its claim is read from its own field. If that can't be
  read, it isn't counted, and gets a message.
- **What outweighs the picked ingredient is named.** The list has each other row that weighs at
  least as much in every formula that fits, once and in the label's order, and no others.
- **Nothing that's pasted is lost.** Each letter, digit and bracket ends up in a row, a heading or
  the footnote, once and in order ([ink.stet](site/src/ink.stet)). Only spaces, separating
  punctuation and the parentheses around an amount can go. The footnote and the text before the list
  are kept to be quoted, unless that text is judged to say just "Ingredients". A list is refused
  only if it splits into over 150 pieces.
- **A row is an active or a color only under that part's heading.** That such a heading has no other
  words is checked on every call.
- **Brackets are never split.** No row, part or footnote starts inside `()`, `[]` or `{}`, however
  they nest or mismatch, apart from square brackets that hold all the colors. Nor is a list cut at a
  comma that's judged to be inside a chemical name.
- **An unknown name gets no invented job.** A row only gets the job of an entry that lists its name,
  in one of the ways under "Names and jobs" ([spelling.stet](site/src/spelling.stet)). A name that's
  listed as it stands is found. Saving an entry never gives it another's name, or loses another.
- **Claims and the line survive an edit,** as long as no part lists a name twice, **even for one
  keystroke.** A typed claim stays with its name, in whichever part "Claims through edits" says, and
  never goes to another name. The line keeps to its neighbors, as "The 1% line" says, or else goes
  just under a name that the edit brought in. Then it passes no older name, unless it would
  otherwise have gone. Correcting a name never moves the line past another, and only removes it if
  that name is its one neighbor.

Only the arithmetic of the ranges and the flag is proved to finish without a crash. That's for up
to 150 ingredients and a line within the main list, which is checked on every call. The other proofs
say what holds if the code, and any library that it calls, finishes.

Everything else is only tested, and these are the main things.

- **Reading a label is a guess.** That means telling headings and footnotes from ingredients,
  finding where each name ends, keeping a point or a hyphen inside it, getting its amount into its
  field, working out what that means, and giving the warnings and notes. The ranges are proved for
  the rows as they were read, so check those against the label. The guess about commas is tried on
  every pair of 32 awkward names with eight separators, and on generated names, amounts and lists.
- **The proofs stop short of the screen,** at the rows of [decoded.stet](site/src/decoded.stet).
  They don't cover wording, drawing, clicks or drags, or that the bottle and the list of what
  outweighs an ingredient are for the one that's picked. Tests compare the page with a model over
  generated edits.
- **Some figures are only tested.** They are the grams, the reason for an ingredient's most, the
  pale bars, the rows that a flag marks, and "Move the line to fit". So is that the bottle has a
  formula for each amount in a range, and that a color with no claim, an upper limit or `0` may be
  absent.
- **Some of the matching of names is only tested.** That means what counts as a letter or as the
  same case, that names with slashes or harmless brackets are found, which entry is offered for an
  unknown name, and that the glossary's form keeps an entry's synonyms.
- **Some edits are only tested.** That means any in a part that repeats a name, which new names go
  above the line, and how a lost line or a deleted row's claim comes back. So are Suggest, Undo, and
  telling a correction from another product.

## The rules

Each subject ends with the ways that it's known to mislead. Those get no warning unless it says so.

### Where a list starts and ends

- The list starts at the first line that begins with just "Ingredients" and a colon, in one or
  several of the languages that the page knows. Such a line starts nothing if it's in brackets or
  the footnote, starts with `*`, `†` or `°`, or ends a part's heading, or if the label has actives.
- With no such line, a heading has to be the first line, or end at the first colon after a short
  product name with no commas.
- ส่วนประกอบสำคัญ often heads a whole Thai list. If it's unpaired and comes before the first
  ingredient, it's taken for the list's own heading. After a product's name it needs a colon.
- A star that starts a sentence or a line begins a footnote if an earlier name ends in a star. In a
  list with commas, one that starts a sentence also does if there's any earlier star, or no comma
  after it. So does any star that's followed only by words such as "certified organic". Any other
  marks an ingredient, since listing a note does less harm than losing an ingredient.
- A footnote runs to the end of the text, and is found before the parts are.
- The footnote and the text before the list are quoted as not counted, unless that text just says
  "Ingredients".

What could mislead:

- A product's name is counted as an ingredient if the list's own heading follows it with no colon.
  Like any row that isn't an ingredient, it changes every range.
- Text after the list is counted, such as "Free from: Talc, SLS", a note that starts with `†`, or the
  same list in another language. That gets a warning only if it leaves a row with a sentence break,
  or with text on both sides of a colon.
- A footnote before the "Ingredients:" line can take the list with it, which is then quoted.

### Parts

- The parts come in this order, and any may be empty. Together they can have 150 ingredients.
- The actives follow "Active ingredient(s)", ส่วนประกอบสำคัญ or สารสำคัญ, but only if "Inactive
  ingredient(s)", "Other ingredient(s)" or ส่วนประกอบอื่น(ๆ) then starts the main list.
- The colors follow "May contain", "Peut contenir", `+/-` or `±`. A sign is no heading if a hyphen
  or a digit comes next, spaces and closing brackets aside, as in `(±)-Menthol`. Square brackets
  that enclose the colors and end the list belong to the heading, if that's just inside or just
  before them.
- A heading may be in any case, with or without a colon. Several for one part may come in a run,
  with only spaces and punctuation between them, as in `Active ingredients / สารสำคัญ:`.
- A heading starts nothing if it's unpaired, repeated, out of order, in the footnote or in brackets
  with names, or if it runs on, as "May contains" does.
- The order and the line apply to the main list alone, and with no main list there's no line. Only
  their own claims and the total limit the actives and the colors.
- A color may be absent. An upper limit on it still allows 0%, and `0` says that this shade has
  none. Other rows refuse `0`. The bottle leaves out what's absent.

What could mislead:

- A heading that the page doesn't know leaves everything in one order. That goes for `+ / -`, `+/−`
  with a minus sign, `May also contain:` and `Active:`, though those with a colon may get a warning.
- Unknown words in a run, as in `May contain/Puede contener:`, stay in the first name, which is then
  unknown.
- A heading counts even in a sentence or alone in brackets. So Aqua is a color in `Tocopherol (±),
  Aqua`, and `(±) Menthol` starts the colors.
- Colors that are only numbers, as in `[+/- 77891, 77491]`, stay in the name before them. A line
  break counts as a space, so `+/-` above a list with hyphens for bullets is no heading either.
- A color with no claim can be up to 100%, so the main list's first ingredient can be a trace. The
  line can't be put above that ingredient, but the ranges allow for it there until it's placed.

### Separators

- Each part has its own separator. It's the comma or the semicolon, unless semicolons, line breaks
  or full stops are over twice as common as commas. Spaces don't separate, and a numbered list has
  to have its numbers taken off.
- A comma in a name is recognized by the numbers and letters around it, as in `1,2-Hexanediol` or
  `N,N-Dimethyl`. Where it could be either, the page guesses and doesn't ask. For any other comma,
  as in `Glycerin, Vegetable`, add that spelling to the glossary.

What could mislead:

- A wrong guess shows as an unknown name, and changes the ranges. `Beta-1, 3-Glucan` and
  `Diethylhexyl 2, 6-Naphthalate` are split, as they are if a line wraps at the comma. But
  `Benzophenone-3,4-Methylbenzylidene Camphor` and `Tripeptide-1,1,2-Hexanediol` are each one row.
- A lone active is split where its name wraps, so half of `Benzyl Alcohol` gets ethanol's job.

### Warnings

The page still shows its rows and ranges when it warns of any of these.

- A bracket is never closed.
- A part's heading starts nothing. Each part gets one such warning, which quotes the first. Only
  ส่วนประกอบสำคัญ over a whole list is spared, so an unpaired `ส่วนประกอบสำคัญ / Active ingredients:`
  gets one for its English.
- The label has actives, and a main list of six or more names in alphabetical order. That may go by
  letters or by words, with or without numbers, and Thai names go as in a dictionary. One name out
  of place is enough to lose the warning.
- A row may be several ingredients, since the list mixes separators, an unknown name has a sentence
  break, or the list or its main list is one unknown row of several words. Only the first is said.
- A row has no letters.
- A part lists a name twice. A name that's in two parts isn't a repeat.
- An unknown row may hold a heading, since it has text on both sides of a colon, and no other
  warning is about it. A colon in brackets or between digits doesn't count.

### Amounts

- A claim can be typed as `5`, `>2`, `<0.5`, `2-5` or `300 ppm`, for example. One that's printed in
  the list is filled in, and means what it would if it were typed.
- A printed amount is the longest run of words after a name that can be read as one, such as `less
  than 1%` or `2 - 5%`. A number stays in the name if the glossary has it there, as in `Blue 1 - 5%`.
- No separator or line break cuts an amount. So a line or a sentence that's only an amount belongs
  to the name before it, and the stop in `max. 20%` or the comma in `max, 20%` is neither a break
  nor a decimal mark.
- A limit's sign counts even if it touches the name, as in `Argan Oil< 1%`, and its sign or words
  count before parentheses, as in `max (5%)`. The signs `＜ ＞ ≦ ≧` mean `< > ≤ ≥`. A printed limit
  that couldn't be typed, such as `< 2-5%`, goes in the field and isn't counted.
- "Not", "no" or "ไม่" before a word or sign for over (over, above, more than, มากกว่า) or under
  (under, below, less than, น้อยกว่า, ต่ำกว่า) gives the opposite limit, with the figure itself
  allowed. So `not over 5%` is 5% at most.
- Amounts are by weight, so `w/w` changes nothing, in either case and with or without spaces or
  brackets. `w/v` and `v/v` come off the name too, but the row says that they aren't counted.
- A word that the page doesn't know, as in `Retinol moins de 1%`, stays in the name, and the figure
  is counted without it. So an amount without brackets after an unknown name gets a note to check it
  against the label, until the name is known or you type in the field.
- An amount after `~` or `≈` gets that note whatever its name, until you type. It's counted as
  exact, unless the sign is inside its parentheses or between two figures, and then it isn't counted.

What could mislead:

- An amount isn't read if it's in front of a name, in square brackets or followed by more words. So
  `50% Argan Oil`, `Argan Oil [50%]` and `Argan Oil 1% max` get no message, and raise no flag.
- `10.000 ppm` is read as 10 ppm, where a European label means 1%.
- Under `Active ingredients (w/v):`, amounts are counted by weight. Only the first row is warned of.
- A limit is taken as exact if its sign isn't known, as `⩽` isn't, or has brackets of its own. So it
  is if the amount is in parentheses, and its words are unknown or run on from the name.

### Names and jobs

- Spellings are compared without case, spaces or punctuation. `Aqua/Water` is known only because
  both halves are the same entry. A near miss stays unknown until someone confirms it.
- If the glossary doesn't list a name as it stands, brackets inside it are ignored whatever they
  say, as in `Cocos Nucifera (Coconut) Oil`.
- Brackets at the start or end of a name, or of a piece between slashes, are only ignored if each of
  their words is harmless. Such a word is in one of that entry's own names, has no letters, or is
  organic, certified, natural, vegetable, pure, virgin, cold, pressed or nano. Case and punctuation
  don't count, so `(Cold-Pressed)` and `(C.I. 77891)` pass. Spaces do, so `(CI77891)` doesn't.
- Any other brackets leave the name unknown, as `Alcohol (Benzyl)` is. "Add it" then offers the
  entry that it would be without them, and one click makes it one of that entry's names.
- The glossary is kept in the browser. An entry that another tab has changed can't be saved from a
  form that was opened before that.

What could mislead:

- No rule can always tell what brackets mean. The harmless `Alcohol, Denat. (SD 40)` is unknown,
  while `Coconut (Hydrogenated) Oil` is taken for coconut oil, and `Propanediol (1,2-)`, which is
  propylene glycol, for propanediol.
- A job is only what the glossary says of a name, so titanium dioxide is a colorant even among a
  sunscreen's actives.
- "It's a misspelling of" goes by letters alone, so it offers Vitamin C for `Vitamin K`.
- If another tab has renamed an entry, an old form can still save it, and the glossary gets both.
- The [starting glossary](site/src/starter_glossary.txt) and the Thai wording haven't been checked
  by a chemist or a native speaker. The sample labels are made up.

### The 1% line

- Until the line is placed, the ranges allow for it to be anywhere. Escape calls a drag off.
- "Rarely over 1%" is a hint for placing it, and never narrows a range.
- At each edit, it stays just under the ingredient that's above it then. If that leaves the main
  list, it stays just over the one that was below it. If that has gone too, or is now first, the
  line isn't placed, until either of its last neighbors comes back.
- A name that's added beside the line goes below it, with two exceptions. One goes above it if it's
  typed in place of a name that was just deleted from there, which lasts until an edit changes some
  other row of the main list. So does one that has been just above the line, even half typed, and is
  put back between the same two rows.
- Moving the line or removing it forgets its past neighbors.

### Claims through edits, and other products

- A claim goes by its name, and follows that name to another part. But once a name has been in two
  parts at once, it has a claim in each, which stays with that part even if a row is deleted.
- A name that's listed twice in one part keeps a claim for each row, through edits before, between
  or after them. Two that are side by side and written alike, or that one edit spans, go by their
  turn.
- Each tab keeps its own product until it's closed.
- Another product clears the line, the claims and the picked ingredient. That's any different text
  that's pasted over the whole of the last, blank space at its ends aside, and any other single edit
  whose changes span more than half of the old text. The pack size is a setting of the page, and
  stays.
- Another product, Clear, the samples and Undo itself all offer Undo for ten seconds, unless all
  that they replace is an untouched sample.

What could mislead, since these offer no Undo:

- Correcting a name, or adding even ` (Organic)` to it, empties its field. So does a glossary edit
  that joins two rows.
- Typing brackets after a name that's listed twice can lose a claim, or move it or the line to the
  other row. A half-typed name counts too, so typing `Dimethicone (and) Dimethiconol` above
  Dimethicone loses its claim.
- Ctrl+Z after another product brings back the text alone. The claims and the line need the page's
  own Undo.

### What outweighs the picked ingredient

- Its answer has a list titled "There's at least as much of". A row is named whether its place or
  its amount shows that, and a tie counts.
- A place only counts above the line. Until that's placed, an earlier row is left out if both could
  be below it, which often leaves just the first ingredient.
- Each row counts on its own, known or unknown, and is written as on its row. So a name can come
  twice, or be the picked one's own. Every other row is named for a color that's claimed to be `0`.
- The list and its title are hidden if there's nothing to name, or while there's a flag. A long list
  scrolls in its own box, after the answer and the bottle.
- It follows whatever is on show, even during a drag, and changes no range, flag or job.

What could mislead:

- The answer may also say "Each of the 7 ingredients before it has to weigh at least as much". That's
  only true of the picked ingredient at its most. The list is true at any amount, so it may name fewer.

## The code

The code is in site/src, where x.tests tests x.stet. saved/ records the types that the browser
keeps, and proofs/ has a few saved searches for proofs.

| Job | Modules |
|-|-|
| Stating what's proved | formula, parts, ink, spelling, line_proofs, positions |
| Working out the ranges | amount, room (one place for the line), possible (every place), conflict, verdict, obstacle (why there's no more) |
| Splitting a label | split, which uses plain, brackets, headings, mentions, footnote and separators |
| Judging a separator | locants (chemical names), amount_breaks, nearby |
| Reading an amount | notation (its units and signs), advertised (its meaning), printed (taking it off a name) |
| Finding a job | names, end_brackets, glossary, starter_glossary, jobs |
| Making the rows | ingredient, label, cautions (the warnings), alphabet, highlights, decoded |
| Keeping what's entered | worksheet, line, homes (a name in two parts), renumbering (a name twice in one), text_change (another product) |
| Holding the page's state | desk, chosen, saved_glossary |
| Drawing the page | app and the views that it uses, each with its styles beside it |

formula, ink, spelling and the tests' slow models repeat the code on purpose, so that one slip can't
change both. The tests share page_helpers, label_helpers, sheet_helpers, drawn_lists and
drawn_amounts.

The page uses Stet's look, icons, tabs, dialogs, toasts, tooltips and combobox, extra/data_table for
the glossary, and extra/sortable's `dragging` for the line. The chart is neither a `Sortable` nor a
data table, since both would let people reorder the ingredients, whose order is the evidence.
extra/panes' divider is left too, since it moves by pixels and the line moves by rows.
