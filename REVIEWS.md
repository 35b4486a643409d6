# Reviews

## 2027-01-09, at a03fc15

I pasted about 170 awkward labels into the page: headings, footnotes, parts, Thai, chemical names
and printed amounts. In Chromium, I compared the ranges, the flag and "There's at least as much of"
with a separate exact model on 240 generated labels, and they all agreed. I also tried edits a key
at a time, Undo, a reload, two tabs, full storage, 200 random steps, a 200 KB paste, and 150 rows on
a laptop and a phone. I didn't try dragging by hand, or see Thai drawn. ⏎ is a line break.

### Bugs

**1. Typing brackets after a name can move a claim or the line to another row, or lose a claim.**
There's no warning and no Undo. Type the additions a key at a time. If they're pasted in, the claims
in a and c stay put.

- a. In `Aqua, Titanium Dioxide, Glycerin, Argan Oil, Titanium Dioxide, Parfum`, enter `10` for the
  first Titanium Dioxide and `0.5` for the second. Then type ` (nano)` after the first.
  - Right: the second keeps `0.5`, and Argan Oil is trace – 24.9%. README.md says that a name that's
    listed twice keeps a claim for each row, through edits before them.
  - Seen: the second has `10`, its `0.5` is gone, and Argan Oil is 10% – 22.5%.
- b. In that list with no claims, put the line after the first Titanium Dioxide, and type the same.
  - Right: the line stays just over Glycerin, and Argan Oil is still at most 1%.
  - Seen: the line jumps to under the second Titanium Dioxide, and Argan Oil is 1% – 24.8%.
- c. In `Aqua, Glycerin, Dimethicone, Argan Oil, Parfum, Citric Acid`, enter `2` for Dimethicone.
  Then type `, Dimethicone (and) Dimethiconol` after Aqua. Neither list repeats a name.
  - Right: Dimethicone, which wasn't touched, keeps its `2`, and Argan Oil is at most 2%.
  - Seen: its field is empty, and Argan Oil is at most 20%.

**2. Text before "Ingredients:" is counted as the main ingredient if it has a comma or a `|`.**

- Paste `For dry, damaged hair⏎Ingredients: Aqua, Cetearyl Alcohol, Glycerin, Argan Oil, Parfum`.
- Right: five rows, with Argan Oil at most 25% and the text before them quoted as not counted, as
  happens with `For dry hair`. Failing that, a warning. A range mustn't rule out what the label
  allows.
- Seen: six rows, which start with "For dry" at 16.6% – 100% and "damaged hair Ingredients: Aqua".
  Argan Oil is at most 20%, there's at least as much of "For dry", and there's no warning.
- `Ingredients | ส่วนประกอบ: Aqua, Glycerin, Argan Oil` gets a row called "Ingredients" in the same
  way. `Argan Conditioner, 250 ml⏎Ingredients: Aqua, Glycerin, Argan Oil 30%` is flagged as over
  100%, though it fits.

**3. An entry that another tab has renamed can be saved from an old form.** This one is small.

- Open "Edit Allantoin" in two tabs. In one, change its name to `Allantoine` and save. In the other,
  change what it does and save.
- Right: it's refused, since README.md says that an entry that another tab has changed can't be
  saved from a form that was opened before that.
- Seen: it's saved with no message, and the glossary has both entries.

### For the owner to decide

README.md names most of these gaps, and they may be deliberate. Each could mislead a trainee, and
none gets a warning unless it says so.

- **A name is split where a line wraps at its comma.** `Aqua, Diethylhexyl 2,⏎6-Naphthalate, Argan
  Oil` has four rows, as it does with a space there, though SPEC.md says never. README.md says that a
  wrong guess only shows as unknown, but it also cuts Argan Oil's most from 33.4% to 25%.
- **The first screen seems to contradict itself.** It says "Each of the 7 ingredients before it has
  to weigh at least as much", and then lists only Aqua under "There's at least as much of". The
  sentence is only true of argan oil at its most, and doesn't say so.
- **A similar product inherits the last one's claims and line, with no Undo.** In `Aqua, Cetearyl
  Alcohol, Glycerin, Argan Oil, Parfum`, enter `5` for Argan Oil. Paste over it all a list three
  times as long that starts with the same two names and ends with Parfum. Its argan oil is "exactly
  5%". "Half of the text" is measured on the old text alone.
- **An unknown sign makes a limit exact.** `Retinol ≦ 1%` and `Retinol ＜ 1%` give "exactly 1%".
- **Some printed amounts are passed over.** `Aqua, Glycerin, Argan Oil [50%], Parfum` and the same
  with `50% Argan Oil` can't fit 100%, but get no flag and no message.
- **Some are misread.** `Niacinamide (10.000 ppm)` is exactly 0.001%, where a European label means
  1%. Under `Active ingredients (w/v): Zinc Oxide 10%, Avobenzone 3%`, both are counted by weight,
  and only the first asks for a check.
- **A sign in a name starts the colors.** In `Aqua, Glycerin, (±) Menthol, Argan Oil, Parfum`, Argan
  Oil is a color, at 0% – 100%.
- **A heading that isn't known leaves everything in one order.** That goes for `+ / -`, `+/−` with a
  minus sign, and `May also contain:`. `Active: Zinc Oxide 20%; Inactive: Water, Glycerin, Argan Oil,
  Talc` has "exactly 20%" of argan oil, with only a note to check the zinc's amount.
- **A product's name above "Ingredients" with no colon is counted.** `Argan
  Conditioner⏎Ingredients⏎Aqua⏎Glycerin⏎Argan Oil` has five rows, and at most 20% of argan oil.
- **Brackets can still give the wrong job.** `Propanediol (1,2-)` is taken for propanediol, and
  `Coconut (Hydrogenated) Oil` for coconut oil.
- **Adding to a name empties its field.** Typing ` (Organic)` after Argan Oil drops its claim, though
  it's still known as the same entry.

## 2027-01-09, at e38f879

This second review looked where the first didn't, in the released page in Chromium. I dragged the
line by mouse and by touch, with Escape, past the window's edge, on labels in parts and under a flag.
I made several edits in a row beside the line, and made and took back slips all through two labels
that have a name in several parts. I tried the glossary's table and dialogs, the pack size, 1,230
bottles from the slider on 120 generated labels, and about 140 more awkward labels. Nothing crashed,
and the drags and the bottles' totals were right. This machine has no Thai font, so I didn't see Thai
drawn either. The bugs are numbered on from the first review's. None of them gets a warning.

### Bugs

**4. A second edit beside the 1% line moves it past an ingredient, or removes it.** There's no Undo.
No name is repeated at any keystroke, so this is a case that README.md calls proved: the line stays
just under the same ingredient, or else just over the one that was below it.

- a. In `Aqua, Cetearyl Alcohol, Dimethicon, Phenoxyethanol, Parfum, Citric Acid`, put the line after
  Dimethicon. Type or paste ` Argan Oil,` after `Dimethicon,`. It's below the line, at trace – 1%.
  Now add the missing `e` to Dimethicon.
  - Right: the line stays just over Argan Oil, which is still at most 1%.
  - Seen: the line jumps to under Argan Oil, which becomes 1% – 25%.
- b. In `Aqua, Cetearyl Alcohol, Glycerin, Dimethicon, Phenoxyethanl, Argan Oil, Parfum`, put the
  line after Dimethicon. Correct that, and the line is "After Dimethicone". Then correct
  Phenoxyethanl.
  - Right: the line stays under Dimethicone, which that edit didn't touch, and Argan Oil is at most
    1%.
  - Seen: the line is gone, and Argan Oil is at most 16.7%. Deleting the row above the line and then
    the row below it does the same.

**5. A printed limit can be read 10 or 100 times too small.**

- Paste `Active ingredient: Zinc Oxide max. 20%. Inactive ingredients: Water, Glycerin, Argan Oil`.
- Right: at most 20%, which is what `max 20%` gives, or the same words with a second active.
  README.md says that a printed amount means what it would if it were typed.
- Seen: "at most 0.2%", and "That's what's advertised". Its field has `max, 20%`.
- The same happens with `up to⏎20%` or `ไม่เกิน⏎20%` there, and in a list with full stops. In `Aqua.
  Glycerin. Salicylic Acid max. 2%. Argan Oil. Parfum.` the acid is at most 0.2%, and Argan Oil is at
  most 1% where 2% is right.
- It can hide a flag. `Aqua. Glycerin. Argan Oil min. 40%. Parfum.` can't fit 100%, and is flagged if
  it has commas. Here it gets 0.4% – 33.4%.

**6. A limit becomes an exact amount if its sign touches the name.** The first review's case was a
sign that the page doesn't know, and these are signs that it does.

- Paste `Aqua, Glycerin, Argan Oil< 1%, Parfum`.
- Right: trace – 1%, as with `Argan Oil < 1%`. Failing that, a note to check the amount.
- Seen: "exactly 1%", which is the one figure that the label rules out. `Argan Oil≤ 5%`, `Argan Oil≥
  5%` and `Argan Oil < (5%)` are all exactly 5%. `Argan Oil< 40%` is flagged as over 100%, though it
  fits.

### For the owner to decide

- **A label that gives its list in two languages is counted twice.** `Ingredients: Aqua, Glycerin,
  Argan Oil, Parfum⏎ส่วนประกอบ: น้ำ, กลีเซอรีน, น้ำมันอาร์แกน, น้ำหอม` has seven rows and no warning.
  Argan oil is at most 33.4% in English, and at most 16.7% in Thai.
- **Text on a line after the list is counted,** with no warning unless the list ends in a full stop.
  `Aqua, Glycerin, Argan Oil, Parfum⏎Free from: Talc, Mineral Oil, SLS` shows Mineral Oil and SLS as
  ingredients, with jobs and ranges. A footnote that starts with `†` is counted in the same way.
- **A lone active is split where its line wraps.** `Active ingredient: Benzyl⏎Alcohol 5%. Inactive
  ingredients: Water, Glycerin, Argan Oil` has the actives "Benzyl" and "Alcohol", with no warning.
  The second gets ethanol's job.
- **A limit in words is lost before an amount in brackets.** `น้ำมันอาร์แกน ไม่เกิน (5%)` and `Argan Oil
  max (5%)` are exactly 5%. The name is unknown, but there's no note to check the amount.
- **Colors that are given by number alone can vanish.** `Petrolatum, Silica, Argan Oil [+/- 77891,
  77491]` has three rows, no colors and no warning.
- **Titanium dioxide's job is "Colorant" even among a sunscreen's actives,** and the bottle counts it
  under "Scent and color". Only its note mentions sunscreens.
- **"It's a misspelling of" is offered for other real ingredients,** with no word of doubt:
  Niacinamide for `Vitamin B5`, Vitamin C for `Vitamin K`, and Yellow 5 for `Yellow 6`. A trainee
  may take that for the page's answer.
- **A glossary edit can drop a claim.** In `Aqua, Glycerin, Vegetable, Argan Oil, Parfum`, enter `3`
  for Glycerin. Add `Glycerin, Vegetable` to its entry, as README.md advises. The field is emptied,
  and Argan Oil's most goes from 3% to 33.4%.
- **Ctrl+Z brings back the text alone.** After typing over the whole list by mistake, it restores the
  list without its claims or its line. Those need the page's own Undo, which lasts ten seconds.
