# Ingredient List Decoder

A page that takes a cosmetic's ingredient list apart. It gives each ingredient's job, and the least
and the most of it that the label's order allows. It was made for beauty trainees who want to know
how much argan oil a conditioner could really contain.

1. Paste a list, or pick a sample. Click a name to see its answer, and a bottle with one formula
   that fits.
2. Drag the **1% line** to where you think it falls. The arrow keys move it too, and Escape calls a
   drag off. Until it's placed, the ranges allow for it to be anywhere.
3. Type any advertised amounts, such as `5`, `>2`, `<0.5`, `2-5` or `300 ppm`. Those that are
   printed in the list are filled in.
4. Add unknown names to the glossary, or edit it on its tab. It knows some Thai names, and jobs can
   be shown in Thai.

It has no server. The glossary is kept in the browser, and each tab keeps its own product until it's
closed. It's written in Stet, whose pages are experimental, and has only been tried in Chromium.

    stet run --watch    # serves it at http://127.0.0.1:8080, and needs Node 22.15 or later
    stet test           # runs the tests, some of which need Chromium
    stet prove          # proves the claims
    stet release        # writes the site to site/dist

## The rules

A formula *fits* a label if it adds up to 100%, meets every advertised amount, is in descending
order and at 1% or more above the line, and is at 1% or less below it. That's written down in
[formula.stet](site/src/formula.stet). Amounts are whole parts per billion, and whatever is listed
has at least one, which the page calls a trace.

| Rule | Proved | Only tested |
|-|-|-|
| The ranges are right | No formula that fits is outside a range, and some formula that fits reaches each end. Rounding for display only widens a range, by under 0.1 of a point at each end. The example formula fits. | Writing the figures, the grams, the reason for a limit, and drawing the bars and the bottle |
| Ingredients below the line are never assumed to be in order | Any two there can swap amounts, if their own claims allow it, and the formula still fits. So the ranges cover both orders. | Dragging the marker, and keeping it in place as the list is edited |
| Claims that can't fit 100% are flagged | A label gets no ranges exactly when no formula fits it. | Reading a typed or printed amount, showing the flag, and the reason that it gives |
| Commas inside parentheses never split an ingredient | No place that's picked for a cut is inside `()`, `[]` or `{}`, however they nest. | That all the other separators are found, and the tidying before and after |
| Nor do commas inside chemical names | Only that no cut is made where the check for a name objects | That check itself, on every pair of 31 awkward names with eight separators |
| Unknown names get no invented purpose | A name only gets an entry that's in the glossary and lists that name. Saving an entry never gives it a name that another has. | How spellings are compared, that known names are found, and that the page says "Unknown" for the rest |

The proofs are about calls that return. They don't cover the views or their handlers.

## Choices that the brief left open

- **A comma in a name** is recognized by the numbers and letters around it, as in `1,2-Hexanediol`
  or `N,N-Dimethyl`. Where it could be either, as in `Benzophenone-3,4-Methylbenzylidene Camphor`
  with no space, the name is kept whole. For any other comma, as in `Glycerin, Vegetable`, add that
  spelling to the glossary.
- **Spellings** are compared without case, spaces or punctuation, and words in brackets may be
  ignored. `Aqua/Water` is known only because both halves are the same entry. A near miss stays
  unknown until someone confirms it.
- **"Rarely over 1%"** is a hint for placing the line, and never narrows a range.
- **Pasting another product** clears the marker and the claims, with Undo. That's any single edit
  whose changes span more than half of the text.
- **"May contain" colors and separately listed actives** follow no order. The page warns of them,
  but doesn't model them.
- A list can have up to 150 ingredients.

The glossary's notes and the Thai wording haven't been checked by a chemist or a native speaker, and
the sample labels are made up. The starting glossary is
[starter_glossary.txt](site/src/starter_glossary.txt).

## The code

Everything is in site/src.

- **The arithmetic:** amount, formula, room (one place for the line), possible (every place),
  conflict and limit.
- **Reading a label:** split, locants, advertised, names, glossary, label and worksheet.
- **The state:** desk, chosen and saved_glossary.
- **The views** start at app.stet, and have their styles beside them.

It uses Stet's look, icons, tabs, dialogs, toasts, tooltips and combobox, extra/data_table for the
glossary, and extra/sortable's `dragging` for the marker. The chart is neither a `Sortable` nor a
data table, since both would let people reorder the ingredients, whose order is the evidence.
extra/panes' divider is left too, since it moves by pixels and the marker moves by rows.
