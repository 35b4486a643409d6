import ./amount { Span, one_percent }
import ./chosen
import ./decoded { Row }
import ./desk
import ./entry_dialog
import ./job_badge { JobBadge }
import ./ingredient { Ingredient }
import ./names
import ./scale

pub view ChartRow(at: Size, row: Row) {
  ingredient = row.ingredient
  ahead = at - desk.main_list.start

  <li
    id="row-{at}"
    class="ingredient chart-columns"
    data-family={ingredient.entry?.job.family}
    class.chosen={chosen.at == at}
    class.suspect={desk.suspects.has(at)}
    style.order={2 * ahead + 1}
    on.click={chosen.choose(ingredient)}
  >
    // Below the line or outside the main list, a number would suggest an order.
    <span class="rank">
      if row.is_below_line or ingredient.part != :main { "•" } else { "{ahead + 1}" }
    </span>
    <div class="about">
      // Its click goes to the row, all of which can be clicked.
      <button class="name plain" aria-pressed={chosen.at == at}>{ingredient.name}</button>
      " "
      <JobBadge entry={ingredient.entry}/>
    </div>
    <p id="note-{at}" class="note">
      // An amount by volume is no slip that she'll correct, so its message doesn't hide the note.
      if row.problem is none | some(:by_volume) { <Note ingredient={ingredient}/> }
      if row.problem is some(found) { " " <span class="problem">{found.message}</span> }
      if row.needs_check {
        " "
        <span class="doubt">
          "Check this amount against the label, since the words before it may change its meaning."
        </span>
      }
    </p>
    <Track range={row.range} by_order={desk.order_ranges.get(at)} example={chosen.formula.get(at)}/>
    <span class="figures">{row.range?.describe() else "?"}</span>
    <input
      class="claim"
      aria-label="Advertised amount of {ingredient.name}"
      aria-invalid={row.problem is not none or desk.suspects.has(at)}
      aria-describedby="note-{at}"
      placeholder="%"
      autocomplete="off"
      value={row.claim_text}
      on.input={desk.set_claim(ingredient, value)}
    />
  </li>
}

view Note(ingredient: Ingredient) {
  if ingredient.entry is some(entry) {
    if not names.key(ingredient.name).contains(names.key(entry.name)) { <b>"{entry.name}. "</b> }
    {entry.note}
    if entry.is_usually_low { " " <span class="clue">"Rarely over 1%."</span> }
  } else {
    "Not in the glossary, so no job is given. "
    <button
      class="link"
      aria-label="Add it to the glossary: {ingredient.name}"
      on.click={entry_dialog.add(ingredient.name)}
    >
      "Add it"
    </button>
  }
}

view Track(range: Span?, by_order: Span?, example: Int?) {
  <div class="track" aria-hidden="true">
    for tick in scale.ticks {
      <i class="gridline" class.one={tick == one_percent} style.left="{scale.position(tick)}%"></i>
    }
    if by_order is some(span) { <Bar class="by-order" span={span}/> }
    if range is some(span) { <Bar class="possible" span={span}/> }
    if example is some(share) {
      <div class="dot" style.left="{scale.position(share)}%"></div>
    }
  </div>
}

view Bar(span: Span, ...div) {
  <div
    style.--from="{scale.position(span.low)}%"
    style.--to="{scale.position(span.high)}%"
    ...
  ></div>
}
