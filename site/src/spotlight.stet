// The answer for one ingredient: how much there could be, why no more, and what that looks like.
import icons { Icon }
import ./amount { Span }
import ./bottle { Bottle }
import ./chosen
import ./desk
import ./job_badge { JobBadge }
import ./ingredient { Ingredient }
import ./marker
import ./wording

pub view Spotlight(ingredient: Ingredient) {
  <aside id="spotlight" class="panel spotlight" aria-label="The chosen ingredient">
    <p class="eyebrow">"How much could there be?"</p>
    <div class="title">
      <h2>{ingredient.short_name()}</h2>
      <JobBadge entry={ingredient.entry}/>
    </div>
    if chosen.range is some(range) {
      <Answer range={range}/>
      <PackWeight range={range}/>
      <Bottle range={range}/>
      if not chosen.heavier_names.is_empty() { <Heavier key={chosen.at}/> }
    } else {
      <p class="reason">"There's no answer until the flagged claims are put right."</p>
      if desk.order_ranges.get(chosen.at) is some(by_order) {
        basis = if ingredient.part == :main { "Going by the order alone" } else { "With no claims" }
        <p class="by-order">"{basis}, it's " <b>{by_order.describe()}</b> "."</p>
      }
    }
    <footer>
      ahead = chosen.at - desk.main_list.start
      if ingredient.part == :main and ahead > 0 and desk.line != ahead {
        <button class="link" on.click={marker.jump_to(ahead)}>
          "Put the 1% line just above it"
        </button>
      }
      <span>"Pick any name in the list to ask about it."</span>
    </footer>
  </aside>
}

view Answer(range: Span) {
  <div class="answer" role="status">
    if range.low == range.high {
      <p class="most"><small>"exactly "</small>{amount.percent(range.low)}</p>
    } else {
      <p class="most"><small>"at most "</small>{range.high_text()}</p>
      <p class="least">"and at least {wording.least(range)}"</p>
    }
  </div>
  if chosen.held_back_by is some(obstacle) {
    <p class="reason">{wording.reason_for(obstacle, desk.ingredients, desk.has_parts)}</p>
  }
}

// A long list scrolls, so it takes the focus for the keys to do that.
view Heavier() {
  <div class="heavier">
    <h3 id="heavier-title">"There's at least as much of"</h3>
    <ul aria-labelledby="heavier-title" tabindex="0">
      for at, name in chosen.heavier_names key at { <li>{name}</li> }
    </ul>
  </div>
}

type Grams = Int where 1 <= it <= 100_000, "Enter a whole number of grams, from 1 to 100,000."

var pack: Grams? = 250

view PackWeight(range: Span) {
  <p class="pack">
    <span>"In a"</span>
    <input aria-label="Pack size in grams" inputmode="numeric" value={edit @pack}/>
    <span class="weight">
      "g pack"
      if @pack is some(grams) { ", that's " <b>{wording.weight(range, grams)}</b> }
    </span>
  </p>
}

// On a narrow screen the spotlight is below the chart, so this keeps its answer in view.
pub view Peek(ingredient: Ingredient, range: Span) {
  <button class="peek" on.click={Window.scroll_into_view("spotlight")}>
    <span class="peek-name">{ingredient.short_name()}</span>
    <b>{range.describe()}</b>
    <Icon name={icons.arrow_down}/>
  </button>
}
