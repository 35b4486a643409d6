// The ingredients in the label's order, each with its job and its range.
import ./amount { percent }
import ./chart_row { ChartRow }
import ./chosen
import ./conflict_flag { ConflictFlag }
import ./desk
import ./marker { Marker }
import ./parts { Part }
import ./scale
import ./spotlight { Peek }

pub view Chart() {
  live unknown_count = desk.ingredients.count(ingredient => ingredient.entry is none)

  <section class="panel chart">
    <div class="heading">
      <h2>
        {desk.ingredients.size.with_noun("ingredient", "ingredients")}
        if @unknown_count > 0 { <small>", {@unknown_count} unknown"</small> }
      </h2>
      <Legend/>
    </div>
    <Axis/>
    for part in Part.all {
      if desk.ingredients.any(ingredient => ingredient.part == part) { <Rows part={part}/> }
    }
    if desk.clash is some(found) {
      <ConflictFlag found={found}/>
    } else if chosen.ingredient is some(ingredient) and chosen.range is some(range) {
      <Peek ingredient={ingredient} range={range}/>
    }
  </section>
}

view Rows(part: Part) {
  if desk.has_parts {
    <div class="part">
      <h3>{part.title}</h3>
      <p>{part.rule}</p>
    </div>
  }
  <div class="rows">
    if part == :main { <Marker/> }
    <ol aria-label={if desk.has_parts { part.title } else { "Ingredients" }}>
      for at, row in desk.rows {
        if row.ingredient.part == part { <ChartRow at={at} row={row}/> }
      }
    </ol>
  </div>
}

view Legend() {
  <p class="legend">
    <span class="possible">"Possible range"</span>
    <span class="by-order">"By order alone"</span>
    <span class="in-bottle">"In the example bottle"</span>
  </p>
}

view Axis() {
  <div class="axis chart-columns" aria-hidden="true">
    <span class="about">"Small amounts are magnified →"</span>
    <div class="ticks">
      for tick in scale.ticks {
        <span style.left="{scale.position(tick)}%">{percent(tick)}</span>
      }
    </div>
    <span class="figures">"Least – most"</span>
    <span class="claim">"Advertised"</span>
  </div>
}
