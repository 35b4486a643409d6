// The reasoning behind the ranges, for someone who's new to reading labels.

pub view Primer() {
  <section class="primer" aria-label="How the ranges are worked out">
    <div>
      <h2>"The order is the evidence"</h2>
      <p>
        "A label lists its ingredients by weight, from the most to the least. So the second is at "
        "most half of the product, the third at most a third, and so on."
      </p>
    </div>
    <div>
      <h2>"Until the 1% line"</h2>
      <p>
        "Ingredients at 1% or less can come in any order, and labels don't say where those begin. "
        "Preservatives and gums are good clues. Until you place the line, the ranges allow for it "
        "to be anywhere."
      </p>
    </div>
    <div>
      <h2>"Some labels come in parts"</h2>
      <p>
        "Sunscreens list their active ingredients first, and make-up ends with colors that it “may "
        "contain”, which a shade can leave out. Neither follows the order or the line, which are "
        "only for the main list. All the parts together make 100%."
      </p>
    </div>
    <div>
      <h2>"Possible isn't likely"</h2>
      <p>
        "The ranges show what the arithmetic allows, not what a chemist would make or the law "
        "permits. They're only as good as your line and the claims: “5% argan complex” may be "
        "mostly something else."
      </p>
    </div>
  </section>
}
