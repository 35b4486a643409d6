// One formula that fits the label, poured into a bottle to scale.
import ./amount { Span, approximately, whole }
import ./chosen
import ./desk
import ./highlights { totals_by_family }

pub view Bottle(range: Span) {
  <div class="example">
    <h3>"One formula that fits the label"</h3>
    <div class="picture">
      <Layers/>
      <ul class="families">
        for (family, total) in totals_by_family(desk.ingredients, chosen.formula) key family {
          <li data-family={family}>
            <span>{family?.label else "Unknown"}</span>
            " "
            <b>{approximately(total)}</b>
          </li>
        }
      </ul>
    </div>
    if range.low < range.high {
      <label>
        <span class="trying">"Try it with " <b>{approximately(chosen.tried_amount)}</b></span>
        <input
          type="range"
          aria-label="Amount to try"
          aria-valuetext={approximately(chosen.tried_amount)}
          min="0"
          max={chosen.last_step}
          value={chosen.step}
          on.input={chosen.try_step(value)}
        />
      </label>
    }
  </div>
}

// The first ingredient is at the bottom.
view Layers() {
  live beneath = chosen.formula[..min(chosen.at, chosen.formula.size)].sum()

  <div class="bottle" aria-hidden="true">
    <div class="glass">
      for at, share in chosen.formula key at {
        if share == 0 { continue }
        <div
          class="layer"
          class.chosen={at == chosen.at}
          data-family={desk.ingredients.get(at)?.entry?.job.family}
          style.height="{height(share)}%"
        ></div>
      }
    </div>
    if chosen.tried_amount > 0 {
      <div class="pointer" style.bottom="{height(@beneath + chosen.tried_amount / 2)}%"></div>
    }
  </div>
}

fn height(share: Int) -> F64 { F64(share * 10_000 / whole) / 100.0 }
