import ./advertised
import ./drawn_amounts { Tenths, wordings }
import ./drawn_lists { Layout }
import ./label_helpers { only_blue, rows_of }

// The text as it is, with a line break for each of its spaces in turn, and with one for them all.
fn wrappings(text: Str) -> List<Text> {
  var found: List<Text> = [text, text.replace(" ", "\n")]
  for at in 0..text.size {
    if text[at] == ' ' { found.push("{text[..at]}\n{text[at + 1..]}") }
  }

  found
}

// The @ is where the amount goes.
table Setting | form: Str {
  bare        | " @"
  dashed      | " - @"
  bracketed   | " (@)"
  by_weight   | " @ w/w"
}

test "a printed amount means what it says in every layout, wherever its line wraps" (
  lower: Tenths,
  gap: Tenths,
  choice: u8,
  setting: Setting,
  has_decimal_comma: Bool,
) {
  all = wordings(lower, gap)
  (words, span) = all[Int(choice) % all.size]
  figures = if has_decimal_comma { words.replace("0.", "0,") } else { words }
  for printed in wrappings(setting.form.replace("@", figures)) {
    for name in ["Blue 1", "Moon Dust"] {
      row = "{name}{printed}"
      var texts: List<(Text, List<Text>)> = [
        ("Active ingredient: {row}. Other ingredients: Aqua", [name, "Aqua"]),
      ]
      for layout in Layout.all {
        texts.push(
          (["Aqua", row, "Talc", row].join(layout.separator), ["Aqua", name, "Talc", name])
        )
      }

      for (text, names) in texts {
        rows = rows_of(text, glossary: only_blue)
        expect rows.map(it => it.name) == names
        expect rows.all(it => it.name != name or advertised.read(it.printed) == span)
      }
    }
  }
}

test "punctuation after a limit's words is a decimal mark only if it touches the figure" {
  sign = each("max", "maximum", "up to", "≤", "ไม่เกิน")
  (figure, meant) = each((", 20%", "20"), (". 20%", "20"), (" , .5%", "0.5"), (" ,5%", "0.5"))
  expect advertised.read(sign + figure) == advertised.read("<= {meant}")
  for name in ["Talc", "Moon Dust"] {
    row = rows_of("Aqua, {name} {sign}{figure}, Mica")[1]
    expect row.name == name and advertised.read(row.printed) == advertised.read("<= {meant}")
  }
}
