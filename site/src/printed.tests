import ./amount { Span, one_percent }
import ./drawn_amounts { Tenths, wordings }
import ./ingredient { Ingredient }
import ./label_helpers { no_entries, only_blue, rows_of }
import ./worksheet { Worksheet }

fn taken_apart(written: Str) -> (Text, Text) {
  found = take_printed(written, no_entries)
  (found.name, found.amount)
}

test "no text makes the reader panic" (text: Text) {
  _ = taken_apart(text)
  _ = advertised.read(text) catch _ { return }
}

test "an amount that's printed on the label is taken off the name" {
  expect taken_apart("Niacinamide (5%)") == ("Niacinamide", "5%")
  expect taken_apart("Aqua (Water)(1,000 ppm)") == ("Aqua (Water)", "1,000 ppm")
  expect taken_apart("Polysorbate 20 1%") == ("Polysorbate 20", "1%")
  expect taken_apart("Polysorbate 20 1 %") == ("Polysorbate 20", "1 %")
  expect taken_apart("Retinol < 1%") == ("Retinol", "< 1%")
}

test "a printed limit isn't taken for an exact amount" {
  expect taken_apart("Retinol up to 1%") == ("Retinol", "up to 1%")
  expect taken_apart("Argan Oil MIN 300 ppm") == ("Argan Oil", "MIN 300 ppm")
  expect taken_apart("Vitamin 5%") == ("Vitamin", "5%")
  expect taken_apart("Mint (5%)") == ("Mint", "5%")
  expect taken_apart("Dew (Hydra Max) (5%)") == ("Dew (Hydra Max)", "5%")
}

test "other numbers stay in the name" {
  for name in [
    "Polysorbate 20",
    "Argan Oil (100% organic)",
    "Red (7)",
    "5%",
    "(5%)",
    "(5%) w/w",
    "Red 7 w/w",
    "Dew (Aloe 5% (w/w))",
    "Dew (Aloe <5%)",
    "Dew (CI 77891 - 5%)",
    "Dew 1~2%",
  ] {
    expect taken_apart(name) == (name, "")
  }
}

test "a printed range or limit isn't taken for an exact amount" {
  rows = rows_of("Aloe Vera 2 - 5%, Argan Oil less than 1%, Retinol max. 1%, Blue 1 - 5%")
  expect rows.map(row => (row.name[..], row.printed[..])) == [
    ("Aloe Vera", "2 - 5%"),
    ("Argan Oil", "less than 1%"),
    ("Retinol", "max. 1%"),
    ("Blue 1", "5%"),
  ]
}

test "the glossary says whether a number is part of a name or of its amount" {
  rows = rows_of("Centella Asiatica Extract 1 500 ppm, Polysorbate 20 500 ppm, Moon Dust 2 - 5%")
  expect rows.map(row => row.printed) == ["1 500 ppm", "500 ppm", "2 - 5%"]

  // It does so even where brackets leave the name unknown.
  expect rows_of("(Acid) Blue 1 - 5%, Talc (Fez) 1 500 ppm").map(row => row.printed)
    == ["5%", "1 500 ppm"]
}

test "an amount means what it says, and leaves its name whole" (lower: Tenths, gap: Tenths) {
  for (words, span) in wordings(lower, gap) {
    expect advertised.read(words) == span
    for name in ["Moon Dust", "Blue 1", "PEG-8"] {
      for written in ["{name} {words}", "{name} - {words}", "{name} ({words})"] {
        row = Ingredient.read(written, [], only_blue)
        expect row.name == name and advertised.read(row.printed) == span
      }
    }
  }
}

test "a limit means the same however it's set against its name and its figure" (lower: Tenths) {
  figure = amount.percent(lower * one_percent / 10)
  for (words, span) in wordings(lower, 1) {
    sign = words.strip_suffix(" {figure}") else continue
    wide = sign.replace("<", "＜").replace(">", "＞").replace("≤", "≦").replace("≥", "≧")
    gaps: List<Text> = if unicode.is_letter(sign.char_list()[0]) { [" "] } else { [" ", ""] }
    for form in ["@ #", "@#", "@ (#)", "@(#)", "@ ( # ) w/w"] {
      for typed in [sign, wide].map(it => form.replace("@", it).replace("#", figure)) {
        expect advertised.read(typed) == span
        for name in ["Blue 1", "Moon Dust (Pearl)", "น้ำหอม"] {
          for gap in gaps {
            rows = rows_of("{name}{gap}{typed}", glossary: only_blue)
            expect rows is [row] and row.name == name and advertised.read(row.printed) == span
          }
        }
      }
    }
  }
}

table Mark | text: Str {
  space    | " "
  under    | "<"
  wide     | "≧"
  equals   | "="
  dash     | "-"
  colon    | ":"
  about    | "~"
  nearly   | "≈"
}

type Marks = List<Mark> where it.size <= 4

test "no sign between a name and its figure is passed over in silence" (marks: Marks) {
  signs = marks.map(mark => mark.text).join("")
  for figure in ["5%", " 5%", " (5%)", " 2 - 5%", " (2-5%)"] {
    row = rows_of("Aqua, Talc{signs}{figure}")[1]
    if marks.any(mark => mark is :about | :nearly) { expect Worksheet {}.needs_check(row) }

    // If an amount is counted, its field has every limit that was printed before it.
    _ = advertised.read(row.printed) catch _ { continue }
    expect not row.name.char_list().any(character => character is '<' | '≧' | '≥')
  }
}

table Basis | text: Str | is_by_weight: Bool {
  weight    | "w/w"     | true
  capitals  | "W/W"     | true
  spaced    | "w / w"   | true
  mixed     | "W/v"     | false
  volume    | "v / v"   | false
}

// The @ is where the basis goes.
table Dress | form: Str {
  spaced    | " @"
  tight     | "@"
  round     | "(@)"
  roomy     | " ( @ )"
  square    | " [@]"
}

fn expect_to_count(field: Str, span: Span, basis: Basis) {
  if basis.is_by_weight {
    expect advertised.read(field) == span
  } else {
    expect advertised.read(field) fails advertised.Problem.by_volume
  }
}

test "w/w changes nothing, and an amount by volume only comes off its name" {
  (basis, dress) = (each(Basis.all), each(Dress.all))
  mark = dress.form.replace("@", basis.text)
  for (words, span) in wordings(5, 20) {
    for marked in ["{words}{mark}", words.replace("%", " %{mark}")] {
      expect_to_count(marked, span, basis)
      endings = [" {marked}", " ({marked})", "({marked})", " ({words}){mark}", "({words}){mark}"]
      for name in ["Moon Dust (Pearl)", "Blue 1"] {
        for at, ending in endings {
          row = Ingredient.read("{name}{ending}", [], only_blue)
          expect row.name == name and row.has_bare_amount() == (at == 0)
          expect_to_count(row.printed, span, basis)
        }
      }
    }
  }
}

test "an amount means the same in a field as in a list, however it's typeset" {
  (plain, typeset) = each(
    (" ", " "),
    (" ", "\u{a0}"),
    (" ", " \u{200b}"),
    ("%", "％"),
    ("-", "‐"),
    ("(", "（"),
    ("5", "๕"),
  )

  for (words, span) in wordings(5, 20) {
    for text in [words, "{words} (w/w)"].map(text => text.replace(plain, typeset)) {
      expect advertised.read(text) == span
      for list in ["Aqua, Talc {text}, Mica", "Aqua, Talc ({text}), Mica"] {
        row = rows_of(list)[1]
        expect row.name == "Talc" and advertised.read(row.printed) == span
      }
    }
  }
}

test "two figures with a space between them are never run together" (first: Tenths, last: Tenths) {
  expect advertised.read("{first} {last}%") fails advertised.Problem.unreadable
  for unit in ["%", " ppm"] {
    for gap in [" ", ", "] {
      row = Ingredient.read("Moon {first}{gap}{last}{unit}", [], no_entries)
      expect row.name == "Moon {first}" and row.printed == "{last}{unit}"
    }
  }
}
