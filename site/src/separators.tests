import ./drawn_lists { Items, Layout, NoteBreak, Stars, expect_to_read, written_out }
import ./label_helpers { main_pieces }
import ./split { Pieces, take_apart }

// These all have a comma, or else begin or end in something that looks like a locant.
const awkward_names: List<Text> = [
  "Aqua",
  "1,2-Hexanediol",
  "1, 2-Hexanediol",
  "1,2 Hexanediol",
  "2-Bromo-2-Nitropropane-1,3-Diol",
  "2-Methyl-1, 3-Propanediol",
  "Toluene-2,5-Diamine Sulfate",
  "Propane-1,2,3-Triol",
  "Propane-3,1-Diyl Ester",
  "N,N-Bis(2-Hydroxyethyl)-p-Phenylenediamine",
  "Sodium N,N'-Ethylenebisglycinate",
  "N,2,3-Trimethyl-2-Isopropylbutanamide",
  "5,7,3',4'-Tetrahydroxyflavone",
  "D,L-Panthenol",
  "α,α-Trehalose",
  "1R,2S-Menthol",
  "2H,3H-Decafluoropentane",
  "trans-2,cis-6-Nonadienal",
  "Parfum (Limonene, Linalool (Natural, Pure), Citral)",
  "[CI 77491, CI 77492]",
  "(+/- CI 77491, CI 77492)",
  "Niacinamide 2,5%",
  "Centella Extract 1,000 ppm",
  "PEG-40",
  "Polysorbate 20",
  "Polyquaternium-7",
  "CI 77891",
  "Vitamin E",
  "L-Ascorbic Acid",
  "p-Phenylenediamine",
  "4-Terpineol",
  "น้ำมันอาร์แกน",
]

test "any two names come apart, and neither is split" {
  for first in awkward_names {
    for second in awkward_names {
      for separator in [", ", ",", " , ", ",\n", "; ", " • ", "，", "\n"] {
        expect main_pieces("{first}{separator}{second}") == [first, second]
      }
    }
  }
}

test "a whole list comes back as it was written" (picks: List<u8>, is_tight: Bool) {
  names = picks.map(pick => awkward_names[Int(pick) % awkward_names.size])
  expect main_pieces(names.join(if is_tight { "," } else { ", " })) == names
}

test "a mark in front of a name doesn't hide its locants" {
  for name in awkward_names {
    for mark in ["*", "**", "†", "°"] {
      expect main_pieces("Aqua, {mark}{name}, Mica") == ["Aqua", name, "Mica"]
    }
  }
}

test "a comma doesn't split a name whose locants are unusual, or a printed limit" {
  names = [
    "Beta-1,3/1,6-Glucan",
    "Isoindole-1,3(2H)-Dione",
    "Propanediol-1,3",
    "N2,N6-Diacetyl Lysine",
    "β,ε-Carotene",
    "๑,๒-เฮกเซนไดออล",
    "Retinol <0,5%",
    "Urea 7,5-10%",
  ]

  for name in names {
    expect main_pieces("Aqua, {name}, Mica") == ["Aqua", name, "Mica"]
  }

  expect main_pieces("水、１，２－ヘキサンジオール、グリセリン").size == 3
}

test "in a list with semicolons, a comma is part of a name" {
  expect main_pieces("Aqua; Castor Oil, Hydrogenated; Mica; Talc")
    == ["Aqua", "Castor Oil, Hydrogenated", "Mica", "Talc"]
}

test "a number at the end of a name isn't joined to the next name" {
  expect main_pieces("Benzophenone-3, 4-Methylbenzylidene Camphor").size == 2
  expect main_pieces("Trideceth-2, 3-Aminopyridine").size == 2
  expect main_pieces("Huile d'Argan,4-Terpineol").size == 2
  expect main_pieces("Blue 1, 1,2-Hexanediol") == ["Blue 1", "1,2-Hexanediol"]
}

test "a list may use full stops" {
  expect main_pieces("AQUA. MINERAL\nOIL. ZINC 0.5%.") == ["AQUA", "MINERAL OIL", "ZINC 0.5%"]
}

test "a list that's separated by anything else keeps the odd comma in its name" (place: u8) {
  var names: List<Text> = ["Aqua", "Talc", "Mica"]
  names.insert(Int(place) % 4, "Castor Oil, Hydrogenated")
  for separator in ["; ", " • ", " | ", "；", "\n", ". "] {
    expect take_apart(names.join(separator)) == Pieces { main: names, has_mixed_separators: true }
  }
}

test "one comma doesn't join up a list of lines or sentences" {
  for text in ["Aqua\nTalc\nAlcohol, Denat.\nMica", "Aqua. Talc. Alcohol, Denat. Mica."] {
    expect main_pieces(text) == ["Aqua", "Talc", "Alcohol, Denat", "Mica"]
  }

  expect main_pieces("Cocos\nNucifera\nOil, Mica") == ["Cocos Nucifera Oil", "Mica"]
}

fn has_open_bracket(pasted: Str) -> Bool { take_apart(pasted).has_open_bracket }

test "a bracket that's left open keeps the rest together, and a stray closer is harmless" {
  expect main_pieces("Aqua, Parfum (Citral, Mica") == ["Aqua", "Parfum (Citral, Mica"]
  expect has_open_bracket("Parfum (Citral") and not has_open_bracket("Parfum (Citral))")
  expect main_pieces("Aqua), Parfum (A, B), Mica") == ["Aqua)", "Parfum (A, B)", "Mica"]
}

test "a bracket is only closed by its own kind, in any width" {
  expect main_pieces("Parfum (A], B), Mica") == ["Parfum (A], B)", "Mica"]
  expect main_pieces("Parfum [A), B], Mica") == ["Parfum [A), B]", "Mica"]
  expect main_pieces("Parfum〔A，B〕，Mica") == ["Parfum[A, B]", "Mica"]
  expect main_pieces("Parfum\u{ff5b}A，B\u{ff5d}，Mica") == ["Parfum\{A, B}", "Mica"]
  expect has_open_bracket("Parfum (Citral], Mica")
}

test "a list is read back row for row, however it's laid out" (
  items: Items,
  layout: Layout,
  stars: Stars,
  has_heading: Bool,
) {
  list = "{if has_heading { "Ingredients: " } else { "" }}{written_out(items, layout, stars)}"
  expect_to_read("{list}.", items, [])

  // A note that only says what the stars usually mean is known wherever it is.
  for gap in NoteBreak.all {
    for note in ["Organic, fair trade", "Ingredients from organic farming", "ออร์แกนิก"] {
      expect_to_read("{list}{gap.text}*{note}", items, [note])
    }
  }

  // Any other needs a star after a name, and a line or a sentence of its own.
  if stars == :behind and items.any(item => item.is_starred) {
    for gap in NoteBreak.all.filter(gap => gap != :space) {
      expect_to_read("{list}{gap.text}*Cold pressed, in Fez", items, ["Cold pressed, in Fez"])
    }
  }
}
