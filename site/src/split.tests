fn ingredients(pasted: Str) -> List<Text> { take_apart(pasted).main }

fn has_open_bracket(pasted: Str) -> Bool { take_apart(pasted).has_open_bracket }

// These all have a comma, or else begin or end in something that looks like a locant.
const awkward_names: List<Text> = [
  "Aqua",
  "1,2-Hexanediol",
  "1, 2-Hexanediol",
  "1,2 Hexanediol",
  "2-Bromo-2-Nitropropane-1,3-Diol",
  "2-Methyl-1, 3-Propanediol",
  "Toluene-2,5-Diamine Sulfate",
  "Propane-1,2,3-Triol",
  "Propane-3,1-Diyl Ester",
  "N,N-Bis(2-Hydroxyethyl)-p-Phenylenediamine",
  "Sodium N,N'-Ethylenebisglycinate",
  "N,2,3-Trimethyl-2-Isopropylbutanamide",
  "5,7,3',4'-Tetrahydroxyflavone",
  "D,L-Panthenol",
  "α,α-Trehalose",
  "1R,2S-Menthol",
  "2H,3H-Decafluoropentane",
  "trans-2,cis-6-Nonadienal",
  "Parfum (Limonene, Linalool (Natural, Pure), Citral)",
  "[CI 77491, CI 77492]",
  "(+/- CI 77491, CI 77492)",
  "Niacinamide 2,5%",
  "Centella Extract 1,000 ppm",
  "PEG-40",
  "Polysorbate 20",
  "Polyquaternium-7",
  "CI 77891",
  "Vitamin E",
  "L-Ascorbic Acid",
  "p-Phenylenediamine",
  "4-Terpineol",
  "น้ำมันอาร์แกน",
]

test "any two names come apart, and neither is split" {
  for first in awkward_names {
    for second in awkward_names {
      for separator in [", ", ",", " , ", ",\n", "; ", " • ", "，", "\n"] {
        expect ingredients("{first}{separator}{second}") == [first, second]
      }
    }
  }
}

test "a whole list comes back as it was written" (picks: List<u8>, is_tight: Bool) {
  names = picks.map(pick => awkward_names[Int(pick) % awkward_names.size])
  expect ingredients(names.join(if is_tight { "," } else { ", " })) == names
}

test "a mark in front of a name doesn't hide its locants" {
  for name in awkward_names {
    for mark in ["*", "**", "†", "°"] {
      expect ingredients("Aqua, {mark}{name}, Mica") == ["Aqua", name, "Mica"]
    }
  }
}

test "a comma doesn't split a name whose locants are unusual, or a printed limit" {
  names = [
    "Beta-1,3/1,6-Glucan",
    "Isoindole-1,3(2H)-Dione",
    "Propanediol-1,3",
    "N2,N6-Diacetyl Lysine",
    "β,ε-Carotene",
    "๑,๒-เฮกเซนไดออล",
    "Retinol <0,5%",
    "Urea 7,5-10%",
  ]

  for name in names {
    expect ingredients("Aqua, {name}, Mica") == ["Aqua", name, "Mica"]
  }

  expect ingredients("水、１，２－ヘキサンジオール、グリセリン").size == 3
}

test "in a list with semicolons, a comma is part of a name" {
  expect ingredients("Aqua; Castor Oil, Hydrogenated; Mica; Talc")
    == ["Aqua", "Castor Oil, Hydrogenated", "Mica", "Talc"]
}

test "a number at the end of a name isn't joined to the next name" {
  expect ingredients("Benzophenone-3, 4-Methylbenzylidene Camphor").size == 2
  expect ingredients("Trideceth-2, 3-Aminopyridine").size == 2
  expect ingredients("Huile d'Argan,4-Terpineol").size == 2
  expect ingredients("Blue 1, 1,2-Hexanediol") == ["Blue 1", "1,2-Hexanediol"]
}

test "headings, wrapped lines, stars and footnotes are tidied away" {
  label = "Silk Mask\nINGREDIENTS: Aqua, Cetearyl\r\nAlcohol, PEG-\n40,, Argan Oil*. *Organic, fair"
  expect ingredients(label) == ["Aqua", "Cetearyl Alcohol", "PEG-40", "Argan Oil"]
  expect ingredients("ส่วนประกอบ: น้ำ, กลีเซอรีน") == ["น้ำ", "กลีเซอรีน"]
  expect ingredients("Ingredients\n- Aqua\n- Glycerin\n") == ["Aqua", "Glycerin"]
}

test "what looks like a heading in the middle of a list drops nothing" {
  expect ingredients("Blend (ingredients: A, B), Mica") == ["Blend (ingredients: A, B)", "Mica"]
  expect ingredients("Aqua; Other ingredients: Mica") == ["Aqua", "Other ingredients: Mica"]
}

test "a star in front of a name doesn't start a footnote" {
  names: List<Text> = ["AQUA", "GLYCERIN", "ARGAN OIL", "PARFUM", "LINALOOL"]
  expect ingredients("AQUA. GLYCERIN. *ARGAN OIL. PARFUM. LINALOOL.") == names
  expect ingredients("AQUA. *GLYCERIN. *ARGAN OIL. PARFUM.\n*LINALOOL.") == names
  expect ingredients("AQUA\n\nGLYCERIN\n\n*ARGAN OIL\n\nPARFUM\n\nLINALOOL") == names
  expect ingredients("* AQUA\n\n* GLYCERIN\n\n* ARGAN OIL\n\n* PARFUM\n\n* LINALOOL") == names
  expect ingredients("Aqua, Alcohol Denat. *Argan Oil, Parfum").last() == "Parfum"
}

test "a footnote is set aside whole, whichever way the list is written" {
  lists = ["Aqua, Oil*. ", "Aqua, *Oil.\n", "Aqua. Oil*. ", "Aqua\nOil*\n\n"]
  for list in lists {
    expect take_apart("{list}*Organic, fair. **Wild")
      == Pieces { main: ["Aqua", "Oil"], footnote: "Organic, fair. **Wild" }
  }

  expect take_apart("Aqua, Oil. *Organic").footnote == "Organic"
  expect take_apart("Dew (A. *B), Oil*. *Organic, fair").main == ["Dew (A. *B)", "Oil"]
}

test "a closing note isn't listed as an ingredient, or joined to one" {
  expect ingredients("AQUA. *ARGAN OIL. PARFUM. *Organic") == ["AQUA", "ARGAN OIL", "PARFUM"]
  expect ingredients("Aqua, Argan Oil*\n*Cold pressed, in Morocco") == ["Aqua", "Argan Oil"]
  expect ingredients("Aqua, Oil*, Parfum *from organic farming") == ["Aqua", "Oil", "Parfum"]
}

test "a star that starts a line may be a bullet, or be on a name" {
  for list in ["* Aqua\n* Oil*\n* Mica", "* Aqua*\n* Oil\n* Mica", "Aqua*,\n*Oil, Mica"] {
    expect ingredients(list) == ["Aqua", "Oil", "Mica"]
  }

  expect ingredients("AQUA. *ORGANIC ARGAN OIL.") == ["AQUA", "ORGANIC ARGAN OIL"]
}

test "an ingredient with a colon isn't taken for a heading" {
  expect ingredients("Zinci Oxidum: 5%, Mica") == ["Zinci Oxidum: 5%", "Mica"]
  expect ingredients("Ingredients\nAqua: 90%\nMica") == ["Aqua: 90%", "Mica"]
  expect ingredients("AQUA. TALC. OTHER INGREDIENTS: MICA. SILICA")
    == ["AQUA", "TALC", "OTHER INGREDIENTS: MICA", "SILICA"]
}

test "a heading may be in any language, and follow the product's name" {
  for heading in ["INCI", "全成分", "Ingredientes", "Mask. 50 g. Ingredients"] {
    expect take_apart("{heading}: Aqua, Mica")
      == Pieces { preamble: heading, main: ["Aqua", "Mica"] }
  }

  heading = "ส่วนประกอบสำคัญ"
  expect take_apart("{heading}: Aqua, Mica") == Pieces { preamble: heading, main: ["Aqua", "Mica"] }
}

expect ingredients("ส่วนประกอบ\nIngredients: Aqua, Mica") == ["Aqua", "Mica"]

expect ingredients("(Ingredients\nAqua, Mica), Talc") == ["(Ingredients Aqua, Mica)", "Talc"]

test "a list may use full stops" {
  expect ingredients("AQUA. MINERAL\nOIL. ZINC 0.5%.") == ["AQUA", "MINERAL OIL", "ZINC 0.5%"]
}

test "a list that's separated by anything else keeps the odd comma in its name" (place: u8) {
  var names: List<Text> = ["Aqua", "Talc", "Mica"]
  names.insert(Int(place) % 4, "Castor Oil, Hydrogenated")
  for separator in ["; ", " • ", " | ", "；", "\n", ". "] {
    expect take_apart(names.join(separator)) == Pieces { main: names, has_mixed_separators: true }
  }
}

test "one comma doesn't join up a list of lines or sentences" {
  for text in ["Aqua\nTalc\nAlcohol, Denat.\nMica", "Aqua. Talc. Alcohol, Denat. Mica."] {
    expect ingredients(text) == ["Aqua", "Talc", "Alcohol, Denat", "Mica"]
  }

  expect ingredients("Cocos\nNucifera\nOil, Mica") == ["Cocos Nucifera Oil", "Mica"]
}

test "a bracket that's left open keeps the rest together, and a stray closer is harmless" {
  expect ingredients("Aqua, Parfum (Citral, Mica") == ["Aqua", "Parfum (Citral, Mica"]
  expect has_open_bracket("Parfum (Citral") and not has_open_bracket("Parfum (Citral))")
  expect ingredients("Aqua), Parfum (A, B), Mica") == ["Aqua)", "Parfum (A, B)", "Mica"]
}

test "a bracket is only closed by its own kind, in any width" {
  expect ingredients("Parfum (A], B), Mica") == ["Parfum (A], B)", "Mica"]
  expect ingredients("Parfum [A), B], Mica") == ["Parfum [A), B]", "Mica"]
  expect ingredients("Parfum〔A，B〕，Mica") == ["Parfum[A, B]", "Mica"]
  expect ingredients("Parfum\u{ff5b}A，B\u{ff5d}，Mica") == ["Parfum\{A, B}", "Mica"]
  expect has_open_bracket("Parfum (Citral], Mica")
}

test "any text can be split" (text: Text) {
  expect ingredients(text).all(name => not name.is_empty())
}

expect ingredients(" , ,\n").is_empty()
