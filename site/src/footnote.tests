import ./label_helpers { main_pieces, names_by_part }
import ./split { Pieces, take_apart }

test "a star in front of a name doesn't start a footnote" {
  names: List<Text> = ["AQUA", "GLYCERIN", "ARGAN OIL", "PARFUM", "LINALOOL"]
  expect main_pieces("AQUA. GLYCERIN. *ARGAN OIL. PARFUM. LINALOOL.") == names
  expect main_pieces("AQUA. *GLYCERIN. *ARGAN OIL. PARFUM.\n*LINALOOL.") == names
  expect main_pieces("AQUA\n\nGLYCERIN\n\n*ARGAN OIL\n\nPARFUM\n\nLINALOOL") == names
  expect main_pieces("* AQUA\n\n* GLYCERIN\n\n* ARGAN OIL\n\n* PARFUM\n\n* LINALOOL") == names
  expect main_pieces("Aqua, Alcohol Denat. *Argan Oil, Parfum").last() == "Parfum"
}

test "a footnote is set aside whole, whichever way the list is written" {
  lists = ["Aqua, Oil*. ", "Aqua, *Oil.\n", "Aqua. Oil*. ", "Aqua\nOil*\n\n"]
  for list in lists {
    expect take_apart("{list}*Organic, fair. **Wild")
      == Pieces { main: ["Aqua", "Oil"], footnote: "Organic, fair. **Wild" }
  }

  expect take_apart("Aqua, Oil. *Organic").footnote == "Organic"
  expect take_apart("Dew (A. *B), Oil*. *Organic, fair").main == ["Dew (A. *B)", "Oil"]
}

test "a closing note isn't listed as an ingredient, or joined to one" {
  expect main_pieces("AQUA. *ARGAN OIL. PARFUM. *Organic") == ["AQUA", "ARGAN OIL", "PARFUM"]
  expect main_pieces("Aqua, Argan Oil*\n*Cold pressed, in Morocco") == ["Aqua", "Argan Oil"]
  expect main_pieces("Aqua, Oil*, Parfum *from organic farming") == ["Aqua", "Oil", "Parfum"]
}

test "a star that starts a line may be a bullet, or be on a name" {
  for list in ["* Aqua\n* Oil*\n* Mica", "* Aqua*\n* Oil\n* Mica", "Aqua*,\n*Oil, Mica"] {
    expect main_pieces(list) == ["Aqua", "Oil", "Mica"]
  }

  expect main_pieces("AQUA. *ORGANIC ARGAN OIL.") == ["AQUA", "ORGANIC ARGAN OIL"]
}

test "the text before a list doesn't make a starred name its footnote" {
  expect names_by_part("Soft*, shiny\nIngredients: A. B. *C. D")[1] == "A|B|C|D"
}
