import ./split

// These build names and amounts from their parts, as a chemist or a label does.

fn is_kept_whole(name: Str) -> Bool {
  [", ", ",", "; ", "\n"].all(separator => {
    split.take_apart(["Aqua", name, "Mica"].join(separator)).main == ["Aqua", name, "Mica"]
  })
}

table Script | digits: Str            | hyphen: Str {
  ascii      | "0123456789"           | "-"
  typeset    | "0123456789"           | "−"
  thai       | "๐๑๒๓๔๕๖๗๘๙"           | "-"
  wide       | "０１２３４５６７８９" | "－"
}

fn Script.write(self, name: Str) -> Text {
  var written = name.replace("-", @hyphen)
  for value, digit in @digits.char_list() { written = written.replace("{value}", "{digit}") }

  written
}

type Position = Int where 1 <= it <= 24
type Positions = List<Position> where 2 <= it.size <= 4

test "numbered locants stay together, whatever comes before and after them" (
  positions: Positions,
  script: Script,
) {
  for front in ["", "Beta-", "Sodium "] {
    for mark in ["", "'", "a"] {
      locants = positions.sorted().map(position => "{position}{mark}").join(",")
      for back in ["-Glucan", " Glycol", "/1,6-Glucan", "(2H)-Dione", ":3,6-Dianhydride", ""] {
        expect is_kept_whole(script.write("{front}{locants}{back}"))
      }
    }
  }
}

test "locants that are letters stay together" {
  letters = ["N", "O", "N'", "N2", "Nε", "α", "ε", "ψ", "beta", "epsilon"]
  for first in letters {
    for second in letters {
      for front in ["", "Sodium "] { expect is_kept_whole("{front}{first},{second}-Carotene") }
    }
  }
}

test "a decimal comma stays in its amount" (units: Position, decimals: Position, script: Script) {
  for front in [" ", " <", " ≥", " 0,5-", ""] {
    for back in ["%", " %", " ppm", "-30%", " - 30%", " to 30%"] {
      expect is_kept_whole(script.write("Urea{front}{units},{decimals}{back}"))
    }
  }
}
