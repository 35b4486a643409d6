// How two spellings of a name are compared.
import unicode

// Case, spaces and punctuation don't count, so "PEG 40" and "peg-40" have the same key.
pub fn key(name: Str) -> Text {
  var kept = ""
  for character in unicode.name_key(name).chars {
    if unicode.is_word_char(character) { kept.push_char(character) }
  }

  kept
}

fn without_brackets(name: Str) -> Text {
  var kept = "", depth = 0
  for character in name.chars {
    match character {
      '(' | '[' => depth += 1
      ')' | ']' => depth = max(depth - 1, 0)
      else => if depth == 0 { kept.push_char(character) }
    }
  }

  kept
}

// The ways to read a name on a label, from the most literal. Each is a list of keys, and an entry
// has to have all the keys of one. So "Aqua/Water" is water, but "Dimethicone/Vinyl Dimethicone
// Crosspolymer" isn't dimethicone. Brackets are only ever dropped, since "Moon Complex (Water)"
// isn't water either.
pub fn readings(written: Str) -> List<List<Text>> {
  claim result.size > 0 and result[0] == [key(written)]

  bare = without_brackets(written).replace("\\", "/")
  [[key(written)], [key(bare)], bare.split('/').list().map(part => key(part))]
}

// How many bytes have to be added, dropped or changed to turn one key into another.
pub fn distance(from: [u8], to: [u8]) -> Int {
  var previous = List.filled_by(to.size + 1, count => count)
  for row, wanted in from {
    var current: List<Int> = [row + 1]
    for column, byte in to {
      changed = previous[column] + if byte == wanted { 0 } else { 1 }
      current.push(min(changed, min(previous[column + 1], current[column]) + 1))
    }

    previous = current
  }

  previous[to.size]
}

expect distance("kitten", "sitting") == 3 and distance("", "oil") == 3
