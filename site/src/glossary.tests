import ./starter_glossary

fn identified(written: Str) -> Text {
  Glossary(starter_glossary.entries).identify(written)?.name else "unknown"
}

test "a name is found however the label dresses it" {
  for written in ["AQUA", "Aqua (Water/Eau)", "Aqua / Water / Eau", "Water\\Aqua", "น้ำ"] {
    expect identified(written) == "Water"
  }

  expect identified("Argania Spinosa (Argan) Kernel Oil") == "Argan oil"
  expect identified("Caprylic / Capric Triglyceride") == "Caprylic/capric triglyceride"
  expect identified("1, 2 hexanediol") == "1,2-Hexanediol"
  expect identified("Titanium Dioxide (C.I. 77891)") == "Titanium dioxide"
  expect identified("Panthenol (DL-Panthenol)") == "Panthenol"
}

test "a name that's only like a known one is unknown" {
  lookalikes = [
    "Argania Spinosa (Argan) Leaf Extract",
    "Dimethicone/Vinyl Dimethicone Crosspolymer",
    "Water/Glycerin",
    "Moon Complex (Water)",
    "Rose Water",
    "Ethylparaben",
    "Polyquaternium-70",
    "นำ",
    "???",
  ]

  for written in lookalikes { expect identified(written) == "unknown" }
}

test "no known name with a word or a character more, or one fewer, gets its entry" {
  starter = Glossary(starter_glossary.entries)
  for entry in starter.entries {
    for name in entry.all_names() {
      characters = name.trim_suffix(".").char_list()
      shorter = characters[..characters.size - 1].map(character => "{character}").join("")
      for near in [
        "{name} Free",
        "Moon {name}",
        "{name}0",
        "{name}/Moon",
        "Moon ({name})",
        shorter,
      ] {
        // "Glycerine" less a letter is a name in its own right.
        if entry.all_names().has(near) { continue }
        expect starter.identify(near) != entry
      }
    }
  }
}

test "no known name gets another entry's job when its first or last words are in brackets" {
  starter = Glossary(starter_glossary.entries)
  for entry in starter.entries {
    for name in entry.all_names() {
      words = name.words().list()
      for cut in 1..words.size {
        (head, tail) = (words[..cut].join(" "), words[cut..].join(" "))
        for halves in ["{tail} ({head})", "({head}) {tail}", "{head} [{tail}]", "[{tail}] {head}"] {
          expect (starter.identify(halves) else entry) == entry
        }
      }
    }
  }
}

// Words that might be in brackets with argan oil, and whether it's still argan oil without them.
table Aside    | text: Str            | is_harmless: Bool {
  own          | "argan"              | true
  of_a_synonym | "KERNEL"             | true
  thai         | "น้ำมันอาร์แกน"         | true
  dotted       | "O.I.L."             | true
  figure       | "100%"               | true
  hyphenated   | "Cold-Pressed"       | true
  grade        | "Certified Organic*" | true
  source       | "natural,vegetable"  | true
  finish       | "Pure Virgin Nano"   | true
  strange      | "Leaf"               | false
  of_another   | "Coconut"            | false
  half_a_word  | "Arg"                | false
  longer       | "Inorganic"          | false
  half_strange | "Non-Nano"           | false
  with_a_digit | "Oil2"               | false
  strange_thai | "ใบ"                 | false
}

// The @ is where the words go.
table Position    | form: Str                                | is_an_end: Bool {
  last            | "Argan Oil (@)"                          | true
  first           | "(@) Argan Oil"                          | true
  square          | "Argan Oil[@]"                           | true
  nested          | "Argan Oil (Pure [@])"                   | true
  never_closed    | "Argan Oil (@"                           | true
  last_but_one    | "Argan Oil (@) - (Pure)"                 | true
  second          | "(Pure) (@) Argan Oil"                   | true
  before_a_slash  | "Argan Oil (@) / Argania Spinosa Oil"    | true
  after_a_slash   | "Argan Oil\\(@) Argania Spinosa Oil"     | true
  inside          | "Argania Spinosa (@) Kernel Oil"         | false
  inside_a_part   | "Argan Oil/Argania (@) Spinosa Oil"      | false
  inside_and_last | "Argania (@) (Leaf) Spinosa Oil (Argan)" | false
}

test "a name can lose any words inside it, but only harmless ones at an end" {
  starter = Glossary(starter_glossary.entries)
  for position in Position.all {
    for first in Aside.all {
      for second in Aside.all {
        is_known = not position.is_an_end or (first.is_harmless and second.is_harmless)
        for gap in [" ", ", ", "/", ")("] {
          written = position.form.replace("@", "{first.text}{gap}{second.text}")
          expect starter.identify(written)?.name == if is_known { some("Argan oil") } else { none }
        }
      }
    }
  }
}

test "a name with no letters matches nothing, even in a glossary that was edited by hand" {
  edited = Glossary([Entry { name: "Dew", job: :active, synonyms: ["-"] }])
  expect edited.identify("???") is none and edited.identify("(Moon Dust)") is none
}

test "each name in the starter glossary stands for its own entry" {
  starter = Glossary(starter_glossary.entries)
  for entry in starter.entries {
    for name in entry.all_names() { expect starter.identify(name) == entry }
  }
}

test "a name can't be given two meanings" {
  var entries: List<Entry> = [Entry { name: "Water", job: :solvent, synonyms: ["Aqua"] }]
  rival = Entry { name: "Dew", job: :active, synonyms: ["AQUA"] }
  expect save(edit entries, rival) fails Refusal.name_taken("AQUA", "Water")
  expect save(edit entries, Entry { name: " - ", job: :other }) fails Refusal.unnamed

  save(edit entries, rival, replaced: copy entries[0])
  expect entries == [rival]
}

expect read_synonyms(" 1,2-Diol; B \n\nC;") == ["1,2-Diol", "B", "C"]

table Piece | text: Str {
  word      | "Oil"
  space     | " "
  comma     | ","
  semicolon | ";"
  opener    | "("
  closer    | ")"
}

test "synonyms are read back as the same names, whatever their punctuation" (tails: [List<Piece>]) {
  synonyms = tails.map(tail => "Dew{tail.map(piece => piece.text).join("")}")
  expect read_synonyms(write_synonyms(synonyms)).map(name => names.key(name))
    == synonyms.map(name => names.key(name))
}
