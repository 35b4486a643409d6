import ./starter_glossary

fn identified(written: Str) -> Text {
  Glossary(starter_glossary.entries).identify(written)?.name else "unknown"
}

test "a name is found however the label dresses it" {
  for written in ["AQUA", "Aqua (Water/Eau)", "Aqua / Water / Eau", "Water\\Aqua", "น้ำ"] {
    expect identified(written) == "Water"
  }

  expect identified("Argania Spinosa (Argan) Kernel Oil") == "Argan oil"
  expect identified("Caprylic / Capric Triglyceride") == "Caprylic/capric triglyceride"
  expect identified("1, 2 hexanediol") == "1,2-Hexanediol"
}

test "a name that's only like a known one is unknown" {
  lookalikes = [
    "Argania Spinosa (Argan) Leaf Extract",
    "Dimethicone/Vinyl Dimethicone Crosspolymer",
    "Water/Glycerin",
    "Moon Complex (Water)",
    "Rose Water",
    "Ethylparaben",
    "Polyquaternium-70",
    "นำ",
    "???",
  ]

  for written in lookalikes { expect identified(written) == "unknown" }
}

test "each name in the starter glossary stands for its own entry" {
  starter = Glossary(starter_glossary.entries)
  for entry in starter.entries {
    for name in entry.all_names() { expect starter.identify(name) == entry }
  }
}

test "a name can't be given two meanings" {
  var entries: List<Entry> = [Entry { name: "Water", job: :solvent, synonyms: ["Aqua"] }]
  rival = Entry { name: "Dew", job: :active, synonyms: ["AQUA"] }
  expect save(edit entries, rival) fails Refusal.name_taken("AQUA", "Water")
  expect save(edit entries, Entry { name: " - ", job: :other }) fails Refusal.unnamed

  save(edit entries, rival, replaced: "Water")
  expect entries == [rival]
}

expect read_synonyms(" 1,2-Diol; B \n\nC;") == ["1,2-Diol", "B", "C"]
