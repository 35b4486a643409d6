// The glossary, which is the only source of an ingredient's job.
import json { Json }
import unicode
import ./jobs { Job }
import ./names

pub data Entry {
  name: Text,
  job: Job,
  synonyms: List<Text> = [],
  note: Text = "",
  // An ingredient that's rarely used above one percent is a clue to where the line falls.
  is_usually_low: Bool = false,
}

pub Entry is Json

pub fn Entry.all_names(self) -> List<Text> { [@name] + @synonyms }

pub fn Entry.keys(self) -> List<Text> { @all_names().map(name => names.key(name)) }

pub type Glossary { pub readonly entries: List<Entry>, positions: Map<Text, Size> }
  claim every key, at in @positions { at < @entries.size and @entries[at].keys().has(key) }

pub fn Glossary.new(entries: [Entry]) -> Glossary {
  claim result.entries == entries

  var positions = Map<Text, Size>()
  for at, entry in entries {
    for key in entry.keys() { positions[key] = at }
  }

  Glossary { entries, positions }
}

// The entry that a name on a label stands for. A name that's merely like an entry's is unknown.
pub fn Glossary.identify(self, written: Str) -> Entry? {
  claim if result is some(entry) {
    @entries.has(entry) and any keys in names.readings(written) {
      keys.size > 0 and every key in keys { entry.keys().has(key) }
    }
  }

  for keys in names.readings(written) {
    at = @positions.get(keys.first() else continue) else continue
    if keys.all(key => @positions.get(key) == at) { return @entries[at] }
  }

  none
}

// The entry that's a slip or two away from this name. It's only for a person to consider, since
// ethylparaben is no misspelling of methylparaben.
pub fn Glossary.lookalike(self, written: Str) -> Entry? {
  typed = names.key(written)
  slips = min(2, typed.size / 5)
  for key, at in @positions {
    if (key.size - typed.size).abs() <= slips and names.distance(key, typed) <= slips {
      return @entries[at]
    }
  }

  none
}

// The entries that have this text in any of their names.
pub fn Glossary.search(self, typed: Str) -> List<Entry> {
  wanted = names.key(typed)
  @entries.filter(entry => entry.keys().any(key => key.contains(wanted)))
}

// Whether this is one of an entry's names, comma for comma.
pub fn Glossary.spells(self, written: Str) -> Bool {
  at = @positions.get(names.key(written)) else return false
  parts = comma_parts(written)
  @entries[at].all_names().any(name => comma_parts(name) == parts)
}

fn comma_parts(name: Str) -> List<Text> { name.split(',').list().map(part => names.key(part)) }

pub type Refusal = unnamed | name_taken(name: Text, owner: Text)

pub fn Refusal.message(self) -> Text {
  match self {
    :unnamed => "Each name needs at least one letter or digit."
    :name_taken(name, owner) => "“{name}” is already a name for {owner}."
  }
}

// Adds an entry, in place of the one that has the name `replaced` if that's given. It's refused if
// any of its names would then have two meanings.
pub fn save(edit entries: List<Entry>, entry: Entry, replaced: Str? = none) {
  claim if fails { entries == old entries } else { entries.last() == entry }
  claim if succeeds {
    every other in entries[..entries.size - 1] {
      every key in entry.keys() { not other.keys().has(key) }
    }
  }

  claim every other in old entries { other.name == replaced or entries.has(other) }

  others = entries.filter(other => other.name != replaced)
  for at, key in entry.keys() {
    if key.is_empty() { fail Refusal.unnamed }
    if others.first_where(other => other.keys().has(key)) is some(owner) {
      fail Refusal.name_taken(entry.all_names()[at], owner.name)
    }
  }

  entries = others + [entry]
}

// Reads a list of synonyms. Commas can't separate them, since a name may have one.
pub fn read_synonyms(text: Str) -> List<Text> {
  parts = text.replace("\n", ";").split(';').list().map(part => Text(unicode.trim(part)))
  parts.filter(part => not part.is_empty())
}
