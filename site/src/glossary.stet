// The glossary, which is the only source of an ingredient's job.
import json { Json }
import unicode
import ./end_brackets
import ./jobs { Job }
import ./names { is_key_of }
import ./spelling { is_one_of, listed, matches_loosely, spelling, stands_for }

pub data Entry {
  name: Text,
  job: Job,
  synonyms: List<Text> = [],
  note: Text = "",
  // An ingredient that's rarely used above one percent is a clue to where the line falls.
  is_usually_low: Bool = false,
}

pub Entry is Json

pub fn Entry.all_names(self) -> List<Text> { [@name] + @synonyms }

pub fn Entry.keys(self) -> List<Text> {
  claim result.size == listed(self).size
  claim every at, key in result { key.char_list() == spelling(listed(self)[at]) }

  @all_names().map(name => names.key(name))
}

pub type Glossary { pub readonly entries: List<Entry>, positions: Map<Text, Size> }
  claim every key, at in @positions { at < @entries.size and is_key_of(key, @entries[at]) }
  claim every entry in @entries { has_keys_for(@positions, entry) }

spec fn has_keys_for(positions: Map<Text, Size>, entry: Entry) -> Bool {
  every name in listed(entry) {
    spelling(name) == [] or any key, _ in positions { key.char_list() == spelling(name) }
  }
}

pub fn Glossary.new(entries: [Entry]) -> Glossary {
  claim result.entries == entries

  var positions = Map<Text, Size>()
  for at, entry in entries {
    keys = entry.keys()
    spec before = positions
    for next, key in keys {
      invariant every other, found in positions { found <= at and is_key_of(other, entries[found]) }

      invariant every other, _ in before { positions.has(other) }
      invariant every done in keys[..next] { done.is_empty() or positions.has(done) }

      prove key.is_empty() or is_key_of(key, entry)
      if not key.is_empty() { positions[key] = at }
    }

    prove every index in 0..keys.size {
      spelling(listed(entry)[index]) == []
        or (positions.has(keys[index])
          and keys[index].char_list() == spelling(listed(entry)[index]))
    }
  }

  Glossary { entries, positions }
}

// The entry that a name on a label stands for. A name that's merely like an entry's is unknown.
pub fn Glossary.identify(self, written: Str) -> Entry? {
  claim if result is some(entry) { @entries.has(entry) and stands_for(written, entry) }

  // A name that's in the glossary is found, and isn't mistaken for some other reading of it.
  claim if any entry in @entries { is_one_of(written, entry) } {
    result is some(found) and is_one_of(written, found)
  }

  entry = try @match_loosely(written)
  is_listed = entry.keys().has(names.key(written))
  if is_listed or end_brackets.can_be_ignored(written, entry) { entry } else { none }
}

// The entry that a name would stand for if no brackets mattered. It never gives a row its job.
pub fn Glossary.match_loosely(self, written: Str) -> Entry? {
  claim if result is some(entry) { @entries.has(entry) and matches_loosely(written, entry) }
  claim if any entry in @entries { is_one_of(written, entry) } {
    result is some(found) and is_one_of(written, found)
  }

  readings = names.readings(written)
  spec is_listed = any entry in @entries { is_one_of(written, entry) }
  prove every key, _ in @positions {
    if key.char_list() == spelling(written) { key == readings[0][0] }
  } by {
    utf8_back(key, readings[0][0])
  }

  for tried, keys in readings {
    invariant tried == 0 or not is_listed

    at = @positions.get(keys.first() else continue) else continue
    if keys.all(key => @positions.get(key) == at) {
      prove every key in keys { is_key_of(key, @entries[at]) }
      return @entries[at]
    }
  }

  none
}

// The entry that's a slip or two away from this name. It's only for a person to consider, since
// ethylparaben is no misspelling of methylparaben.
pub fn Glossary.lookalike(self, written: Str) -> Entry? {
  typed = names.key(written)
  slips = min(2, typed.size / 5)
  for key, at in @positions {
    if (key.size - typed.size).abs() <= slips and names.distance(key, typed) <= slips {
      return @entries[at]
    }
  }

  none
}

// The entries that have this text in any of their names.
pub fn Glossary.search(self, typed: Str) -> List<Entry> {
  wanted = names.key(typed)
  @entries.filter(entry => entry.keys().any(key => key.contains(wanted)))
}

// Whether this is one of an entry's names, comma for comma, as it stands or without its brackets.
pub fn Glossary.spells(self, written: Str) -> Bool {
  @spells_exactly(written) or @spells_exactly(names.without_brackets(written))
}

fn Glossary.spells_exactly(self, written: Str) -> Bool {
  at = @positions.get(names.key(written)) else return false
  parts = comma_parts(written)
  @entries[at].all_names().any(name => comma_parts(name) == parts)
}

fn comma_parts(name: Str) -> List<Text> { name.split(',').list().map(part => names.key(part)) }

pub type Refusal = unnamed | name_taken(name: Text, owner: Text) | changed_since

pub fn Refusal.message(self) -> Text {
  match self {
    :unnamed => "Each name needs at least one letter or digit."
    :name_taken(name, owner) => "“{name}” is already a name for {owner}."
    :changed_since => "This entry has been changed in another tab. Cancel, and open it again."
  }
}

// Adds an entry, in place of `replaced` if that's given. It's refused if any of its names would
// then have two meanings, or if `replaced` has been edited since.
pub fn save(edit entries: List<Entry>, entry: Entry, replaced: Entry? = none) {
  claim if fails { entries == old entries } else { entries.last() == entry }
  claim if succeeds {
    every other in entries[..entries.size - 1] {
      every key in entry.keys() { not other.keys().has(key) }
    }
  }

  // Nothing is lost but the entry that the person saw, just as she saw it.
  claim every other in old entries { other == replaced or entries.has(other) }

  // An entry whose names are all free is accepted, so long as the one it replaces is unchanged.
  claim if (every key in entry.keys() { not key.is_empty() }) and every other in old entries {
    other == replaced
      or (other.name != replaced?.name and every key in entry.keys() { not other.keys().has(key) })
  } {
    succeeds
  }

  others = entries.filter(other => other != replaced)
  if others.any(other => other.name == replaced?.name) { fail Refusal.changed_since }
  for at, key in entry.keys() {
    if key.is_empty() { fail Refusal.unnamed }
    if others.first_where(other => other.keys().has(key)) is some(owner) {
      fail Refusal.name_taken(entry.all_names()[at], owner.name)
    }
  }

  entries = others + [entry]
}

// A name from a label may have a semicolon of its own. With a comma there, it's still the same
// name.
pub fn write_synonyms(synonyms: [Text]) -> Text {
  synonyms.map(name => name.replace(";", ",")).join("; ")
}

// Reads a list of synonyms. Commas can't separate them, since a name may have one.
pub fn read_synonyms(text: Str) -> List<Text> {
  parts = text.replace("\n", ";").split(';').list().map(part => Text(unicode.trim(part)))
  parts.filter(part => not part.is_empty())
}
