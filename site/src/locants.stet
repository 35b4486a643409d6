// Tells a comma inside a chemical name from one between two ingredients.
//
// Chemists put commas between locants, which are the numbers and letters that say where something
// is attached to a molecule, as in "1,2-Hexanediol" or "N,N-Dimethyl". The hard cases are names
// that end in a number, as in "Benzophenone-3, 4-Methylbenzylidene Camphor".

const word_ends = ascii_set(" \n-,;:/*()[]\{}")
const padding = ascii_set(" \n*")
const digits = ascii_set("0123456789")

const letter_locants: List<Text> = [
  "n", "o", "s", "p", "m", "d", "l", "r", "e", "z",
  "alpha", "beta", "gamma", "delta", "epsilon", "omega", "cis", "trans",
]

fn is_greek(word: Str) -> Bool { word.char_list() is ['α'..='ω'] }

// An atom may say where it is, as in "N6" or "Nε".
fn is_letter_locant(word: Str) -> Bool {
  if letter_locants.has(word) or is_greek(word) { return true }
  if word.bytes.first() is not some('n' | 'o' | 's') { return false }
  is_greek(word[1..]) or word[1..].parse_digits(10) is some(1..=99)
}

// A letter has no number.
data Locant { number: Int?, is_primed: Bool }

// Reads a word such as "2", "4'", "8a", "2H", "1R" or "N".
fn read_locant(word: Str) -> Locant? {
  (bare, primes) = word.cut('\'')
  is_primed = primes is not none
  if not (primes else "").bytes.all(byte => byte == '\'') { return none }
  if is_letter_locant(bare.lower_ascii()) { return Locant { number: none, is_primed } }

  digit_count = bare.bytes.skip(0, digits)
  suffix = bare[digit_count..].lower_ascii()
  if digit_count > 2 or not (suffix is "" | "a" | "b" | "h" or is_letter_locant(suffix)) {
    return none
  }

  Locant { number: try bare[..digit_count].to_int(), is_primed }
}

fn first_word(text: Str) -> Str { text[..text.bytes.find_in_or_end(word_ends)] }

fn last_word(text: Str) -> Str {
  word = text[(text.bytes.find_last_where(byte => word_ends.has(byte)) else -1) + 1..]
  word.trim_prefix("†").trim_prefix("°")
}

// What follows a comma, if it looks like "3,4-Triol": the first locant, how many there are, and the
// word that they belong to. Numbers may have no such word, as in "Propanediol-1,3" or "1,3(2H)".
data Run { first: Locant, count: Int, stem: Text }

fn read_run(text: Str) -> Run? {
  var rest = text.trim(), count = 0
  first = try read_locant(first_word(rest))
  loop {
    word = first_word(rest)
    if read_locant(word) is none { break }
    count += 1
    mark = rest.bytes.get(word.size) else break
    rest = rest[word.size + 1..].trim()
    if mark is '-' | ' ' {
      return Run { first, count, stem: first_word(rest).lower_ascii() }
    }

    if mark != ',' { break }
  }

  if first.number is none { none } else { Run { first, count, stem: "" } }
}

const doubled: List<Text> = ["diol", "dione", "diamine", "diene", "diyl"]

// A name with several locants usually counts them too, as "diol" does in "Propane-1,3-Diol".
table says_count(stem: Str, count: Int) -> Bool {
  _ | 2 => stem.starts_with("di") or stem.starts_with("bis") or doubled.any(end => stem.contains(end))
  _ | 3 => stem.contains("tri")
  _ | 4 => stem.contains("tetra")
  _ | _ => false
}

fn is_bond_shape(word: Str) -> Bool { word.lower_ascii() is "cis" | "trans" }

// Takes the text on each side of a comma, with its figures in ASCII.
pub fn is_inside_name(before: Str, after: Str) -> Bool {
  word = last_word(before)
  left = read_locant(word) else return false

  // A locant is never a whole ingredient, so one that starts a name always has more to come.
  head = before[..before.size - word.size].trim_suffix("†").trim_suffix("°").trim_chars(padding)
  starts_name = (head.bytes.last() else ',') is ',' | ';' | ':'
  if starts_name and after.trim().bytes.skip(0, digits) > 0 { return true }
  run = read_run(after) else return false
  if starts_name { return true }
  if last_word(head).lower_ascii() == "vitamin" { return false }

  // Each double bond has its own prefix, as in "trans-2,cis-6-Nonadienal".
  if is_bond_shape(last_word(head.strip_suffix("-") else ""))
      and is_bond_shape(first_word(after.trim())) {
    return true
  }

  // Locants are written in order, with letters first.
  is_ascending = match (left.number, run.first.number) {
    (some(earlier), some(later)) => earlier <= later or run.first.is_primed
    (some(_), none) => return false
    (none, _) => true
  }

  // Any one of these signs can turn up between two ingredients, but two of them seldom do.
  is_tight = not after.starts_with(" ") and not after.starts_with("\n")
  [is_ascending, is_tight, says_count(run.stem, run.count + 1)].count(sign => sign) >= 2
}
