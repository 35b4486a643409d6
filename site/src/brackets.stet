// Follows a text's brackets. Each kind is counted apart, so a stray "]" doesn't close a "(".
import ./ink { ink, ink_of_next, is_ink, leaves_open, opens_more }
import ./positions { ascends }

// How many of each kind are open.
data Depths { round: Size = 0, square: Size = 0, curly: Size = 0 }

// A closing bracket that was never opened is ignored.
fn depth_after(depth: Size, character: Char, opener: Char, closer: Char) -> Size {
  if character == opener {
    depth + 1
  } else if character == closer and depth > 0 {
    depth - 1
  } else {
    depth
  }
}

fn Depths.after(self, character: Char) -> Depths {
  Depths {
    round: depth_after(@round, character, '(', ')'),
    square: depth_after(@square, character, '[', ']'),
    curly: depth_after(@curly, character, '{', '}'),
  }
}

// Whether the text is outside all brackets at this position.
pub spec fn is_outside(text: Str, at: Int) -> Bool {
  0 <= at <= text.size and text.is_boundary(at) and not leaves_open(ink(text.bytes[..at]))
}

// The positions between characters that are outside all brackets, in order. The end is one of them
// if every bracket is closed.
pub fn outside(text: Str) -> List<Size> {
  claim every at in result { is_outside(text, at) }
  claim every at in 0..=text.size {
    if is_outside(text, at) { result.has(at) }
  }

  claim ascends(result)

  var found = List<Size>(), depths = Depths {}, rest = text
  loop {
    spec done = text.size - rest.size

    invariant 0 <= done <= text.size and text.is_boundary(done) and rest.bytes == text.bytes[done..]
    invariant every at in 0..done {
      if is_outside(text, at) { found.has(at) }
    }

    // The depths are those of the text that's been read.
    invariant depths.describes(ink(text.bytes[..done]))

    proof depths.tells_if_open(ink(text.bytes[..done]))
    if depths == Depths {} { found.push(text.size - rest.size) }
    character = rest.next_char() else return found
    proof ink_of_next(text, done, text.size - rest.size)
    proof depths.follows(text.bytes[..done], character)
    depths = depths.after(character)
  }
}

pub fn is_left_open(text: Str) -> Bool {
  claim result == leaves_open(ink(text))

  not outside(text).has(text.size)
}

// The depth is the most by which any stretch at the end has more openers than closers.
spec fn is_depth(depth: Int, marks: [Int], opener: Int, closer: Int) -> Bool {
  opaque
  (every start in 0..=marks.size { excess(marks[start..], opener, closer) <= depth })
    and any start in 0..=marks.size { excess(marks[start..], opener, closer) == depth }
}

spec fn excess(marks: [Int], opener: Int, closer: Int) -> Int {
  marks.count_of(opener) - marks.count_of(closer)
}

spec fn Depths.describes(self, marks: [Int]) -> Bool {
  is_depth(@round, marks, '(', ')')
    and is_depth(@square, marks, '[', ']')
    and is_depth(@curly, marks, '{', '}')
}

proof fn depth_follows(depth: Int, marks: [Int], next: Int, opener: Int, closer: Int) {
  require is_depth(depth, marks, opener, closer), opener != closer
  claim is_depth(max(depth + excess([next], opener, closer), 0), marks + [next], opener, closer)

  prove every start in 0..=marks.size {
    excess((marks + [next])[start..], opener, closer)
      == excess(marks[start..], opener, closer) + excess([next], opener, closer)
  }
}

proof fn Depths.follows(self, text: [u8], next: Char) {
  require @describes(ink(text))
  claim if @after(next) returns deeper { deeper.describes(ink(text) + [Int(next)].filter(is_ink)) }

  marks = ink(text)
  depth_follows(@round, marks, Int(next), '(', ')')
  depth_follows(@square, marks, Int(next), '[', ']')
  depth_follows(@curly, marks, Int(next), '{', '}')
}

proof fn Depths.tells_if_open(self, marks: [Int]) {
  require @describes(marks)
  claim leaves_open(marks) == (self != Depths {})
}
