// For claims about a list of positions, in a text or among rows.

pub spec fn ascends(positions: [Size]) -> Bool {
  every later in 0..positions.size {
    every earlier in 0..later { positions[earlier] < positions[later] }
  }
}
