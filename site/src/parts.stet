// A label has up to three parts: actives, the main list and colors. Only the main list is in order.
import json { Json }
import ./amount { Span, any_amount, any_or_none }

// `unclaimed` is how much there can be of an ingredient, going only by its being listed there.
pub table Part | title: Str           | unclaimed: Span | rule: Str {
  actives      | "Active ingredients" | any_amount      | "In any order"
  main         | "Main list"          | any_amount      | "In order, down to 1%"
  colors       | "May contain"        | any_or_none     | "In any order, and may be absent"
}

pub Part is Json

// The main list's positions among all of a label's ingredients. Actives come before it, and colors
// after it.
pub data MainList { start: Size, end: Size } where start <= end

// The main list of a label that has no other part.
pub fn MainList.of_all(count: Size) -> MainList { MainList { start: 0, end: count } }

pub fn MainList.size(self) -> Size { @end - @start }

pub fn MainList.has(self, at: Int) -> Bool { @start <= at < @end }

pub fn MainList.part_at(self, at: Int) -> Part {
  if at < @start { :actives } else if at < @end { :main } else { :colors }
}

// A line is how many of the main list's ingredients are above it. The other parts are on no side.
pub fn MainList.is_above(self, at: Int, line: Size) -> Bool { @start <= at < @start + line }

pub fn MainList.is_below(self, at: Int, line: Size) -> Bool { @start + line <= at < @end }
