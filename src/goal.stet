// What the caller wants of a group: its whole order, or just the page between two positions. Those
// count from the group's start, so either may be outside it.
//
// A page also needs each position's repeats: how many of the records before it have the same key,
// or are in the same tie if that's outside the page. They're left in the scratch list, so they take
// no more memory.
pub type Goal = order | page(Int, Int)

pub fn Goal.is_page(self) -> Bool { self is not :order }

// Whether any of the positions from `start` to `end` is wanted.
pub fn Goal.needs(self, start: Int, end: Int) -> Bool {
  match self {
    :order => true
    :page(page_start, page_end) => start < page_end and page_start < end
  }
}

// Returns the same goal, for the part of the group that begins at `start`.
pub fn Goal.from(self, start: Int) -> Goal {
  match self {
    :order => :order
    :page(page_start, page_end) => :page(page_start - start, page_end - start)
  }
}
