// Completes the ends that a piece of equipment's terminals give it. They're edited in place, since
// a second list for each would add to the peak memory.
import ./grid { End, Role }

const missing = End { link: :loose }

pub table usual_count(role: Role) -> Size {
  :switch(_) or :line or :transformer => 2
  :source or :load or :passive        => 1
}

// Each still names its point, which takes the equipment's voltage.
pub fn disconnect(edit ends: List<End>) {
  claim ends.size == (old ends).size
    and every at, end in ends { end.link == :disconnected((old ends)[at].link.named_point()) }

  for edit end in ends { end.link = :disconnected(end.link.named_point()) }
}

// Adds missing ends until there are `count`, and puts them all in the order of their numbers.
pub fn arrange(edit ends: List<End>, count: Size) {
  claim every given in old ends {
    any end in ends { are_alike(end, given) }
  }

  claim every end in ends {
    are_alike(end, missing) or any given in old ends { are_alike(end, given) }
  }

  ends.grow_to(count, missing)
  add_numbers(edit ends)
  ends.sort_by(end => end.sequence_number else panic("each has a number by now"))
}

// An end with no number takes the lowest that's free.
fn add_numbers(edit ends: List<End>) {
  claim ends.size == (old ends).size and every at, end in ends { are_alike(end, (old ends)[at]) }

  taken = Set.of(ends.filter_map(end => end.sequence_number))
  var free = 0
  for edit end in ends {
    if end.sequence_number is not none { continue }
    free += 1
    while taken.has(free) { free += 1 }
    end.sequence_number = free
  }
}

spec fn are_alike(a: End, b: End) -> Bool { a.link == b.link and a.terminal == b.terminal }
