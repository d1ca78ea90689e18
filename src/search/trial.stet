// A choice that a search has followed, and which of two such choices is the better.
import ../cellar { Count }
import ../fraction { order_carries_over }
import ../memory
import ../outlook { Summary }
import ../ranking { beats, wins_any_tie }

// A choice, and how the season goes with it.
pub data Trial {
  counts: List<Count>,
  weeks: List<Summary>,
  end: Summary,
  room: ProofOnly<Int>,  // The bytes that its forecast was given.
}

// Returns the bytes to keep it.
pub fn Trial.bytes(self) -> Int {
  @weeks.sum(week => week.bytes()) + memory.for_words(@counts.size)
}

// Returns the bytes that it took to follow, which are also a rough measure of the time.
pub fn Trial.cost(self) -> Int { @end.peak + @bytes() }

// It wastes no more than the other, and wins any tie.
pub spec fn Trial.is_ahead_of(self, other: Trial) -> Bool {
  opaque
  @end.discarded.is_at_most(other.end.discarded)
    and wins_any_tie(@end, other.end, @counts <= other.counts)
}

// A complete tie goes to the smaller count at the first place where they differ.
pub fn Trial.improves_on(self, best: Trial?) -> Bool {
  claim if best is some(leader) {
    if result { @is_ahead_of(leader) } else { leader.is_ahead_of(self) }
  } else {
    result
  }

  leader = best else return true
  beats(@end, leader.end) or (not beats(leader.end, @end) and @counts < leader.counts)
}

pub proof fn ahead_carries_over(first: Trial, second: Trial, third: Trial) {
  about first.is_ahead_of(second), second.is_ahead_of(third)
  claim if first.is_ahead_of(second) and second.is_ahead_of(third) { first.is_ahead_of(third) }

  order_carries_over(first.end.discarded, second.end.discarded, third.end.discarded)
  order_carries_over(second.end.discarded, third.end.discarded, first.end.discarded)
  order_carries_over(third.end.discarded, first.end.discarded, second.end.discarded)
  order_carries_over(first.end.disappointed, second.end.disappointed, third.end.disappointed)
  order_carries_over(second.end.disappointed, third.end.disappointed, first.end.disappointed)
  order_carries_over(third.end.disappointed, first.end.disappointed, second.end.disappointed)
}
