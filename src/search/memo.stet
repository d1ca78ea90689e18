// What a search remembers of its forecasts, only to save time.
import ../cellar { Count }
import ../choices { is_no_larger }
import ../memory
import ./trial { Trial }

pub type Memo {
  ranges: Size,                    // How many counts a choice has.
  pub readonly costliest: Trial?,  // Of all that have been followed.
  enough: Deque<List<Count>>,      // The latest choices that were found to meet the limit.
  too_large: List<Count>?,         // The latest that didn't fit in all of the room.
}

pub fn Memo.new(ranges: Size) -> Memo {
  claim result.costliest is none

  Memo { ranges, costliest: none, enough: Deque(), too_large: none }
}

pub fn Memo.bytes(self) -> Int { (@costliest?.bytes() else 0) + @enough_bytes() }

fn Memo.enough_bytes(self) -> Int { @enough.size * memory.for_words(@ranges) }

fn Memo.most_cost(self) -> Int { @costliest?.cost() else 0 }

pub fn Memo.note_trial(edit self, trial: Trial) {
  claim identical(@costliest, old @costliest)
    or (@costliest is some(known) and identical(known, trial))

  if trial.cost() > @most_cost() { @costliest = copy trial }
}

// Looking through the choices that are enough has to cost far less than the forecast that it may
// save. So the costliest forecast is at least this many times their size.
const least_saving_factor = 32

// Notes a choice that meets the limit.
pub fn Memo.note_enough(edit self, counts: [Count]) {
  claim identical(@costliest, old @costliest)

  if not @is_enough(counts) { @enough.push_back(counts) }
  if least_saving_factor * @enough_bytes() > @most_cost() { _ = @enough.pop_front() }
}

// Returns whether the choice is known to meet the limit, since one that's no larger does.
pub fn Memo.is_enough(self, counts: [Count]) -> Bool {
  @enough.any(smaller => is_no_larger(smaller, counts))
}

pub fn Memo.note_too_large(edit self, counts: [Count]) {
  claim identical(@costliest, old @costliest)

  @too_large = counts
}

// Returns whether the choice is unlikely to fit, since one that's no larger didn't.
pub fn Memo.is_too_large(self, counts: [Count]) -> Bool {
  @too_large is some(smaller) and is_no_larger(smaller, counts)
}
