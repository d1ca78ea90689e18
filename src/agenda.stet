// The groups of choices that a search has still to look into, with the most promising first.
import ./cellar { Count }
import ./choices { Choices }
import ./fraction { Fraction }
import ./memory
import ./outlook { Summary }

// Some choices whose bottom has been followed, and what's known of the others.
pub data Group {
  choices: Choices,
  floor: Fraction,  // None of them wastes less,
  fewest: Int = 0,  // or brings in fewer wheels.
  cost: Int = 0,    // The bytes that it took to follow the bottom.
  bottom_meets_limit: Bool = false,
  is_top_tried: Bool = false,
}

// The group answers for this choice, which ends the season so.
pub spec fn Group.holds(self, counts: [Count], end: Summary) -> Bool {
  @choices.has(counts)
    and counts != @choices.bottom
    and @floor.is_at_most(end.discarded)
    and @fewest <= end.brought
}

// Returns whether a season that ends so is sure to beat each choice that the group holds.
pub fn Group.loses_to(self, leader: Summary) -> Bool {
  (leader.discarded.compare(@floor), leader.brought) < (0, @fewest)
}

fn Group.bytes(self) -> Int {
  256 + 2 * memory.for_words(@choices.top.size) + 2 * memory.for_number(@floor.denominator)
}

fn comes_before(one: Group, other: Group) -> Bool {
  (one.floor.compare(other.floor), one.fewest) < (0, other.fewest)
}

pub type Agenda { groups: Heap<Group>, pub readonly bytes: Int }

pub fn Agenda.new() -> Agenda { Agenda { groups: Heap(), bytes: 0 } }

pub fn Agenda.push(edit self, take group: Group) {
  @bytes += group.bytes()
  @groups.push(group, comes_before)
}

pub fn Agenda.pop(edit self) -> Group? {
  group = try @groups.pop(comes_before)
  @bytes -= group.bytes()
  group
}
