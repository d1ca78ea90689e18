// The groups of choices that a search has still to look into, with the most promising first.
import ./cellar { Count }
import ./choices { Choices }
import ./fraction { Fraction }
import ./memory { TooLarge }
import ./outlook { Summary }

// Some choices whose bottom has been followed, unless it was too large, and what's known of the
// others.
pub data Group {
  choices: Choices,
  floor: Fraction,  // None of them wastes less,
  fewest: Int = 0,  // or brings in fewer wheels.
  is_top_tried: Bool = false,
  refusal: TooLarge? = none,  // If the bottom didn't fit.

  // What following the bottom showed, and the bytes that it took.
  bottom_waste: Fraction = Fraction.whole(0),
  bottom_meets_limit: Bool = false,
  cost: Int = 0,
}

// The group answers for this choice, which ends the season so.
pub spec fn Group.holds(self, counts: [Count], end: Summary) -> Bool {
  @choices.has(counts)
    and (counts != @choices.bottom or @refusal is not none)
    and @floor.is_at_most(end.discarded)
    and @fewest <= end.brought
}

// Returns whether a season that ends so is sure to beat each choice that the group holds.
pub fn Group.loses_to(self, leader: Summary) -> Bool {
  (leader.discarded.compare(@floor), leader.brought) < (0, @fewest)
}

// Returns the part that's left when so many of the smaller counts at this place are split off.
pub fn Group.above(self, at: Size, stride: Int) -> Group {
  Group { ..self, choices: @choices.split(at, stride).1 }
}

fn Group.bytes(self) -> Int {
  memory.for_group(@choices.top.size, @bottom_waste.denominator)
}

// A group with a higher `urgency` comes first, however little it promises.
data Entry { group: Group, urgency: Int }

fn comes_before(one: Entry, other: Entry) -> Bool {
  by_floor = one.group.floor.compare(other.group.floor)
  (other.urgency, by_floor, one.group.fewest) < (one.urgency, 0, other.group.fewest)
}

// Once it takes more than `most_bytes`, the newest group comes first. Each is then finished with
// before the next is split, so the agenda hardly grows. A group with a refusal always waits its
// turn.
pub type Agenda { entries: Heap<Entry>, pub readonly bytes: Int, most_bytes: Int }

pub spec fn Agenda.holds(self, counts: [Count], end: Summary) -> Bool {
  any entry in @entries.items() { entry.group.holds(counts, end) }
}

pub spec fn Agenda.is_inside(self, all: Choices) -> Bool {
  every entry in @entries.items() { all.includes(entry.group.choices) }
}

pub fn Agenda.new(most_bytes: Int) -> Agenda {
  claim every all: Choices { result.is_inside(all) }

  Agenda { entries: Heap(), bytes: 0, most_bytes }
}

pub fn Agenda.push(edit self, take group: Group) {
  claim every all: Choices {
    if (old self).is_inside(all) and all.includes((old group).choices) { @is_inside(all) }
  }

  claim every counts: List<Count> {
    every end: Summary {
      if (old self).holds(counts, end) or (old group).holds(counts, end) { @holds(counts, end) }
    }
  }

  @bytes += group.bytes()
  urgency = if @bytes > @most_bytes and group.refusal is none { @entries.size } else { 0 }
  @entries.push(Entry { group, urgency }, comes_before)
}

pub fn Agenda.pop(edit self) -> Group? {
  claim every all: Choices {
    if (old self).is_inside(all) {
      @is_inside(all) and if result is some(group) { all.includes(group.choices) }
    }
  }

  // No choice is lost.
  claim every counts: List<Count> {
    every end: Summary {
      if (old self).holds(counts, end) {
        result is some(group) and (group.holds(counts, end) or @holds(counts, end))
      }
    }
  }

  Entry { group, .. } = try @entries.pop(comes_before)
  @bytes -= group.bytes()
  group
}

pub fn Agenda.clear(edit self) {
  claim every all: Choices { @is_inside(all) }

  self = Agenda.new(@most_bytes)
}
