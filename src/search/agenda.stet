// The groups of choices that a search has still to look into, with the most promising first.
import ../cellar { Count }
import ../choices { Choices }
import ../fraction { Fraction }
import ../memory { TooLarge }
import ../outlook { Summary }

// Some of a search's choices, and what's known of those that it has still to follow.
pub data Group {
  choices: Choices,
  floor: Fraction,  // None of them wastes less,
  fewest: Int,      // or brings in fewer wheels.
  is_top_tried: Bool,
}

// This choice, which ends the season so, is one of the group's and wastes no less than its floor.
pub spec fn Group.may_hold(self, counts: [Count], end: Summary) -> Bool {
  @choices.has(counts) and @floor.is_at_most(end.discarded)
}

// It also brings in no fewer wheels than the fewest.
pub spec fn Group.holds(self, counts: [Count], end: Summary) -> Bool {
  @may_hold(counts, end) and @fewest <= end.brought
}

// Returns whether a season that ends so is sure to beat each choice that the group holds.
pub fn Group.loses_to(self, leader: Summary) -> Bool {
  (leader.discarded.compare(@floor), leader.brought) < (0, @fewest)
}

// Returns the part that's left when so many of the smaller counts at this place are split off.
pub fn Group.above(self, at: Size, stride: Int) -> Group {
  Group { ..self, choices: @choices.split(at, stride).1 }
}

// What following a group's bottom showed, and the bytes that it took.
pub data Bottom { waste: Fraction, meets_limit: Bool, cost: Int }

// A group that's on the agenda, and the bytes that it takes there.
pub data Task { group: Group, stage: Stage, bytes: Int }

pub type Stage =
  | opened(Bottom)       // Its bottom has been followed, and the rest are to be explored.
  | postponed(TooLarge)  // Its bottom didn't fit, so the search is refused unless it's ruled out.

// Its fractions are taken to be as long as those of `like`, which is its own bottom, or if that
// didn't fit, the bottom of the group that it was split from.
pub fn Task.new(take group: Group, take stage: Stage, like: Bottom) -> Task {
  bytes = memory.for_group(group.choices.top.size, like.waste.denominator)
  Task { group, stage, bytes }
}

// The task answers for this choice, which ends the season so.
pub spec fn Task.holds(self, counts: [Count], end: Summary) -> Bool {
  @group.holds(counts, end) and (counts != @group.choices.bottom or @stage is :postponed(_))
}

// A task with a higher `urgency` comes first, however little it promises.
data Entry { task: Task, urgency: Int }

fn comes_before(one: Entry, other: Entry) -> Bool {
  by_floor = one.task.group.floor.compare(other.task.group.floor)
  (other.urgency, by_floor, one.task.group.fewest) < (one.urgency, 0, other.task.group.fewest)
}

// Once it takes more than `most_bytes`, the newest group comes first. Each is then finished with
// before the next is split, so the agenda hardly grows. A postponed group always waits its turn.
pub type Agenda { entries: Heap<Entry>, pub readonly bytes: Int, most_bytes: Int }

pub spec fn Agenda.holds(self, counts: [Count], end: Summary) -> Bool {
  any entry in @entries.items() { entry.task.holds(counts, end) }
}

pub spec fn Agenda.is_inside(self, all: Choices) -> Bool {
  every entry in @entries.items() { all.includes(entry.task.group.choices) }
}

pub fn Agenda.new(most_bytes: Int) -> Agenda {
  claim every all: Choices { result.is_inside(all) }

  Agenda { entries: Heap(), bytes: 0, most_bytes }
}

pub fn Agenda.push(edit self, take task: Task) {
  claim every all: Choices {
    if (old self).is_inside(all) and all.includes((old task).group.choices) { @is_inside(all) }
  }

  claim every counts: List<Count> {
    every end: Summary {
      if (old self).holds(counts, end) or (old task).holds(counts, end) { @holds(counts, end) }
    }
  }

  @bytes += task.bytes
  urgency = if @bytes > @most_bytes and task.stage is :opened(_) { @entries.size } else { 0 }
  @entries.push(Entry { task, urgency }, comes_before)
}

pub fn Agenda.pop(edit self) -> Task? {
  claim every all: Choices {
    if (old self).is_inside(all) {
      @is_inside(all) and if result is some(task) { all.includes(task.group.choices) }
    }
  }

  // No choice is lost.
  claim every counts: List<Count> {
    every end: Summary {
      if (old self).holds(counts, end) {
        result is some(task) and (task.holds(counts, end) or @holds(counts, end))
      }
    }
  }

  Entry { task, .. } = try @entries.pop(comes_before)
  @bytes -= task.bytes
  task
}

pub fn Agenda.clear(edit self) {
  claim every all: Choices { @is_inside(all) }

  self = Agenda.new(@most_bytes)
}
