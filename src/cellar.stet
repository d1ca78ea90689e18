// One possible mixture of unripe and ready wheels, and what a week can do to it. There's no chance
// here: the caller says how many wheels ripen and how many are ordered.

// A number of wheels or of weeks, as the cellar file gives it.
pub type Count = Int where 0 <= it <= 65_535
pub type Weeks = Int where 1 <= it <= 65_535

// Which of the ready wheels a customer gets.
pub type Rule =
  | oldest_first
  | freshest_first
  | oldest_first_above(Count)  // In a week with more ready wheels than this, else freshest-first.

// The rules that are compared if the cellar file lists none.
pub const usual_rules: List<Rule> = [:oldest_first, :freshest_first]

pub fn Rule.title(self) -> Text {
  match self {
    :oldest_first => "oldest-first"
    :freshest_first => "freshest-first"
    :oldest_first_above(most) => "oldest-first above {most}"
  }
}

// Whether one more ready wheel could change the order in which the others are sold.
pub fn Rule.can_tip(self) -> Bool { self is :oldest_first_above(most) and most > 0 }

// Returns the rule that sells as this one would if the shelf had so many more wheels to count.
pub fn Rule.with_phantoms(self, count: Size) -> Rule {
  claim if count == 0 { result == self }

  if self is :oldest_first_above(most) { :oldest_first_above(max(most - count, 0)) } else { self }
}

// Each list has an entry for each wheel, and is kept in order so that equal mixtures are `==`.
pub type Cellar {
  pub readonly week: Int,
  pub readonly window: Weeks,
  pub readonly unripe: List<Int>,  // The week in which each wheel was 0 weeks old.
  pub readonly ready: List<Int>,   // The week in which each wheel ripened.
}
  // Every wheel that's for sale has ripened, and is still within its selling window.
  claim every ripened in @ready { ripened <= @week < ripened + @window }
  claim @ready.is_sorted() and @unripe.is_sorted()
  claim every method { @window == old @window and @week >= old @week }

// Returns an empty cellar, at the start of week 1.
pub fn Cellar.new(window: Weeks) -> Cellar {
  claim result.wheels() == 0 and result.window == window and result.week == 1

  Cellar { week: 1, window, unripe: [], ready: [] }
}

pub spec fn Cellar.wheels(self) -> Int { @unripe.size + @ready.size }

// How many unripe wheels are this many weeks old.
pub spec fn Cellar.unripe_at(self, age: Int) -> Int { @unripe.count(made => @week - made == age) }

pub fn Cellar.bring_unripe(edit self, age: Count, count: Count) {
  claim @unripe.size == old @unripe.size + count and @ready == old @ready and @week == old @week

  // The new wheels all have this age, and no other wheel's age changes.
  claim every other: Int {
    @unripe_at(other) == (old self).unripe_at(other) + if other == age { count } else { 0 }
  }

  @unripe.grow_by(count, @week - age)
  @unripe.sort()
}

spec fn Cellar.count_ready(self, weeks_left: Int) -> Int {
  @ready.count(ripened => ripened + @window - @week == weeks_left)
}

// `weeks_left` counts this week.
pub fn Cellar.bring_ready(edit self, weeks_left: Weeks, count: Count) {
  require weeks_left <= @window
  claim @ready.size == old @ready.size + count and @unripe == old @unripe
  claim @week == old @week

  // The new wheels all have this long left, and no other wheel's time changes.
  claim every other: Int {
    @count_ready(other)
      == (old self).count_ready(other) + if other == weeks_left { count } else { 0 }
  }

  @ready.grow_by(count, @week + weeks_left - @window)
  @ready.sort()
}

pub fn Cellar.count_unripe(self, age: Size) -> Size {
  claim result == @unripe_at(age)

  @unripe.count(made => made == @week - age)
}

// Opens the selling window of `count` unripe wheels of this age.
pub fn Cellar.ripen(edit self, age: Size, count: Size) {
  require count <= @count_unripe(age)
  claim @unripe.size == old @unripe.size - count and @ready.size == old @ready.size + count
  claim @week == old @week

  // The wheels that ripen all have this age, and every other wheel stays unripe.
  claim every other: Int {
    @unripe_at(other) == (old self).unripe_at(other) - if other == age { count } else { 0 }
  }

  // Their window starts now, and no other wheel's starts again.
  claim @ready[..old @ready.size] == old @ready
  claim every ripened in @ready[old @ready.size..] { ripened == @week }

  first = @unripe.count(made => made < @week - age)
  proof equal_items_are_together(@unripe, @week - age)
  spec ripening = @unripe[first..first + count]
  prove every made in ripening { made == @week - age }
  prove @unripe == @unripe[..first] + ripening + @unripe[first + count..]
  @unripe.remove_range(first, first + count)
  @ready.grow_by(count, @week)
}

// In a sorted list, the items that equal `item` come just after those that are less.
proof fn equal_items_are_together(items: [Int], item: Int) {
  require items.is_sorted()

  spec less = items.count(other => other < item)
  spec equal = items.count(other => other == item)
  claim less + equal <= items.size
  claim every at, other in items { (other == item) == (less <= at < less + equal) }
}

// Fills all of a week's orders, of one wheel each, and returns how many it filled.
pub fn Cellar.sell(edit self, rule: Rule, orders: Size) -> Size {
  // Only ready wheels leave, and one for each order that's filled.
  claim @unripe == old @unripe and @week == old @week
  claim match rule {
    :oldest_first => @ready == (old @ready)[result..]
    :freshest_first => @ready == (old @ready)[..old @ready.size - result]
    :oldest_first_above(most) => if old @ready.size > most {
      @ready == (old @ready)[result..]
    } else {
      @ready == (old @ready)[..old @ready.size - result]
    }
  }

  // Above 0, the oldest always go first.
  claim if rule is :oldest_first_above(0) { @ready == (old @ready)[result..] }

  // Nobody is turned away while there's a ready wheel.
  claim result == orders or (result < orders and @ready.is_empty())

  sold = min(orders, @ready.size)
  is_oldest_first = match rule {
    :oldest_first => true
    :freshest_first => false
    :oldest_first_above(most) => @ready.size > most
  }

  if is_oldest_first { @ready.remove_range(0, sold) } else { @ready.truncate(@ready.size - sold) }
  sold
}

// Moves on to the next week, and returns how many wheels it discarded as overripe.
pub fn Cellar.end_week(edit self) -> Size {
  claim @week == old @week + 1 and @unripe == old @unripe
  claim @ready.size == old @ready.size - result

  // Every wheel that could still be sold is kept.
  claim @ready == (old @ready).filter(ripened => @week < ripened + @window)

  before = @ready.size
  @week += 1
  @ready.retain(ripened => @week < ripened + @window)
  before - @ready.size
}
