// A schedule as it's written, and how it's fitted to the length of the season.
import unicode
import ./cellar { Count, Rule }
import ./choices { Choices, is_no_larger }
import ./outlook { Summary }
import ./season { Deliveries, Season }

pub data Schedule { name: Text, counts: Counts, is_repeated: Bool = false, age: Count = 0 }

// The new wheels for weeks 1, 2 and so on. If any is written as a range, all are kept as ranges.
pub type Counts = plain(List<Count>) | ranges(Choices)

// A schedule with one count in each place, whether it was written that way or chosen from ranges.
// Only this can be followed through a season.
pub data PlainSchedule { name: Text, counts: List<Count>, is_repeated: Bool, age: Count }

// Returns how many weeks have a count or a range written for them.
pub fn Schedule.written_weeks(self) -> Size {
  match @counts {
    :plain(counts) => counts.size
    :ranges(choices) => choices.bottom.size
  }
}

pub fn Schedule.with_counts(self, counts: [Count]) -> PlainSchedule {
  claim result.name == @name and result.counts == counts
  claim result.is_repeated == @is_repeated and result.age == @age

  PlainSchedule { name: @name, counts, is_repeated: @is_repeated, age: @age }
}

// Returns the name as a reader sees it, however its accents and spaces were typed.
pub fn Schedule.visible_name(self) -> Text {
  var visible = ""
  for letter in @name.chars {
    if not unicode.is_default_ignorable(letter) { visible.push_char(letter) }
  }

  unicode.nfc(unicode.words(visible).join(" "))
}

// The wheels that these counts bring in a week, which counts from 0.
spec fn delivery(counts: [Count], is_repeated: Bool, week: Int) -> Int {
  counts.get(if is_repeated and counts.size > 0 { week % counts.size } else { week }) else 0
}

spec fn delivered(counts: [Count], is_repeated: Bool, weeks: Int) -> Int {
  range_list(0, weeks).sum(week => delivery(counts, is_repeated, week))
}

// The wheels that it brings in so many weeks, with these counts.
pub spec fn Schedule.delivered(self, counts: [Count], weeks: Int) -> Int {
  delivered(counts, @is_repeated, weeks)
}

// Each count is delivered at least once, so a larger one brings in more wheels.
pub proof fn Schedule.larger_counts_deliver_more(self, fewer: [Count], more: [Count], weeks: Int) {
  require is_no_larger(fewer, more) and weeks >= 0
  claim @delivered(fewer, weeks) <= @delivered(more, weeks)
  claim fewer.first_items(weeks) == more.first_items(weeks)
    or @delivered(fewer, weeks) < @delivered(more, weeks)

  if weeks > 0 { @larger_counts_deliver_more(fewer, more, weeks - 1) }
}

pub fn PlainSchedule.deliveries(self, weeks: Size) -> Deliveries {
  require @counts.size > 0
  claim result.schedule_name == @name and result.age == @age and result.counts.size == weeks
  claim every week, count in result.counts { count == delivery(@counts, @is_repeated, week) }
  claim result.counts.sum() == delivered(@counts, @is_repeated, weeks)

  deliveries = List<Count>.filled_by(weeks, week => {
    if @is_repeated or week < @counts.size { @counts[week % @counts.size] } else { 0 }
  })

  Deliveries { schedule_name: @name, age: @age, counts: deliveries }
}

pub fn PlainSchedule.forecast(self, season: Season, rule: Rule, room: Int) -> List<Summary> {
  require @counts.size > 0
  claim if succeeds {
    season.forecast(@deliveries(season.orders.size), rule, room) returns weeks
      and identical(result, weeks)
  }

  claim if succeeds and result.last() is some(end) {
    end.brought == season.opening_wheels() + delivered(@counts, @is_repeated, season.orders.size)
  }

  season.forecast(@deliveries(season.orders.size), rule, room)
}

// Writes it as a cellar file would, after its name.
pub fn PlainSchedule.text(self) -> Text {
  var text = @counts.map(count => "{count}").join(" ")
  if @is_repeated { text.add(", repeated") }
  if @age > 0 { text.add(", at age {@age}") }
  text
}
