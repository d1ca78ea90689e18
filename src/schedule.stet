// A schedule as it's written, and how it's fitted to the length of the season.
import unicode
import ./cellar { Count, Rule }
import ./choices { Choices, is_no_larger }
import ./outlook { Summary }
import ./season { Deliveries, Season }

// If any count is written as a range, `counts` has the low end of each, and `tops` the high end.
pub data Schedule {
  name: Text,
  counts: List<Count>,
  tops: List<Count>? = none,
  is_repeated: Bool = false,
  age: Count = 0,
}

// Returns the name as a reader sees it, however its accents and spaces were typed.
pub fn Schedule.visible_name(self) -> Text {
  var visible = ""
  for letter in @name.chars {
    if not unicode.is_default_ignorable(letter) { visible.push_char(letter) }
  }

  unicode.nfc(unicode.words(visible).join(" "))
}

// The wheels that these counts bring in a week, which counts from 0.
spec fn Schedule.delivery(self, counts: [Count], week: Int) -> Int {
  counts.get(if @is_repeated and counts.size > 0 { week % counts.size } else { week }) else 0
}

pub spec fn Schedule.delivered(self, counts: [Count], weeks: Int) -> Int {
  range_list(0, weeks).sum(week => @delivery(counts, week))
}

// Each count is delivered at least once, so a larger one brings in more wheels.
pub proof fn Schedule.larger_counts_deliver_more(self, fewer: [Count], more: [Count], weeks: Int) {
  require is_no_larger(fewer, more) and weeks >= 0
  claim @delivered(fewer, weeks) <= @delivered(more, weeks)
  claim fewer.first_items(weeks) == more.first_items(weeks)
    or @delivered(fewer, weeks) < @delivered(more, weeks)

  if weeks > 0 { @larger_counts_deliver_more(fewer, more, weeks - 1) }
}

pub fn Schedule.deliveries(self, weeks: Size) -> Deliveries {
  require @counts.size > 0
  claim result.schedule_name == @name and result.age == @age and result.counts.size == weeks
  claim every week, count in result.counts { count == @delivery(@counts, week) }
  claim result.counts.sum() == @delivered(@counts, weeks)

  deliveries = List<Count>.filled_by(weeks, week => {
    if @is_repeated or week < @counts.size { @counts[week % @counts.size] } else { 0 }
  })

  Deliveries { schedule_name: @name, age: @age, counts: deliveries }
}

// Follows a plain schedule, whether it was written that way or chosen from ranges.
pub fn Schedule.forecast(self, season: Season, rule: Rule, room: Int) -> List<Summary> {
  require @counts.size > 0
  claim if succeeds {
    season.forecast(@deliveries(season.orders.size), rule, room) returns weeks
      and identical(result, weeks)
  }

  claim if succeeds and result.last() is some(end) {
    end.brought == season.opening_wheels() + @delivered(@counts, season.orders.size)
  }

  season.forecast(@deliveries(season.orders.size), rule, room)
}

// Returns none for a plain schedule, which has no ranges.
pub fn Schedule.choices(self) -> Choices? {
  claim if result is some(found) {
    found.bottom == @counts and @tops == found.top
  } else {
    @tops is none
  }

  Choices { bottom: @counts, top: try @tops }
}

// Returns the plain schedule that has these counts in place of the ranges.
pub fn Schedule.choose(self, counts: [Count]) -> Schedule {
  Schedule { ..self, counts, tops: none }
}

// Writes a plain schedule as a cellar file would, after its name.
pub fn Schedule.text(self) -> Text {
  var text = @counts.map(count => "{count}").join(" ")
  if @is_repeated { text.add(", repeated") }
  if @age > 0 { text.add(", at age {@age}") }
  text
}
