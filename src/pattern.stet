// A schedule as it's written, and how it's fitted to the length of the season.
import unicode
import ./cellar { Count }
import ./choices { Choices }
import ./season { Schedule }

// If any count is written as a range, `counts` has the low end of each, and `tops` the high end.
pub data Pattern {
  name: Text,
  counts: List<Count>,
  tops: List<Count>? = none,
  is_repeated: Bool = false,
  age: Count = 0,
}

// Returns the name as a reader sees it, however its accents and spaces were typed.
pub fn Pattern.visible_name(self) -> Text {
  var visible = ""
  for letter in @name.chars {
    if not unicode.is_default_ignorable(letter) { visible.push_char(letter) }
  }

  unicode.nfc(unicode.words(visible).join(" "))
}

pub fn Pattern.schedule(self, weeks: Size) -> Schedule {
  deliveries = List<Count>.filled_by(weeks, week => {
    if @is_repeated or week < @counts.size { @counts[week % @counts.size] } else { 0 }
  })

  Schedule { name: @name, age: @age, deliveries }
}

// Returns none for a plain schedule, which has no ranges.
pub fn Pattern.choices(self) -> Choices? { Choices { bottom: @counts, top: try @tops } }

// Returns the plain schedule that has these counts in place of the ranges.
pub fn Pattern.choose(self, counts: [Count]) -> Pattern { Pattern { ..self, counts, tops: none } }

// Writes a plain schedule as a cellar file would, after its name.
pub fn Pattern.text(self) -> Text {
  var text = @counts.map(count => "{count}").join(" ")
  if @is_repeated { text.add(", repeated") }
  if @age > 0 { text.add(", at age {@age}") }
  text
}
