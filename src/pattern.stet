// A schedule as it's written, and how it's fitted to the length of the season.
import unicode
import ./cellar { Count }
import ./season { Schedule }

pub data Pattern { name: Text, counts: List<Count>, is_repeated: Bool = false, age: Count = 0 }

// Returns the name as a reader sees it, however its accents and spaces were typed.
pub fn Pattern.visible_name(self) -> Text {
  var visible = ""
  for letter in @name.chars {
    if not unicode.is_default_ignorable(letter) { visible.push_char(letter) }
  }

  unicode.nfc(unicode.words(visible).join(" "))
}

pub fn Pattern.schedule(self, weeks: Size) -> Schedule {
  deliveries = List<Count>.filled_by(weeks, week => {
    if @is_repeated or week < @counts.size { @counts[week % @counts.size] } else { 0 }
  })

  Schedule { name: @name, age: @age, deliveries }
}
