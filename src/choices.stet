// The choices that a schedule's ranges allow. A choice has one count from each range.
import ./cellar { Count }

// `bottom` has the low end of each range, and `top` the high end, so both are choices too.
pub data Choices { bottom: List<Count>, top: List<Count> } where is_no_larger(bottom, top)

pub fn is_no_larger(one: [Count], other: [Count]) -> Bool {
  one.size == other.size and every at, count in one { count <= other[at] }
}

pub const most = 1_000_000

// The run is refused, since this schedule has more than the most choices.
pub data TooManyChoices { schedule: Text }

pub fn Choices.are_too_many(self) -> Bool {
  var count = 1
  for at, low in @bottom {
    count *= @top[at] - low + 1
    if count > most { return true }
  }

  false
}

// Returns the place of the first range that has more than one count.
pub fn Choices.first_open(self) -> Size? {
  for at, low in @bottom {
    if low < @top[at] { return at }
  }

  none
}

// Returns the choices whose count at this place is at most `last`, and then the others.
pub fn Choices.split(self, at: Size, last: Count) -> (Choices, Choices) {
  require at < @bottom.size and @bottom[at] <= last < @top[at]

  var lower_top = @top, upper_bottom = @bottom
  lower_top[at] = last
  upper_bottom[at] = last + 1
  (Choices { ..self, top: lower_top }, Choices { ..self, bottom: upper_bottom })
}
