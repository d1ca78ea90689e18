// The choices that a schedule's ranges allow. A choice has one count from each range.
import ./cellar { Count }

// `bottom` has the low end of each range, and `top` the high end, so both are choices too.
pub data Choices { bottom: List<Count>, top: List<Count> } where is_no_larger(bottom, top)

pub fn is_no_larger(one: [Count], other: [Count]) -> Bool {
  one.size == other.size and every at, count in one { count <= other[at] }
}

pub spec fn Choices.has(self, counts: [Count]) -> Bool {
  is_no_larger(@bottom, counts) and is_no_larger(counts, @top)
}

pub spec fn Choices.includes(self, part: Choices) -> Bool { @has(part.bottom) and @has(part.top) }

pub const most = 1_000_000

// The run is refused, since this schedule has more than the most choices.
pub data TooManyChoices { schedule_name: Text }

pub fn Choices.are_too_many(self) -> Bool { @count() > most }

// Returns how many there are. If they're too many it stops counting, since that could overflow.
pub fn Choices.count(self) -> Int {
  var count = 1
  for at, low in @bottom {
    count *= @top[at] - low + 1
    if count > most { break }
  }

  count
}

// Returns the place of the first range that has more than one count.
pub fn Choices.first_open(self) -> Size? {
  claim if result is some(at) {
    at < @bottom.size and @bottom[at] < @top[at]
  } else {
    @bottom == @top
  }

  for at, low in @bottom {
    if low < @top[at] { return at }
  }

  none
}

// Returns the place of the first range whose top is more than a step above its bottom.
pub fn Choices.first_wide(self) -> Size? {
  for at in 0..@bottom.size {
    if @is_wide(at) { return at }
  }

  none
}

// Returns the place of the first range that has more than one count, and isn't wide.
pub fn Choices.first_narrow(self) -> Size? {
  for at, low in @bottom {
    if low < @top[at] and not @is_wide(at) { return at }
  }

  none
}

fn Choices.is_wide(self, at: Size) -> Bool { @top[at] - @bottom[at] > step_from(@bottom[at]) }

// Keeps the wide ranges, and puts these counts in place of the others.
pub fn Choices.with_narrow_at(self, counts: [Count]) -> Choices {
  require counts.size == @bottom.size
  claim if counts == @top { result.top == @top }

  Choices {
    bottom: List.filled_by(counts.size, at => if @is_wide(at) { @bottom[at] } else { counts[at] }),
    top: List.filled_by(counts.size, at => if @is_wide(at) { @top[at] } else { counts[at] }),
  }
}

// Steps are short, since time and memory grow steeply with the wheels. They grow with the count, so
// that the widest range takes a few dozen.
fn step_from(count: Count) -> Int { 4 + count / 4 }

// Returns how many counts to split off the range at this place: a step's worth if it's wide, and
// otherwise half.
pub fn Choices.stride(self, at: Size) -> Int {
  require at < @bottom.size and @bottom[at] < @top[at]
  claim 0 < result <= @top[at] - @bottom[at]

  1 + if @is_wide(at) { step_from(@bottom[at]) } else { (@top[at] - @bottom[at]) / 2 }
}

// Splits so many of the smaller counts off the range at this place. They come first.
pub fn Choices.split(self, at: Size, stride: Int) -> (Choices, Choices) {
  require at < @bottom.size and 0 < stride <= @top[at] - @bottom[at]

  // No choice is lost, and none is added.
  claim every counts: List<Count> {
    @has(counts) == (result.0.has(counts) or result.1.has(counts))
  }

  claim result.0.bottom == @bottom and @includes(result.0) and @includes(result.1)

  var lower_top = @top, upper_bottom = @bottom
  lower_top[at] = @bottom[at] + stride - 1
  upper_bottom[at] = @bottom[at] + stride
  (Choices { ..self, top: lower_top }, Choices { ..self, bottom: upper_bottom })
}

// Raises the bottom of every range by a count or by about a quarter, in steps that end at the top.
pub fn Choices.raised(self) -> Choices {
  claim result.top == @top and @has(result.bottom)

  bottom = List<Count>.filled_by(@top.size, at => {
    var count = @top[at]
    while count - count.ceil_div(5) > @bottom[at] {
      invariant @bottom[at] <= count <= @top[at]

      count -= count.ceil_div(5)
    }

    count
  })

  Choices { ..self, bottom }
}
