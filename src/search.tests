// Compares searches with a plain model, which writes out every choice as a schedule of its own and
// takes the one that's recommended.
import ./cellar_file
import ./comparison { Comparison }
import ./season { Leftovers }

type Quarters = Int where 0 <= it <= 4
type Small = Int where 0 <= it <= 2
type Orders = Int where 0 <= it <= 3
type Window = Int where 1 <= it <= 3
type Percent = Int where 0 <= it <= 100

// There are `usual` orders in so many quarters of all seasons, and one more in the rest.
data Week { usual: Orders, quarters: Quarters }

data DrawnCellar {
  window: Window,
  ripening: [Quarters; 2],  // At ages 0 and 1. Every wheel is ripe by age 2.
  unripe: Small,
  ready: Orders,
  weeks: [Week; 4],
  limit: Percent,
  is_limit_on_customers: Bool,
  leftovers: Leftovers,
  rule: Rule,
}

fn DrawnCellar.text(self) -> Text {
  limit = if @is_limit_on_customers { "{@limit / 20}.{@limit % 10} customers" } else { "{@limit}%" }
  orders = List.filled_by(@weeks.size, at => {
    Week { usual, quarters } = @weeks[at]
    "orders in week {at + 1}: {usual} at {quarters}/4, {usual + 1} at {4 - quarters}/4"
  })

  """
    season: {@weeks.size} weeks
    window: {@window} weeks
    shortage limit: {limit}
    ripening at age 0: {@ripening[0]}/4
    ripening at age 1: {@ripening[1]}/4
    ripening at age 2: 100%
    unripe at age 1: {@unripe}
    ready with {@window} weeks left: {@ready}
    leftovers: {@leftovers.name}
    rules: {@rule.title}
    {orders.join("\n")}
    """
}

fn compared(cellar: Str, schedules: [Text]) -> Comparison {
  lines = List.filled_by(schedules.size, at => "schedule s{at}: {schedules[at]}")
  comparison.compare(cellar_file.parse("{cellar}\n{lines.join("\n")}"))
}

// Smaller counts come first, so the earlier row is the one that wins a complete tie.
fn every_choice(ranges: [(Int, Int)]) -> List<Text> {
  var written: List<Text> = [""]
  for (low, high) in ranges {
    written = written.flat_map(start => List.filled_by(high - low + 1, at => "{start} {low + at}"))
  }

  written.map(counts => "{counts.trim()}")
}

// The cellar has one rule. `ending` is what follows the counts, as the report would write it.
fn check_against_model(cellar: Str, ranges: [(Int, Int)], ending: Str = "") {
  plain = every_choice(ranges).map(counts => counts + ending)
  model = compared(cellar, plain)
  best = model.recommended else plain.size - 1

  found = compared(cellar, [ranges.map(((low, high)) => "{low}-{high}").join(" ") + ending])
  expect found.plans[0].choice?.text() == plain[best]
  expect found.plans[0].weeks == model.plans[best].weeks
  expect (found.recommended is none) == (model.recommended is none)
}

test "a search finds the choice that would be recommended out of them all" (
  cellar: DrawnCellar,
  drawn: [(Small, Small); 3],
  is_repeated: Bool,
  age: Small,
) {
  set_time_limit(120s)
  ranges = drawn.map(((low, width)) => (Int(low), low + width))
  var ending = ""
  if is_repeated { ending.add(", repeated") }
  if age > 0 { ending.add(", at age {age}") }
  check_against_model(cellar.text(), ranges, ending)
}
