// Finds the best choice within a schedule's ranges, for one rule.
//
// It rules out whole groups of choices by one fact: more wheels never mean less waste, or more
// customers turned away. To see why, play the same season in two cellars, one with some extra
// wheels. Under either rule, a customer of the fuller one gets an extra wheel, or else the very one
// that they'd get in the other. So the fuller cellar always holds every wheel that the other does.
// It discards each wheel that the other discards, and is only sold out when the other is.
import ./cellar { Count, Rule }
import ./choices { Choices }
import ./memory
import ./outlook { Summary }
import ./pattern { Pattern }
import ./ranking { ShortageLimit, beats }
import ./season { Season }

pub data Search { season: read Season, pattern: read Pattern, rule: Rule, limit: ShortageLimit }

// A choice, and how the season ends with it.
data Trial { counts: List<Count>, end: Summary }

// Returns the best choice that meets the limit, or else the top of every range. It fails if a
// choice that it has to follow doesn't fit in `room` bytes.
pub fn Search.best_choice(self, choices: Choices, room: Int) -> List<Count> {
  var best: Trial? = none
  @explore(choices, @follow(choices.bottom, room), edit best, room)
  best?.counts else choices.top
}

// Replaces `best` with the best of these choices, if that meets the limit and comes ahead of it.
// `bottom` is the trial of the smallest of them.
fn Search.explore(
  self,
  choices: Choices,
  bottom: Trial,
  edit best: Trial?,
  room: Int,
  top_meets_limit: Bool = false,
) {
  // Every other choice here brings in more wheels than the bottom, and wastes at least as much.
  if @limit.allows(bottom.end) {
    if bottom.improves_on(best) { best = copy bottom }
    return
  }

  if best is some(leader) and not beats(bottom.end, leader.end) { return }

  // Going week by week rules out far more than any other order that was tried.
  wide = choices.first_wide()
  at = wide else choices.first_open() else return

  // If the top misses the limit, they all do. A wide range is split before that's asked, since its
  // top may be far too large to follow, and its small counts often rule out the rest.
  if wide is none and not top_meets_limit {
    if not @limit.allows(@follow(choices.top, room - bytes_of(best)).end) { return }
  }

  (lower, upper) = choices.split(at)
  spare = room - bytes_of(bottom)
  @explore(lower, bottom, edit best, spare)
  upper_bottom = @follow(upper.bottom, spare - bytes_of(best))
  @explore(upper, upper_bottom, edit best, spare, top_meets_limit: wide is none)
}

// Returns the bytes to keep a trial, and the two parts of the choices that it's the bottom of.
fn bytes_of(kept: read Trial?) -> Int {
  trial = kept else return 0
  trial.end.bytes() + 5 * memory.for_words(trial.counts.size)
}

fn Search.follow(self, counts: [Count], room: Int) -> Trial {
  schedule = @pattern.choose(counts).schedule(@season.orders.size)
  weeks = @season.forecast(schedule, @rule, room)
  Trial { counts, end: weeks[weeks.size - 1] }
}

// A complete tie goes to the smaller count at the first place where they differ.
fn Trial.improves_on(self, best: Trial?) -> Bool {
  leader = best else return true
  beats(@end, leader.end) or (not beats(leader.end, @end) and @counts < leader.counts)
}
