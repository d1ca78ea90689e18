// Finds the best choice within a schedule's ranges, for one rule.
import ./cellar { Count, Rule }
import ./choices { Choices }
import ./outlook { Summary }
import ./pattern { Pattern }
import ./ranking { ShortageLimit, beats }
import ./season { Season }

pub data Search { season: read Season, pattern: read Pattern, rule: Rule, limit: ShortageLimit }

// A choice, and how the season ends with it.
data Trial { counts: List<Count>, end: Summary }

// Returns the best choice that meets the limit, or else the top of every range. It fails if a
// choice that it has to follow doesn't fit in `room` bytes.
pub fn Search.best_choice(self, choices: Choices, room: Int) -> List<Count> {
  var best: Trial? = none
  @explore(choices, edit best, room)
  best?.counts else choices.top
}

// Replaces `best` with the best of these choices, if that meets the limit and comes ahead of it.
fn Search.explore(self, choices: Choices, edit best: Trial?, room: Int) {
  at = choices.first_open() else {
    trial = @follow(choices.bottom, room)
    if @limit.allows(trial.end) and trial.improves_on(best) { best = trial }
    return
  }

  (lower, upper) = choices.split(at, (choices.bottom[at] + choices.top[at]) / 2)
  @explore(lower, edit best, room)
  @explore(upper, edit best, room)
}

fn Search.follow(self, counts: [Count], room: Int) -> Trial {
  schedule = @pattern.choose(counts).schedule(@season.orders.size)
  weeks = @season.forecast(schedule, @rule, room)
  Trial { counts, end: weeks[weeks.size - 1] }
}

// A complete tie goes to the smaller count at the first place where they differ.
fn Trial.improves_on(self, best: Trial?) -> Bool {
  leader = best else return true
  beats(@end, leader.end) or (not beats(leader.end, @end) and @counts < leader.counts)
}
