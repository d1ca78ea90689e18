// Finds the best choice within a schedule's ranges, for one rule.
//
// It rules out whole groups of choices by what extra wheels can do. To see why these facts hold,
// play the same season in two cellars, one with some extra wheels.
//
// 1. More wheels never mean more customers turned away. For any age, the fuller cellar has at least
//    as many ready wheels that are that fresh or fresher. A week's sales keep it so, since it sells
//    oldest-first whenever the other does. So it's only sold out when the other is.
// 2. Under a rule that can't tip, more wheels never mean less waste. A customer of the fuller
//    cellar gets an extra wheel, or else the very one that they'd get in the other. So it holds
//    every wheel that the other does, and discards each one that the other discards.
// 3. Under a rule that can tip, an extra wheel may crowd the shelf, and so save several old ones.
//    But let the emptier cellar count phantoms: all the extra wheels that could have ripened so
//    far. The fuller one's shelf is never ahead by more than that, so now it's the emptier one that
//    sells oldest-first whenever the other does. For any age, it then has no more wheels that are
//    discarded, or ready and at least that old. So its waste is a floor under the other's.
import ./cellar { Count, Rule }
import ./choices { Choices, is_no_larger }
import ./fraction { Fraction, order_carries_over }
import ./memory { TooLarge }
import ./outlook { Summary }
import ./pattern { Pattern }
import ./ranking { ShortageLimit, beats, is_within, wins_any_tie }
import ./season { Season }

pub data Search { season: read Season, pattern: read Pattern, rule: Rule, limit: ShortageLimit }

// A choice, and how the season ends with it.
pub data Trial {
  counts: List<Count>,
  end: Summary,
  room: ProofOnly<Int>,  // The bytes that its forecast was given.
}

// The trial is the end of the forecast for its counts, as a plain schedule.
pub spec fn Search.gives(self, trial: Trial) -> Bool {
  opaque
  0 < trial.counts.size <= @season.orders.size
    and @pattern.choose(trial.counts).forecast(@season, @rule, trial.room) returns weeks
    and weeks.last() == trial.end
    and trial.end.brought
      == @season.opening_wheels() + @pattern.delivered(trial.counts, @season.orders.size)
}

// These are the facts above. They're only tested, so each claim that relies on them says so.
pub spec fn Search.facts_hold(self) -> Bool { @is_monotone() and @has_true_floors() }

// The first two.
spec fn Search.is_monotone(self) -> Bool {
  opaque
  every fewer: Trial {
    every more: Trial {
      if @gives(fewer) and @gives(more) and is_no_larger(fewer.counts, more.counts) {
        more.end.disappointed.is_at_most(fewer.end.disappointed)
          and more.end.shortage_chance.is_at_most(fewer.end.shortage_chance)
          and if not @rule.can_tip() or fewer.counts == more.counts {
            fewer.end.discarded.is_at_most(more.end.discarded)
          }
      }
    }
  }
}

// The third.
spec fn Search.has_true_floors(self) -> Bool {
  opaque
  every choices: Choices {
    every room: Int {
      if @rule.can_tip() and @waste_floor(choices, room) returns floor {
        @wastes_at_least(choices, floor)
      }
    }
  }
}

spec fn Search.wastes_at_least(self, choices: Choices, floor: Fraction) -> Bool {
  every trial: Trial {
    if @gives(trial) and choices.has(trial.counts) { floor.is_at_most(trial.end.discarded) }
  }
}

// It wastes no more than the other, and wins any tie.
spec fn Trial.is_ahead_of(self, other: Trial) -> Bool {
  opaque
  @end.discarded.is_at_most(other.end.discarded)
    and wins_any_tie(@end, other.end, @counts <= other.counts)
}

// If any choice meets the limit, `best` does, and is ahead of it. That goes for every choice,
// however much room it would take to follow.
spec fn Search.leads(self, best: Trial?, choices: Choices) -> Bool {
  every other: Trial {
    if @gives(other) and choices.has(other.counts) and is_within(other.end, @limit) {
      best is some(leader) and is_within(leader.end, @limit) and leader.is_ahead_of(other)
    }
  }
}

// It leads them all, or else none meets the limit and it's the top of every range.
pub spec fn Search.is_best(self, chosen: Trial, choices: Choices) -> Bool {
  @leads(chosen, choices) and (is_within(chosen.end, @limit) or chosen.counts == choices.top)
}

// Returns the best choice that meets the limit, or else the top of every range. It fails if a
// choice that it has to follow doesn't fit in `room` bytes.
pub fn Search.best_choice(self, choices: Choices, room: Int) -> List<Count> {
  proved require 0 < choices.bottom.size <= @season.orders.size
  claim if succeeds { choices.has(result) }
  claim every chosen: Trial {
    if succeeds and @facts_hold() and @gives(chosen) and chosen.counts == result {
      @is_best(chosen, choices)
    }
  }

  var best: Trial? = none
  @explore(choices, @follow(choices.bottom, room), edit best, room)
  prove every chosen: Trial {
    if best is some(found) and @facts_hold() and @gives(chosen) and chosen.counts == found.counts {
      @leads(chosen, choices) and is_within(chosen.end, @limit)
    }
  } by {
    if best is some(found) { @smaller_is_ahead(chosen, found) }
  }

  best?.counts else choices.top
}

// Replaces `best` with the best of these choices, if that meets the limit and comes ahead of it.
// `bottom` is the trial of the smallest of them.
fn Search.explore(
  self,
  choices: Choices,
  bottom: Trial,
  edit best: Trial?,
  room: Int,
  top_meets_limit: Bool = false,
) {
  proved require @gives(bottom) and bottom.counts == choices.bottom
  proved require if best is some(leader) { is_within(leader.end, @limit) }
  claim if succeeds and @facts_hold() { @leads(best, choices) }

  // The best is only ever replaced by a better one of these choices, that meets the limit.
  claim identical(best, old best)
    or best is some(found)
      and @gives(found)
      and choices.has(found.counts)
      and is_within(found.end, @limit)
      and if old best is some(earlier) { found.is_ahead_of(earlier) }

  // The bottom has the same figures however much room it's followed in.
  prove every other: Trial {
    if @is_monotone() and @gives(other) and other.counts == bottom.counts {
      bottom.is_ahead_of(other)
        and if is_within(other.end, @limit) { is_within(bottom.end, @limit) }
    }
  } by {
    @smaller_is_ahead(bottom, other)
  }

  meets_limit = @limit.allows(bottom.end)
  if meets_limit and bottom.improves_on(best) { best = copy bottom }
  if best is some(leader)
      and not bottom.improves_on(best)
      and @rules_out_larger(choices, bottom, leader, room - bytes_of(best)) {
    return
  }

  // Going week by week rules out far more than any other order that was tried.
  wide = choices.first_wide()
  at = wide else choices.first_open() else return

  // If the top misses the limit, they all do. A wide range is split before that's asked, since its
  // top may be far too large to follow, and its small counts often rule out the rest.
  if wide is none and not (meets_limit or top_meets_limit) {
    top = @follow(choices.top, room - bytes_of(best))
    prove every other: Trial {
      if @is_monotone()
          and @gives(other)
          and choices.has(other.counts)
          and is_within(other.end, @limit) {
        is_within(top.end, @limit)
      }
    }

    if not @limit.allows(top.end) { return }
  }

  (lower, upper) = choices.split(at)
  spare = room - bytes_of(bottom)
  @explore(lower, bottom, edit best, spare)
  upper_bottom = @follow(upper.bottom, spare - bytes_of(best))
  @explore(upper, upper_bottom, edit best, spare, top_meets_limit: wide is none)
}

// The leader is ahead of the bottom. Returns whether it's sure to be ahead of the larger choices
// too, each of which brings in more wheels.
fn Search.rules_out_larger(
  self,
  choices: Choices,
  bottom: Trial,
  leader: Trial,
  room: Int,
) -> Bool {
  proved require @gives(bottom) and bottom.counts == choices.bottom and leader.is_ahead_of(bottom)
  claim every other: Trial {
    if result and @facts_hold() and @gives(other) and choices.has(other.counts) {
      leader.is_ahead_of(other)
    }
  }

  prove every other: Trial {
    if @is_monotone() and @gives(other) and choices.has(other.counts) {
      if not @rule.can_tip() or other.counts == bottom.counts {
        leader.is_ahead_of(other)
      } else {
        bottom.end.brought < other.end.brought
      }
    }
  } by {
    @smaller_is_ahead(bottom, other)
  }

  if not @rule.can_tip() or choices.bottom == choices.top { return true }

  // This is no choice's own forecast, so its size is no reason to refuse the search.
  floor = @waste_floor(choices, room) catch TooLarge(_) { return false }
  prove every other: Trial {
    if @has_true_floors()
        and @gives(other)
        and choices.has(other.counts)
        and leader.end.discarded.is_at_most(floor) {
      leader.end.discarded.is_at_most(other.end.discarded)
        and if other.end.discarded.is_at_most(leader.end.discarded) {
          floor.is_at_most(leader.end.discarded)
        }
    }
  } by {
    order_carries_over(leader.end.discarded, floor, other.end.discarded)
    order_carries_over(floor, other.end.discarded, leader.end.discarded)
  }

  (leader.end.discarded.compare(floor), leader.end.brought) <= (0, bottom.end.brought)
}

// Returns an expected waste that none of these choices is below, by the third fact above.
fn Search.waste_floor(self, choices: Choices, room: Int) -> Fraction {
  length = @season.orders.size
  fewest = @pattern.choose(choices.bottom).schedule(length)
  most = @pattern.choose(choices.top).schedule(length)

  // No wheel is ready until so many weeks after it comes.
  wait = @season.ripening[@pattern.age..].find_where(chance => not chance.is_zero())
    else panic("the last age has a chance of 100%")

  var phantoms = List<Size>(), extra = 0
  for week in 0..length {
    if week >= wait {
      extra += most.deliveries[week - wait] - fewest.deliveries[week - wait]
    }

    phantoms.push(extra)
  }

  spare = room - 2 * memory.for_words(length)
  @season.forecast(fewest, @rule, spare, phantoms)[length - 1].discarded
}

// Returns the bytes to keep a trial, and the two parts of the choices that it's the bottom of.
fn bytes_of(kept: read Trial?) -> Int {
  trial = kept else return 0
  trial.end.bytes() + 5 * memory.for_words(trial.counts.size)
}

fn Search.follow(self, counts: [Count], room: Int) -> Trial {
  proved require 0 < counts.size <= @season.orders.size
  claim if succeeds { @gives(result) and result.counts == counts }

  weeks = @pattern.choose(counts).forecast(@season, @rule, room)
  Trial { counts, end: weeks[weeks.size - 1], room: proof_only(room) }
}

// A complete tie goes to the smaller count at the first place where they differ.
fn Trial.improves_on(self, best: Trial?) -> Bool {
  claim if best is some(leader) {
    if result { @is_ahead_of(leader) } else { leader.is_ahead_of(self) }
  } else {
    result
  }

  leader = best else return true
  beats(@end, leader.end) or (not beats(leader.end, @end) and @counts < leader.counts)
}

proof fn ahead_carries_over(first: Trial, second: Trial, third: Trial) {
  about first.is_ahead_of(second), second.is_ahead_of(third)
  claim if first.is_ahead_of(second) and second.is_ahead_of(third) { first.is_ahead_of(third) }

  order_carries_over(first.end.discarded, second.end.discarded, third.end.discarded)
  order_carries_over(second.end.discarded, third.end.discarded, first.end.discarded)
  order_carries_over(third.end.discarded, first.end.discarded, second.end.discarded)
  order_carries_over(first.end.disappointed, second.end.disappointed, third.end.disappointed)
  order_carries_over(second.end.disappointed, third.end.disappointed, first.end.disappointed)
  order_carries_over(third.end.disappointed, first.end.disappointed, second.end.disappointed)
}

proof fn Search.smaller_is_ahead(self, fewer: Trial, more: Trial) {
  require @is_monotone()
    and @gives(fewer)
    and @gives(more)
    and is_no_larger(fewer.counts, more.counts)
  claim if not @rule.can_tip() or fewer.counts == more.counts { fewer.is_ahead_of(more) }
  claim fewer.counts == more.counts or fewer.end.brought < more.end.brought
  claim if is_within(fewer.end, @limit) { is_within(more.end, @limit) }

  @pattern.larger_counts_deliver_more(fewer.counts, more.counts, @season.orders.size)
}
