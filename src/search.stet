// Finds the best choice within a schedule's ranges, for one rule.
//
// It rules out whole groups of choices by what extra wheels can do. To see why these facts hold,
// play the same season in two cellars, one with some extra wheels.
//
// 1. More wheels never mean more customers turned away. For any age, the fuller cellar has at least
//    as many ready wheels that are that fresh or fresher. A week's sales keep it so, since it sells
//    oldest-first whenever the other does. So it's only sold out when the other is.
// 2. Under a rule that can't tip, more wheels never mean less waste. A customer of the fuller
//    cellar gets an extra wheel, or else the very one that they'd get in the other. So it holds
//    every wheel that the other does, and discards each one that the other discards.
// 3. Under a rule that can tip, an extra wheel may crowd the shelf, and so save several old ones.
//    But let the emptier cellar count phantoms: all the extra wheels that could have ripened so
//    far. The fuller one's shelf is never ahead by more than that, so now it's the emptier one that
//    sells oldest-first whenever the other does. For any age, it then has no more wheels that are
//    discarded, or ready and at least that old. So its waste is a floor under the other's.
// 4. Extra wheels can't help in a week when none of them could be ready. Let the emptier cellar
//    have no customers in the weeks when one could be. In every other week it's then the one with
//    as many ready wheels that are that fresh or fresher, so it's only sold out when the other is.
//
// The rest is in search/. Begin with progress.stet, which works through an agenda of groups, and
// takes turns with climb.stet. Both follow choices by way of findings.stet.
part search/climb, search/findings, search/postponing, search/progress

import ./cellar { Count, Rule }
import ./choices { Choices, is_no_larger }
import ./fraction { Fraction, order_carries_over }
import ./memory { TooLarge }
import ./odds { Odds }
import ./ranking { ShortageLimit, is_within }
import ./schedule { Schedule }
import ./search/agenda { Agenda, Bottom, Group, Task }
import ./search/budget { Budget }
import ./search/memo { Memo }
import ./search/trial { Trial }
import ./season { Season }

pub data Search { season: read Season, schedule: read Schedule, rule: Rule, limit: ShortageLimit }

// The trial is the forecast for its counts, as a plain schedule.
pub spec fn Search.gives(self, trial: Trial) -> Bool {
  opaque
  0 < trial.counts.size <= @season.orders.size
    and @schedule.with_counts(trial.counts).forecast(@season, @rule, trial.room) returns weeks
    and identical(trial.weeks, weeks)
    and weeks.last() == trial.end
    and trial.end.brought
      == @season.opening_wheels() + @schedule.delivered(trial.counts, @season.orders.size)
}

// These are the facts above. They're only tested, so each claim that relies on them says so.
pub spec fn Search.facts_hold(self) -> Bool {
  @is_monotone() and @has_true_floors() and @is_right_to_give_up()
}

// The first two.
spec fn Search.is_monotone(self) -> Bool {
  opaque
  every fewer: Trial {
    every more: Trial {
      if @gives(fewer) and @gives(more) and is_no_larger(fewer.counts, more.counts) {
        more.end.disappointed.is_at_most(fewer.end.disappointed)
          and more.end.shortage_chance.is_at_most(fewer.end.shortage_chance)
          and if not @rule.can_tip() or fewer.counts == more.counts {
            fewer.end.discarded.is_at_most(more.end.discarded)
          }
      }
    }
  }
}

// The third.
spec fn Search.has_true_floors(self) -> Bool {
  opaque
  every choices: Choices {
    every room: Int {
      if @rule.can_tip() and @waste_floor(choices, room) returns floor {
        @wastes_at_least(choices, floor)
      }
    }
  }
}

// The fourth.
spec fn Search.is_right_to_give_up(self) -> Bool {
  opaque
  every choices: Choices {
    every room: Int {
      if @misses_in_unhelped_weeks(choices, room) returns true { @all_miss_up_to(choices.top) }
    }
  }
}

spec fn Search.all_miss_up_to(self, top: [Count]) -> Bool {
  every trial: Trial {
    if @gives(trial) and is_no_larger(trial.counts, top) { not is_within(trial.end, @limit) }
  }
}

spec fn Search.wastes_at_least(self, choices: Choices, floor: Fraction) -> Bool {
  every trial: Trial {
    if @gives(trial) and choices.has(trial.counts) { floor.is_at_most(trial.end.discarded) }
  }
}

// If any choice meets the limit, `best` does, and is ahead of it. That goes for every choice,
// however much room it would take to follow.
spec fn Search.leads(self, best: Trial?, choices: Choices) -> Bool {
  every other: Trial {
    if @gives(other) and choices.has(other.counts) and is_within(other.end, @limit) {
      best is some(leader) and is_within(leader.end, @limit) and leader.is_ahead_of(other)
    }
  }
}

// It leads them all, or else none meets the limit and it's the top of every range.
pub spec fn Search.is_best(self, chosen: Trial, choices: Choices) -> Bool {
  @leads(chosen, choices) and (is_within(chosen.end, @limit) or chosen.counts == choices.top)
}

// Returns the best choice that meets the limit, or else the top of every range. It fails with
// `TooLarge` if a choice that it has to follow doesn't fit in `room` bytes. If those are only a
// share of the room, it may also fail with `WantsMoreRoom`.
pub fn Search.best_choice(self, choices: Choices, room: Int, is_share: Bool) -> Trial {
  proved require 0 < choices.bottom.size <= @season.orders.size
  claim if succeeds { @gives(result) and choices.has(result.counts) }
  claim if succeeds and @facts_hold() { @is_best(result, choices) }

  findings = Findings { search: self, all: choices, memo: Memo(choices.top.size) }
  var progress = Progress { findings, agenda: Agenda.new(memory.agenda_share(room)), room }
  if not progress.findings.is_hopeless(choices, progress.budget().for_shortcut(saving: 0)) {
    run(edit progress, is_share)
  }

  progress.findings.best else progress.findings.try_choice(choices.top, progress.budget())
}

// Returns the wheels that a choice brings in, with the opening stock.
fn Search.brought(self, counts: [Count]) -> Int {
  proved require counts.size > 0
  claim result == @season.opening_wheels() + @schedule.delivered(counts, @season.orders.size)

  deliveries = @schedule.with_counts(counts).deliveries(@season.orders.size).counts
  @season.stock.sum(stock => Int(stock.count)) + deliveries.sum(count => Int(count))
}

// Returns an expected waste that none of these choices is below, by the third fact above.
fn Search.waste_floor(self, choices: Choices, room: Int) -> Fraction {
  length = @season.orders.size
  fewest = @schedule.with_counts(choices.bottom).deliveries(length)
  most = @schedule.with_counts(choices.top).deliveries(length)
  (wait, _) = @waits()
  var phantoms = List<Size>(), extra = 0
  for week in 0..length {
    if week >= wait {
      extra += most.counts[week - wait] - fewest.counts[week - wait]
    }

    phantoms.push(extra)
  }

  kept = memory.for_words(most.counts.size) + memory.for_words(phantoms.size)
  @season.forecast(fewest, @rule, room - kept, phantoms)[length - 1].discarded
}

// Returns whether every choice misses the limit, by the fourth fact above. It follows the season
// without the deliveries that the choices differ in, and without the orders that those could fill.
fn Search.misses_in_unhelped_weeks(self, choices: Choices, room: Int) -> Bool {
  length = @season.orders.size
  var fixed = @schedule.with_counts(choices.bottom).deliveries(length), season = copy @season
  most = @schedule.with_counts(choices.top).deliveries(length)

  // If no risk at all is allowed, it's enough that the wheels might all ripen as late as they can.
  (shortest, longest) = @waits()
  wait = if @limit.is_zero() { longest } else { shortest }

  no_orders = Frozen.of(Odds.certain())
  var helped_until = 0
  for week in 0..length {
    if fixed.counts[week] == most.counts[week] { continue }
    fixed.counts[week] = 0
    first = max(week + wait, helped_until)
    helped_until = min(week + longest + season.window, length)
    for helped in first..helped_until { season.orders[helped] = no_orders }
  }

  weeks = season.forecast(fixed, @rule, room) catch TooLarge(_) { return false }
  not @limit.allows(weeks[length - 1])
}

// Returns the fewest and the most weeks that a new wheel can take to ripen.
fn Search.waits(self) -> (Size, Size) {
  chances = @season.ripening[@schedule.age..]
  found = (chances.find_where(chance => not chance.is_zero()), chances.find_where(Fraction.is_one))
  (some(shortest), some(longest)) = found else panic("the last age has a chance of 100%")
  (shortest, longest)
}

// Follows one choice, as a plain schedule.
fn Search.trial(self, counts: [Count], room: Int) -> Trial {
  proved require 0 < counts.size <= @season.orders.size
  claim if succeeds { @gives(result) and result.counts == counts }

  weeks = @schedule.with_counts(counts).forecast(@season, @rule, room)
  Trial { counts, end: weeks[weeks.size - 1], weeks, room: proof_only(room) }
}

proof fn Search.smaller_is_ahead(self, fewer: Trial, more: Trial) {
  require @is_monotone()
    and @gives(fewer)
    and @gives(more)
    and is_no_larger(fewer.counts, more.counts)
  claim if not @rule.can_tip() or fewer.counts == more.counts { fewer.is_ahead_of(more) }
  claim fewer.counts == more.counts or fewer.end.brought < more.end.brought
  claim if is_within(fewer.end, @limit) { is_within(more.end, @limit) }

  @schedule.larger_counts_deliver_more(fewer.counts, more.counts, @season.orders.size)
}
