// What can be known of a group whose bottom is too large to follow. The higher its floor, the more
// likely it is that an answer rules it out, and so saves the search from being refused.
part of search

// Returns the group with the highest bounds that the choices below it give.
fn Findings.bound_from_below(edit self, group: Group, budget: Budget) -> Group {
  proved require @all.includes(group.choices)
  claim result.choices == group.choices
  claim every other: Trial {
    if @is_rival(other) and group.may_hold(other.counts, other.end) {
      result.holds(other.counts, other.end)
    }
  }

  floor = @highest_floor(group, budget)
  fewest = @search.brought(group.choices.bottom)
  prove every other: Trial {
    if @is_rival(other) and group.choices.has(other.counts) { fewest <= other.end.brought }
  } by {
    @search.schedule.larger_counts_deliver_more(
      group.choices.bottom, other.counts, @search.season.orders.size,
    )
  }

  Group { ..group, floor, fewest }
}

// Tries each choice with one wheel fewer than the group's bottom, for a higher floor than it has.
// If one of those doesn't fit either, the choices below that one are tried instead.
fn Findings.highest_floor(edit self, group: Group, budget: Budget) -> Fraction {
  proved require @all.includes(group.choices)
  claim @is_as_true(result, group)

  var highest = group.floor, counts = copy group.choices.bottom
  for at in 0..counts.size {
    invariant @is_as_true(highest, group) and @follows_from(old self)
    invariant @all.has(counts) and is_no_larger(counts, group.choices.bottom)

    while counts[at] > @all.bottom[at] {
      var fewer = copy counts
      fewer[at] -= 1
      floor = @floor_between(fewer, group.choices.top, budget) catch TooLarge(_) {
        counts = fewer
        continue
      }

      if floor.compare(highest) > 0 { highest = floor }
      break
    }
  }

  highest
}

// No rival in the group is below this floor, unless it's below the group's own.
spec fn Findings.is_as_true(self, floor: Fraction, group: Group) -> Bool {
  every other: Trial {
    if @is_rival(other) and group.may_hold(other.counts, other.end) {
      floor.is_at_most(other.end.discarded)
    }
  }
}

// Returns an expected waste that no choice from `bottom` to `top` is below.
fn Findings.floor_between(edit self, bottom: [Count], top: [Count], budget: Budget) -> Fraction {
  proved require @all.has(bottom) and is_no_larger(bottom, top)
  claim every other: Trial {
    if succeeds
        and @is_rival(other)
        and is_no_larger(bottom, other.counts)
        and is_no_larger(other.counts, top) {
      result.is_at_most(other.end.discarded)
    }
  }

  if @search.rule.can_tip() {
    // allow(slow-guard): comparing the counts costs nothing beside the forecast.
    return @search.waste_floor(Choices { bottom, top }, @left_of(budget).bytes())
  }

  @try_choice(bottom, budget).end.discarded
}
