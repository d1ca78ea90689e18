// What a search has found out by following choices, and what that rules out.
part of search

type Findings {
  search: Search,
  all: Choices,
  best: Trial? = none,  // Of the choices that have been followed, and meet the limit.
  memo: Memo,
  work: Int = 0,  // What its forecasts have cost in all.
}
  claim 0 < @all.bottom.size <= @search.season.orders.size
  claim if @memo.costliest is some(known) { @search.gives(known) }
  claim if @best is some(leader) {
    @search.gives(leader) and @all.has(leader.counts) and is_within(leader.end, @search.limit)
  }

  claim every method { @follows_from(old self) }

// It's the same search, and its best is no worse.
spec fn Findings.follows_from(self, earlier: Findings) -> Bool {
  identical(@search, earlier.search) and identical(@all, earlier.all) and every other: Trial {
    if earlier.is_behind(other) { @is_behind(other) }
  }
}

// The choice meets the limit, so the answer has to be ahead of it.
spec fn Findings.is_rival(self, other: Trial) -> Bool {
  @search.facts_hold()
    and @search.gives(other)
    and @all.has(other.counts)
    and is_within(other.end, @search.limit)
}

spec fn Findings.is_behind(self, other: Trial) -> Bool {
  @best is some(leader) and leader.is_ahead_of(other)
}

// The choice isn't a rival for the answer, or the best is ahead of it.
spec fn Findings.settles(self, other: Trial) -> Bool { not @is_rival(other) or @is_behind(other) }

spec fn Findings.has_no_rival_up_to(self, top: [Count]) -> Bool {
  every other: Trial {
    if is_no_larger(other.counts, top) { not @is_rival(other) }
  }
}

// Returns what the best trial and the memo leave of a budget.
fn Findings.left_of(self, budget: Budget) -> Budget {
  budget.without((@best?.bytes() else 0) + @memo.bytes())
}

// Follows a choice, and keeps it if it's the best so far.
fn Findings.try_choice(edit self, counts: [Count], budget: Budget) -> Trial {
  proved require @all.has(counts)
  claim if succeeds { @search.gives(result) and result.counts == counts }
  claim every other: Trial {
    if succeeds and @is_rival(other) and other.counts == counts { @is_behind(other) }
  }

  trial = @recall_or_follow(counts, @left_of(budget))
  prove every other: Trial {
    if @is_rival(other) and other.counts == counts {
      trial.is_ahead_of(other) and is_within(trial.end, @search.limit)
    }
  } by {
    @search.smaller_is_ahead(trial, other)
  }

  if @search.limit.allows(trial.end) {
    if trial.improves_on(@best) { @best = copy trial }
    @memo.note_enough(counts)
  }

  trial
}

fn Findings.recall_or_follow(edit self, counts: [Count], budget: Budget) -> Trial {
  proved require @all.has(counts)
  claim if succeeds { @search.gives(result) and result.counts == counts }

  if @memo.costliest is some(known) and known.counts == counts { return known }
  trial = @search.trial(counts, budget.bytes()) catch refusal {
    @work += budget.bytes()
    if budget.is_all_of_room() { @memo.note_too_large(counts) }
    fail refusal
  }

  @work += trial.cost()
  @memo.note_trial(trial)
  trial
}

// If a choice misses the limit, so do all the smaller ones.
fn Findings.misses_limit(edit self, counts: [Count], budget: Budget) -> Bool {
  proved require @all.has(counts)
  claim if succeeds and result { @has_no_rival_up_to(counts) }

  trial = @try_choice(counts, budget)
  prove every other: Trial {
    if @is_rival(other) and is_no_larger(other.counts, counts) {
      is_within(trial.end, @search.limit)
    }
  } by {
    @search.smaller_is_ahead(other, trial)
  }

  not @search.limit.allows(trial.end)
}

// Returns whether it's plain, without following the top, that it and all below it miss the limit.
fn Findings.is_hopeless(self, choices: Choices, budget: Budget) -> Bool {
  claim if result { @has_no_rival_up_to(choices.top) }

  choices.bottom != choices.top
    and @search.misses_in_unhelped_weeks(choices, @left_of(budget).bytes())
}

// Returns whether the best so far wastes no more than this bottom.
fn Findings.beats_bottom(self, bottom: Bottom) -> Bool {
  @best is some(leader) and leader.end.discarded.compare(bottom.waste) <= 0
}

fn Findings.rules_out(self, group: Group) -> Bool {
  claim every other: Trial {
    if result and group.holds(other.counts, other.end) { @is_behind(other) }
  } by {
    if @best is some(leader) {
      order_carries_over(leader.end.discarded, group.floor, other.end.discarded)
    }
  }

  @best is some(leader) and group.loses_to(leader.end)
}

// Follows a new group's bottom, and narrows what's known of the rest by what that shows.
fn Findings.follow_bottom(edit self, edit group: Group, budget: Budget) -> Bottom {
  proved require @all.includes(group.choices)
  claim group.choices == old group.choices

  // Each choice that the group stood for is settled, or is still in it and isn't its bottom.
  claim every other: Trial {
    if succeeds and (old group).may_hold(other.counts, other.end) {
      @settles(other)
        or (group.holds(other.counts, other.end) and other.counts != group.choices.bottom)
    }
  }

  trial = @try_choice(group.choices.bottom, budget)
  prove every other: Trial {
    if @is_rival(other) and group.choices.has(other.counts) and other.counts != trial.counts {
      trial.end.brought < other.end.brought
        and (@search.rule.can_tip() or trial.end.discarded.is_at_most(other.end.discarded))
    }
  } by {
    @search.smaller_is_ahead(trial, other)
  }

  if not @search.rule.can_tip() { group.floor = trial.end.discarded }
  group.fewest = trial.end.brought + 1
  Bottom {
    waste: trial.end.discarded,
    meets_limit: @search.limit.allows(trial.end),
    cost: trial.cost(),
  }
}

// Under a rule that can tip, works out a floor for the group if that could rule it out.
fn Findings.raise_floor(edit self, edit group: Group, bottom: Bottom, budget: Budget) {
  claim group.choices == old group.choices
  claim every other: Trial {
    if @is_rival(other) and (old group).holds(other.counts, other.end) {
      group.holds(other.counts, other.end)
    }
  }

  // The floor is no higher than the bottom's waste, so it can't rule the group out unless that
  // could. It's no choice's own forecast, so its size is no reason to refuse the search.
  if @search.rule.can_tip() and (@best is none or @beats_bottom(bottom)) and not @rules_out(group) {
    @work += bottom.cost
    group.floor = @search.waste_floor(group.choices, @left_of(budget).bytes()) catch TooLarge(_) {
      return
    }
  }
}
