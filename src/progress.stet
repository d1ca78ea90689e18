// The order in which a search follows its choices.
//
// Groups are taken in order of the least that they could waste. So the search never works its way
// up to large choices in one group while another holds an answer that would rule them out.
part of search

// A search that's under way.
type Progress {
  search: Search,
  all: Choices,
  best: Trial? = none,  // Of the choices that have been followed, and meet the limit.
  agenda: Agenda,
  room: Int,
  is_share: Bool,  // Whether it would be started again with more room, if it failed.
  work: Int = 0,   // What its forecasts have cost in all.
  memo: Memo,
}
  claim 0 < @all.bottom.size <= @search.season.orders.size and @agenda.is_inside(@all)
  claim if @memo.costliest is some(known) { @search.gives(known) }
  claim if @best is some(leader) {
    @search.gives(leader) and @all.has(leader.counts) and is_within(leader.end, @search.limit)
  }

  claim every method { @follows_from(old self) }

// It's the same search, and each choice that was accounted for still is.
spec fn Progress.follows_from(self, earlier: Progress) -> Bool {
  identical(@search, earlier.search) and identical(@all, earlier.all) and every other: Trial {
    if earlier.covers(other) { @covers(other) }
  }
}

// The choice isn't a rival for the answer, or the best is ahead of it, or it's on the agenda.
spec fn Progress.covers(self, other: Trial) -> Bool {
  not @is_rival(other) or @is_behind(other) or @agenda.holds(other.counts, other.end)
}

spec fn Progress.is_rival(self, other: Trial) -> Bool {
  @search.facts_hold()
    and @search.gives(other)
    and @all.has(other.counts)
    and is_within(other.end, @search.limit)
}

spec fn Progress.is_behind(self, other: Trial) -> Bool {
  @best is some(leader) and leader.is_ahead_of(other)
}

// It covers each of the group's choices that's no lower than the floor.
spec fn Progress.covers_all(self, group: Group) -> Bool {
  every other: Trial {
    if group.choices.has(other.counts) and group.floor.is_at_most(other.end.discarded) {
      @covers(other)
    }
  }
}

// It covers each choice that the group holds, apart from its bottom.
spec fn Progress.takes_over(self, group: Group) -> Bool {
  every other: Trial {
    if group.holds(other.counts, other.end) and other.counts != group.choices.bottom {
      @covers(other)
    }
  }
}

// Goes on until every choice is followed or ruled out.
//
// If the top misses the limit then all choices do, but it may be far larger than the answer. So
// until one is known to meet the limit, half of the work goes into climbing toward the top.
fn run(edit progress: Progress) {
  claim identical(progress.search, old progress.search)
    and identical(progress.all, old progress.all)
  claim every other: Trial {
    if succeeds and progress.is_rival(other) { progress.is_behind(other) }
  }

  whole = Group { choices: progress.all, floor: Fraction.whole(0), fewest: 0, is_top_tried: true }
  progress.open(whole, progress.budget())
  var to_climb: Choices? = progress.all, climbing_work = 0
  loop {
    invariant every other: Trial { progress.covers(other) }
    invariant if to_climb is some(choices) {
      choices.top == progress.all.top and progress.all.includes(choices)
    }

    if progress.best is none and 2 * climbing_work <= progress.work and to_climb is some(choices) {
      before = progress.work
      to_climb = progress.climb(choices)
      climbing_work += progress.work - before
      continue
    }

    task = progress.agenda.pop() else return
    if progress.rules_out(task.group) { continue }
    match task.stage {
      :opened(bottom) => progress.explore(task.group, bottom)
      // The groups that are left are no more promising, so no answer in them could rule it out.
      :postponed(refusal) => fail refusal
    }
  }
}

// Follows a choice that's a step above the bottom in every range. Returns the choices from there
// up, if there's further to go.
fn Progress.climb(edit self, choices: Choices) -> Choices? {
  proved require choices.top == @all.top and @all.includes(choices)
  claim if succeeds and result is some(rest) { rest.top == @all.top and @all.includes(rest) }

  raised = choices.raised()
  misses = @misses_limit(raised.bottom, @budget()) catch TooLarge(refusal) {
    // With more room, the top may be reached after all.
    if @is_share { fail refusal }

    // Some ranges may have reached their tops by now, and so have no more help to give.
    if @is_hopeless(choices, @budget()) { @agenda.clear() }
    return none
  }

  if raised.bottom != raised.top { return raised }
  if misses { @agenda.clear() }
  none
}

// Returns whether it's plain, without following the top, that it and all below it miss the limit.
fn Progress.is_hopeless(self, choices: Choices, budget: Budget) -> Bool {
  claim every other: Trial {
    if result and is_no_larger(other.counts, choices.top) { not @is_rival(other) }
  }

  choices.bottom != choices.top
    and @search.misses_in_unhelped_weeks(choices, @left_of(budget).bytes())
}

// Returns what the agenda leaves of the room, for the trials that are kept and for the next one.
fn Progress.budget(self) -> Budget { Budget { room: @room - @agenda.bytes } }

// Returns the budget for a shortcut past so many choices, if they're like this bottom.
fn Progress.shortcut_past(self, choices: Int, bottom: Bottom) -> Budget {
  @budget().for_shortcut(saving: choices * bottom.cost)
}

// Returns what the trials that are kept leave of a budget.
fn Progress.left_of(self, budget: Budget) -> Budget {
  budget.without((@best?.bytes() else 0) + @memo.bytes())
}

// Follows a choice, and keeps it if it's the best so far.
fn Progress.try_choice(edit self, counts: [Count], budget: Budget) -> Trial {
  proved require @all.has(counts)
  claim if succeeds { @search.gives(result) and result.counts == counts }
  claim every other: Trial {
    if succeeds and @is_rival(other) and other.counts == counts { @is_behind(other) }
  }

  claim every other: Trial {
    if (old self).is_behind(other) { @is_behind(other) }
  }

  trial = @recall_or_follow(counts, @left_of(budget))
  prove every other: Trial {
    if @is_rival(other) and other.counts == counts {
      trial.is_ahead_of(other) and is_within(trial.end, @search.limit)
    }
  } by {
    @search.smaller_is_ahead(trial, other)
  }

  if @search.limit.allows(trial.end) {
    if trial.improves_on(@best) { @best = copy trial }
    @memo.note_enough(counts)
  }

  trial
}

fn Progress.recall_or_follow(edit self, counts: [Count], budget: Budget) -> Trial {
  proved require @all.has(counts)
  claim if succeeds { @search.gives(result) and result.counts == counts }

  if @memo.costliest is some(known) and known.counts == counts { return known }
  trial = @search.trial(counts, budget.bytes()) catch refusal {
    @work += budget.bytes()
    if budget.is_all_of_room() { @memo.note_too_large(counts) }
    fail refusal
  }

  @work += trial.cost()
  @memo.note_trial(trial)
  trial
}

// If a choice misses the limit, so do all the smaller ones.
fn Progress.misses_limit(edit self, counts: [Count], budget: Budget) -> Bool {
  proved require @all.has(counts)
  claim every other: Trial {
    if succeeds and result and is_no_larger(other.counts, counts) { not @is_rival(other) }
  }

  trial = @try_choice(counts, budget)
  prove every other: Trial {
    if @is_rival(other) and is_no_larger(other.counts, counts) {
      is_within(trial.end, @search.limit)
    }
  } by {
    @search.smaller_is_ahead(other, trial)
  }

  not @search.limit.allows(trial.end)
}

// Returns whether the best so far wastes no more than this bottom.
fn Progress.beats_bottom(self, bottom: Bottom) -> Bool {
  @best is some(leader) and leader.end.discarded.compare(bottom.waste) <= 0
}

fn Progress.rules_out(self, group: Group) -> Bool {
  claim every other: Trial {
    if result and group.holds(other.counts, other.end) { @is_behind(other) }
  } by {
    if @best is some(leader) {
      order_carries_over(leader.end.discarded, group.floor, other.end.discarded)
    }
  }

  @best is some(leader) and group.loses_to(leader.end)
}

// Follows the bottom of a new group, and puts the rest on the agenda.
fn Progress.open(edit self, take group: Group, budget: Budget) {
  proved require @all.includes(group.choices)
  claim if succeeds { @covers_all(old group) }

  trial = @try_choice(group.choices.bottom, budget)
  prove every other: Trial {
    if @is_rival(other) and group.choices.has(other.counts) and other.counts != trial.counts {
      trial.end.brought < other.end.brought
        and (@search.rule.can_tip() or trial.end.discarded.is_at_most(other.end.discarded))
    }
  } by {
    @search.smaller_is_ahead(trial, other)
  }

  if not @search.rule.can_tip() { group.floor = trial.end.discarded }
  group.fewest = trial.end.brought + 1
  @add(group, @search.as_bottom(trial))
}

// This takes the trial, so that its memory is free for the next forecast.
fn Search.as_bottom(self, take trial: Trial) -> Bottom {
  Bottom { waste: trial.end.discarded, meets_limit: @limit.allows(trial.end), cost: trial.cost() }
}

// Puts a group on the agenda, unless nothing in it could be the best.
fn Progress.add(edit self, take group: Group, bottom: Bottom) {
  proved require @all.includes(group.choices)
  claim @takes_over(old group)

  if group.choices.bottom == group.choices.top { return }

  // The floor is no higher than the bottom's waste, so it can't rule the group out unless that
  // could. It's no choice's own forecast, so its size is no reason to refuse the search.
  if @search.rule.can_tip() and (@best is none or @beats_bottom(bottom)) and not @rules_out(group) {
    @work += bottom.cost
    group.floor = @search.waste_floor(
      group.choices,
      @left_of(@budget()).bytes(),
    ) catch TooLarge(_) {
      group.floor
    }
  }

  if not @rules_out(group) { @agenda.push(Task(group, :opened(bottom), like: bottom)) }
}

// What to do with a group that has been opened.
type Verdict = all_miss_limit | split_at(Size)

spec fn Progress.is_sound(self, verdict: Verdict, choices: Choices) -> Bool {
  match verdict {
    :split_at(at) => at < choices.bottom.size and choices.bottom[at] < choices.top[at]
    :all_miss_limit => every other: Trial {
      if choices.has(other.counts) { not @is_rival(other) }
    }
  }
}

// Drops a group that misses the limit, or else splits it in two.
fn Progress.explore(edit self, group: Group, bottom: Bottom) {
  proved require @all.includes(group.choices)
  claim @takes_over(group)

  // If no range is open, there's only the bottom, which has been followed.
  first_open = group.choices.first_open() else return
  first_wide = group.choices.first_wide()
  verdict: Verdict = if first_wide is some(wide) {
    @judge_wide_group(group.choices, bottom, wide)
  } else if @finds_top_misses(group, bottom) {
    :all_miss_limit
  } else {
    // Going week by week rules out far more than any other order that was tried.
    :split_at(first_open)
  }

  :split_at(at) = verdict else return
  is_top_tried = group.is_top_tried or first_wide is none
  stride = @open_upper(Group { ..group, is_top_tried }, bottom, at)
  (lower, _) = group.choices.split(at, stride)
  @add(Group { ..group, choices: lower, is_top_tried: false }, bottom)
}

// The range at `wide` is usually split first, since the top may be far too large to follow, and the
// small counts often rule out the rest. But if its wheels cost nothing, they never do. So after one
// step, the narrow ranges go first if it's they that keep the group from being settled.
fn Progress.judge_wide_group(self, choices: Choices, bottom: Bottom, wide: Size) -> Verdict {
  proved require wide < choices.bottom.size and choices.bottom[wide] < choices.top[wide]
  proved require @all.includes(choices)
  claim @is_sound(result, choices)

  if choices.bottom[wide] == @all.bottom[wide] { return :split_at(wide) }
  narrow = choices.first_narrow() else wide
  if @search.rule.can_tip() and @beats_bottom(bottom) { return :split_at(narrow) }
  if bottom.meets_limit or not @is_hopeless(choices.with_narrow_at(choices.bottom), @budget()) {
    return :split_at(wide)
  }

  tops = choices.with_narrow_at(choices.top)
  budget = @shortcut_past(choices.count() / tops.count(), bottom)
  if @is_hopeless(tops, budget) { :all_miss_limit } else { :split_at(narrow) }
}

// Makes a new group of the larger counts at this place, and returns how many it leaves below it.
fn Progress.open_upper(edit self, group: Group, bottom: Bottom, at: Size) -> Int {
  proved require @all.includes(group.choices)
  proved require at < group.choices.bottom.size and group.choices.bottom[at] < group.choices.top[at]
  claim 0 < result <= group.choices.top[at] - group.choices.bottom[at]
  claim @covers_all(group.above(at, result))

  var stride = group.choices.stride(at)
  while stride > 1 {
    invariant stride <= group.choices.top[at] - group.choices.bottom[at] and @follows_from(old self)

    if @tries_opening(group.above(at, stride), @shortcut_past(stride, bottom)) { return stride }
    stride /= 2
  }

  // Only a choice with just one wheel more than one that isn't ruled out gets all of the room.
  upper = group.above(at, 1)
  @open(upper, @budget()) catch TooLarge(refusal) { @postpone(upper, refusal, like: bottom) }
  1
}

fn Progress.tries_opening(edit self, group: Group, budget: Budget) -> Bool {
  proved require @all.includes(group.choices)
  claim if result { @covers_all(group) }

  if @memo.is_too_large(group.choices.bottom) { return false }
  @open(group, budget) catch TooLarge(_) { return false }
  true
}

fn Progress.finds_top_misses(edit self, group: Group, bottom: Bottom) -> Bool {
  proved require @all.includes(group.choices)
  claim every other: Trial {
    if result and group.choices.has(other.counts) { not @is_rival(other) }
  }

  if bottom.meets_limit or group.is_top_tried or @memo.is_enough(group.choices.top) { return false }

  budget = @shortcut_past(group.choices.count(), bottom)
  @misses_limit(group.choices.top, budget) catch TooLarge(_) { false }
}

// Puts a group whose bottom doesn't fit on the agenda, in the hope of an answer that rules it out.
fn Progress.postpone(edit self, group: Group, refusal: TooLarge, like: Bottom) {
  proved require @all.includes(group.choices)
  claim @covers_all(group)

  floor = @highest_floor(group)
  fewest = @search.brought(group.choices.bottom)
  prove every other: Trial {
    if @is_rival(other) and group.choices.has(other.counts) { fewest <= other.end.brought }
  } by {
    @search.schedule.larger_counts_deliver_more(
      group.choices.bottom, other.counts, @search.season.orders.size,
    )
  }

  @agenda.push(Task(Group { ..group, floor, fewest }, :postponed(refusal), like))
}

// Tries each choice with one wheel fewer than the group's bottom, for a higher floor than it has.
// If one of those doesn't fit either, the choices below that one are tried instead.
fn Progress.highest_floor(edit self, group: Group) -> Fraction {
  proved require @all.includes(group.choices)
  claim @is_as_true(result, group)

  var highest = group.floor, counts = copy group.choices.bottom
  for at in 0..counts.size {
    invariant @is_as_true(highest, group) and @follows_from(old self)
    invariant @all.has(counts) and is_no_larger(counts, group.choices.bottom)

    while counts[at] > @all.bottom[at] {
      invariant @is_as_true(highest, group) and @follows_from(old self)
      invariant @all.has(counts) and is_no_larger(counts, group.choices.bottom)

      var fewer = copy counts
      fewer[at] -= 1
      floor = @floor_between(fewer, group.choices.top) catch TooLarge(_) {
        counts = fewer
        continue
      }

      if floor.compare(highest) > 0 { highest = floor }
      break
    }
  }

  highest
}

// No rival in the group is below this floor, unless it's below the group's own.
spec fn Progress.is_as_true(self, floor: Fraction, group: Group) -> Bool {
  every other: Trial {
    if @is_rival(other)
        and group.choices.has(other.counts)
        and group.floor.is_at_most(other.end.discarded) {
      floor.is_at_most(other.end.discarded)
    }
  }
}

// Returns an expected waste that no choice from `bottom` to `top` is below.
fn Progress.floor_between(edit self, bottom: [Count], top: [Count]) -> Fraction {
  proved require @all.has(bottom) and is_no_larger(bottom, top)
  claim every other: Trial {
    if succeeds
        and @is_rival(other)
        and is_no_larger(bottom, other.counts)
        and is_no_larger(other.counts, top) {
      result.is_at_most(other.end.discarded)
    }
  }

  if @search.rule.can_tip() {
    // allow(slow-guard): comparing the counts costs nothing beside the forecast.
    return @search.waste_floor(Choices { bottom, top }, @left_of(@budget()).bytes())
  }

  @try_choice(bottom, @budget()).end.discarded
}
