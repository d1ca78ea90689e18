// The order in which a search follows its choices.
//
// Groups are taken in order of the least that they could waste. So the search never works its way
// up to large choices in one group while another holds an answer that would rule them out.
part of search

// A search that's under way.
type Progress { findings: Findings, agenda: Agenda, room: Int }
  claim @agenda.is_inside(@findings.all)
  claim every method { @follows_from(old self) }

// It's the same search, and each choice that was accounted for still is.
spec fn Progress.follows_from(self, earlier: Progress) -> Bool {
  @findings.follows_from(earlier.findings) and every other: Trial {
    if earlier.covers(other) { @covers(other) }
  }
}

// The choice is settled, or it's on the agenda.
spec fn Progress.covers(self, other: Trial) -> Bool {
  @findings.settles(other) or @agenda.holds(other.counts, other.end)
}

// It covers each of the group's choices that's no lower than the floor.
spec fn Progress.covers_all(self, group: Group) -> Bool {
  every other: Trial {
    if group.may_hold(other.counts, other.end) { @covers(other) }
  }
}

// It covers each choice that the group holds, apart from its bottom.
spec fn Progress.takes_over(self, group: Group) -> Bool {
  every other: Trial {
    if group.holds(other.counts, other.end) and other.counts != group.choices.bottom {
      @covers(other)
    }
  }
}

// Goes on until every choice is followed or ruled out. This isn't a method, since a search that's
// refused no longer accounts for every choice.
fn run(edit progress: Progress, is_share: Bool) {
  claim progress.findings.follows_from(old progress.findings)
  claim every other: Trial {
    if succeeds { progress.findings.settles(other) }
  }

  all = progress.findings.all
  whole = Group { choices: all, floor: Fraction.whole(0), fewest: 0, is_top_tried: true }
  var climb = Climb { rest: all, is_share }
  progress.open(whole, progress.budget())
  loop {
    invariant every other: Trial { progress.covers(other) }

    if climb.is_due(progress.findings) {
      budget = progress.budget()
      if climb.step(edit progress.findings, budget) { progress.agenda.clear() }
      continue
    }

    task = progress.agenda.pop() else return
    if progress.findings.rules_out(task.group) { continue }
    match task.stage {
      :opened(bottom) => progress.explore(task.group, bottom)
      // The groups that are left are no more promising, so no answer in them could rule it out.
      :postponed(refusal) => fail refusal
    }
  }
}

// Returns what the agenda leaves of the room, for the findings and the next forecast.
fn Progress.budget(self) -> Budget { Budget { room: @room - @agenda.bytes } }

// Returns the budget for a shortcut past so many choices, if they're like this bottom.
fn Progress.shortcut_past(self, choices: Int, bottom: Bottom) -> Budget {
  @budget().for_shortcut(saving: choices * bottom.cost)
}

// Follows the bottom of a new group, and puts the rest on the agenda.
fn Progress.open(edit self, take group: Group, budget: Budget) {
  proved require @findings.all.includes(group.choices)
  claim if succeeds { @covers_all(old group) }

  bottom = @findings.follow_bottom(edit group, budget)
  @add(group, bottom)
}

// Puts a group on the agenda, unless nothing in it could be the best.
fn Progress.add(edit self, take group: Group, bottom: Bottom) {
  proved require @findings.all.includes(group.choices)
  claim @takes_over(old group)

  if group.choices.bottom == group.choices.top { return }

  @findings.raise_floor(edit group, bottom, @budget())
  if not @findings.rules_out(group) { @agenda.push(Task(group, :opened(bottom), like: bottom)) }
}

// What to do with a group that has been opened.
type Verdict = all_miss_limit | split_at(Size)

spec fn Progress.is_sound(self, verdict: Verdict, choices: Choices) -> Bool {
  match verdict {
    :split_at(at) => at < choices.bottom.size and choices.bottom[at] < choices.top[at]
    :all_miss_limit => @findings.has_no_rival_up_to(choices.top)
  }
}

// Drops a group that misses the limit, or else splits it in two.
fn Progress.explore(edit self, group: Group, bottom: Bottom) {
  proved require @findings.all.includes(group.choices)
  claim @takes_over(group)

  // If no range is open, there's only the bottom, which has been followed.
  first_open = group.choices.first_open() else return
  first_wide = group.choices.first_wide()
  verdict: Verdict = if first_wide is some(wide) {
    @judge_wide_group(group.choices, bottom, wide)
  } else if @finds_top_misses(group, bottom) {
    :all_miss_limit
  } else {
    // Going week by week rules out far more than any other order that was tried.
    :split_at(first_open)
  }

  :split_at(at) = verdict else return
  is_top_tried = group.is_top_tried or first_wide is none
  stride = @open_upper(Group { ..group, is_top_tried }, bottom, at)
  (lower, _) = group.choices.split(at, stride)
  @add(Group { ..group, choices: lower, is_top_tried: false }, bottom)
}

// The range at `wide` is usually split first, since the top may be far too large to follow, and the
// small counts often rule out the rest. But if its wheels cost nothing, they never do. So after one
// step, the narrow ranges go first if it's they that keep the group from being settled.
fn Progress.judge_wide_group(self, choices: Choices, bottom: Bottom, wide: Size) -> Verdict {
  proved require wide < choices.bottom.size and choices.bottom[wide] < choices.top[wide]
  proved require @findings.all.includes(choices)
  claim @is_sound(result, choices)

  if choices.bottom[wide] == @findings.all.bottom[wide] { return :split_at(wide) }
  narrow = choices.first_narrow() else wide
  if @findings.search.rule.can_tip() and @findings.beats_bottom(bottom) { return :split_at(narrow) }
  if bottom.meets_limit
      or not @findings.is_hopeless(choices.with_narrow_at(choices.bottom), @budget()) {
    return :split_at(wide)
  }

  tops = choices.with_narrow_at(choices.top)
  budget = @shortcut_past(choices.count() / tops.count(), bottom)
  if @findings.is_hopeless(tops, budget) { :all_miss_limit } else { :split_at(narrow) }
}

// Makes a new group of the larger counts at this place, and returns how many it leaves below it.
fn Progress.open_upper(edit self, group: Group, bottom: Bottom, at: Size) -> Int {
  proved require @findings.all.includes(group.choices)
  proved require at < group.choices.bottom.size and group.choices.bottom[at] < group.choices.top[at]
  claim 0 < result <= group.choices.top[at] - group.choices.bottom[at]
  claim @covers_all(group.above(at, result))

  var stride = group.choices.stride(at)
  while stride > 1 {
    if @tries_opening(group.above(at, stride), @shortcut_past(stride, bottom)) { return stride }
    stride /= 2
  }

  // Only a choice with just one wheel more than one that isn't ruled out gets all of the room.
  upper = group.above(at, 1)
  @open(upper, @budget()) catch TooLarge(refusal) { @postpone(upper, refusal, like: bottom) }
  1
}

fn Progress.tries_opening(edit self, group: Group, budget: Budget) -> Bool {
  proved require @findings.all.includes(group.choices)
  claim if result { @covers_all(group) }

  if @findings.memo.is_too_large(group.choices.bottom) { return false }
  @open(group, budget) catch TooLarge(_) { return false }
  true
}

fn Progress.finds_top_misses(edit self, group: Group, bottom: Bottom) -> Bool {
  proved require @findings.all.includes(group.choices)
  claim if result { @findings.has_no_rival_up_to(group.choices.top) }

  if bottom.meets_limit or group.is_top_tried or @findings.memo.is_enough(group.choices.top) {
    return false
  }

  budget = @shortcut_past(group.choices.count(), bottom)
  @findings.misses_limit(group.choices.top, budget) catch TooLarge(_) { false }
}

// Puts a group whose bottom doesn't fit on the agenda, in the hope of an answer that rules it out.
fn Progress.postpone(edit self, group: Group, refusal: TooLarge, like: Bottom) {
  proved require @findings.all.includes(group.choices)
  claim @covers_all(group)

  bounded = @findings.bound_from_below(group, @budget())
  @agenda.push(Task(bounded, :postponed(refusal), like))
}
