// If the top misses the limit then all choices do, but it may be far larger than the answer. So
// until one is known to meet the limit, half of a search's work goes into climbing toward the top.
part of search

// The search has only a share of the room, and would be far quicker if it started again with more.
pub data WantsMoreRoom {}

data Climb {
  rest: Choices,  // From the last step up to the top.
  is_share: Bool,
  is_over: Bool = false,
  work: Int = 0,  // What its steps have cost.
}

spec fn Climb.is_inside(self, all: Choices) -> Bool { @rest.top == all.top and all.includes(@rest) }

fn Climb.is_due(self, findings: Findings) -> Bool {
  not @is_over and findings.best is none and 2 * @work <= findings.work
}

// Follows a choice that's a step higher in every range. Returns whether it has found that every
// choice misses the limit.
fn Climb.step(edit self, edit findings: Findings, budget: Budget) -> Bool {
  proved require @is_inside(findings.all)
  claim @is_inside(findings.all) and findings.follows_from(old findings)
  claim if succeeds and result { findings.has_no_rival_up_to(findings.all.top) }

  raised = @rest.raised()
  work_before = findings.work
  misses = findings.misses_limit(raised.bottom, budget) catch TooLarge(_) {
    // With more room, the top may be reached after all.
    if @is_share { fail WantsMoreRoom {} }
    @is_over = true

    // Some ranges may have reached their tops by now, and so have no more help to give.
    return findings.is_hopeless(@rest, budget)
  }

  @work += findings.work - work_before
  @is_over = raised.bottom == raised.top
  @rest = raised
  @is_over and misses
}
