// Which of the plans to recommend.
import ./plan { Plan }
import ./ranking { ShortageLimit, beats, is_within, lead_carries_over, wins_any_tie }

// No plan is recommended only if none meets the limit. Otherwise the recommended plan meets it, and
// no other that meets it wastes less.
pub spec fn is_best(recommended: Int?, plans: [Plan], limit: ShortageLimit) -> Bool {
  at = recommended else return every plan in plans { not is_within(plan.season_end(), limit) }
  0 <= at < plans.size and is_within(plans[at].season_end(), limit) and every plan in plans {
    if is_within(plan.season_end(), limit) {
      plans[at].season_end().discarded.is_at_most(plan.season_end().discarded)
    }
  }
}

// The manager isn't told to buy wheels for nothing: any plan that meets the limit with fewer wheels
// than this one wastes more.
pub spec fn has_no_spare_wheels(at: Int, plans: [Plan], limit: ShortageLimit) -> Bool {
  0 <= at < plans.size and every plan in plans {
    (best, other) = (plans[at].season_end(), plan.season_end())
    if is_within(other, limit) and other.brought < best.brought {
      not other.discarded.is_at_most(best.discarded)
    }
  }
}

// Of the plans that meet the limit and waste as little as this one, none brings in fewer wheels.
// Of those that tie on that too, none turns fewer customers away, and none that turns away as few
// is listed earlier.
pub spec fn wins_its_ties(at: Int, plans: [Plan], limit: ShortageLimit) -> Bool {
  0 <= at < plans.size and every other_at, plan in plans {
    if is_within(plan.season_end(), limit) {
      wins_any_tie(plans[at].season_end(), plan.season_end(), at <= other_at)
    }
  }
}

pub fn recommend(plans: [Plan], limit: ShortageLimit) -> Int? {
  claim is_best(result, plans, limit)
  claim if result is some(at) { wins_its_ties(at, plans, limit) }

  var best: Int? = none
  for at, plan in plans {
    invariant is_best(best, plans[..at], limit)
    invariant if best is some(leader) { wins_its_ties(leader, plans[..at], limit) }

    if not limit.allows(plan.season_end()) { continue }
    if best is some(leader) and not beats(plan.season_end(), plans[leader].season_end()) {
      continue
    }

    prove every earlier in plans[..at] {
      if is_within(earlier.season_end(), limit) {
        plan.season_end().discarded.is_at_most(earlier.season_end().discarded)
          and wins_any_tie(plan.season_end(), earlier.season_end(), false)
      }
    } by {
      if best is some(leader) {
        lead_carries_over(plan.season_end(), plans[leader].season_end(), earlier.season_end())
      }
    }

    best = at
  }

  best
}
