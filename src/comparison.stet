// Compares plans, each of which is a schedule and a rule for filling orders, and recommends one.
import ./plan { Plan, Question }
import ./ranking { ShortageLimit }
import ./recommendation { has_no_spare_wheels, is_best, recommend, wins_its_ties }
import ./season { Leftovers }
import ./sharing

pub data Comparison {
  plans: List<Plan>,
  limit: ShortageLimit,
  leftovers: Leftovers,
  recommended: Int?,  // A position in `plans`.
}

pub fn compare(question: Question) -> Comparison {
  claim if succeeds { is_best(result.recommended, result.plans, question.limit) }
  claim if succeeds and result.recommended is some(at) {
    wins_its_ties(at, result.plans, question.limit)
  }

  claim if succeeds and result.recommended is some(at) {
    has_no_spare_wheels(at, result.plans, question.limit)
  }

  claim if succeeds { result.limit == question.limit }

  // There are as many plans as there are pairs of a schedule and a rule.
  claim if succeeds {
    result.plans.size == question.schedules.size * question.rules.size
  }

  // Each pair has its row, in the order given, which holds that pair's forecast for this season.
  // With ranges, it's the forecast of the best choice, as a plain schedule.
  claim if succeeds {
    every nth_schedule, schedule in question.schedules {
      every nth_rule, rule in question.rules {
        question.is_plan_for(
          schedule,
          rule,
          result.plans[nth_schedule * question.rules.size + nth_rule],
        )
      }
    }
  }

  plans = sharing.follow_rows(question)
  recommended = recommend(plans, question.limit)
  Comparison { plans, limit: question.limit, leftovers: question.season.leftovers, recommended }
}
