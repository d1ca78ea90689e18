// A plan is a schedule and a rule for filling orders, and how the season goes with them.
import ./cellar { Count, Rule }
import ./choices { Choices }
import ./memory { TooLarge }
import ./outlook { Summary }
import ./ranking { ShortageLimit }
import ./schedule { PlainSchedule, Schedule }
import ./search { Search }
import ./search/trial { Trial }
import ./season { Season }

// What the manager wants compared.
pub data Question {
  season: Season,
  schedules: List<Schedule>,
  rules: List<Rule>,
  limit: ShortageLimit,
  room: Int = memory.limit,  // The bytes for following the plans and reporting on them.
} where every schedule in schedules { 0 < schedule.written_weeks() <= season.orders.size }

pub data Plan {
  schedule_name: Text,
  rule: Rule,
  choice: PlainSchedule?,  // What was chosen, if the schedule has ranges.
  weeks: List<Summary>,
  room: ProofOnly<Int>,  // The bytes that its forecast was given.
} where weeks.size > 0

pub fn Plan.season_end(self) -> read Summary {
  claim @weeks.last() is some(last) and identical(result, last)

  @weeks[@weeks.size - 1]
}

// They're the plans for the first so many schedules, each with every rule in turn.
pub spec fn Question.are_plans(self, plans: [Plan], schedules: Int) -> Bool {
  plans.size == schedules * @rules.size
    and every nth_schedule, schedule in @schedules.first_items(max(schedules, 0)) {
      every nth_rule, rule in @rules {
        plans.get(nth_schedule * @rules.size + nth_rule) is some(plan)
          and @is_plan_for(schedule, rule, plan)
      }
    }
}

// A plain schedule has no choice, and its own forecast. Any other has a choice from its ranges, and
// the forecast of that.
pub spec fn Question.is_plan_for(self, schedule: Schedule, rule: Rule, plan: Plan) -> Bool {
  opaque
  plan.schedule_name == schedule.name and plan.rule == rule and match schedule.counts {
    :plain(counts) => plan.choice is none and @has_forecast(plan, schedule.with_counts(counts))
    :ranges(choices) => plan.choice is some(choice)
      and choice == schedule.with_counts(choice.counts)
      and choices.has(choice.counts)
      and @has_forecast(plan, choice)
      and @is_best_choice(schedule, choices, plan, choice.counts)
  }
}

spec fn Question.has_forecast(self, plan: Plan, followed: PlainSchedule) -> Bool {
  followed.forecast(@season, plan.rule, plan.room) returns weeks and identical(plan.weeks, weeks)
}

// By the plan's own figures these counts are the best, so long as the facts that the search relies
// on hold.
spec fn Question.is_best_choice(
  self,
  schedule: Schedule,
  choices: Choices,
  plan: Plan,
  counts: List<Count>,
) -> Bool {
  search = Search { season: @season, schedule, rule: plan.rule, limit: @limit }
  chosen = Trial { counts, weeks: plan.weeks, end: plan.season_end(), room: plan.room }
  if search.facts_hold() { search.is_best(chosen, choices) }
}

// Works out a plan in `room` bytes, which may be only a share of all that's left.
pub fn Question.plan(self, schedule: Schedule, rule: Rule, room: Int, is_share: Bool) -> Plan {
  proved require 0 < schedule.written_weeks() <= @season.orders.size
  claim if succeeds { @is_plan_for(schedule, rule, result) }

  plan = match schedule.counts {
    :plain(counts) => {
      weeks = schedule.with_counts(counts).forecast(@season, rule, room)
      Plan { schedule_name: schedule.name, rule, choice: none, weeks, room: proof_only(room) }
    }
    :ranges(choices) => {
      search = Search { season: @season, schedule, rule, limit: @limit }
      Trial { counts, weeks, room: given, .. } = search.best_choice(choices, room, is_share)
      choice = schedule.with_counts(counts)
      Plan { schedule_name: schedule.name, rule, choice, weeks, room: given }
    }
  }

  if plan.bytes() > room {
    fail TooLarge { schedule_name: schedule.name, week: plan.weeks.size }
  }

  plan
}

// Returns the bytes to keep the plan and to report on it, with its exact figures written out.
pub fn Plan.bytes(self) -> Int {
  choice_bytes = @choice.map(choice => memory.for_words(choice.counts.size) + choice.name.size)
  written_out = @season_end().bytes() + (choice_bytes else 0)
  @weeks.sum(week => week.bytes()) + memory.written_out_factor * written_out
}
