// A plan is a schedule and a rule for filling orders, and how the season goes with them.
import parallel
import ./cellar { Count, Rule }
import ./choices { Choices }
import ./memory { TooLarge }
import ./outlook { Summary }
import ./ranking { ShortageLimit }
import ./schedule { PlainSchedule, Schedule }
import ./search { Search, Trial }
import ./season { Season }

// What the manager wants compared.
pub data Question {
  season: Season,
  schedules: List<Schedule>,
  rules: List<Rule>,
  limit: ShortageLimit,
  room: Int = memory.limit,  // The bytes for following the plans and reporting on them.
} where every schedule in schedules { 0 < schedule.written_weeks() <= season.orders.size }

pub data Plan {
  schedule_name: Text,
  rule: Rule,
  choice: PlainSchedule?,  // What was chosen, if the schedule has ranges.
  weeks: List<Summary>,
  room: ProofOnly<Int>,  // The bytes that its forecast was given.
} where weeks.size > 0

pub fn Plan.season_end(self) -> read Summary {
  claim @weeks.last() is some(last) and identical(result, last)

  @weeks[@weeks.size - 1]
}

// This doesn't depend on the machine's processors, or a refusal would too.
const most_side_by_side = 4

// The plans that have been followed, by their numbers, and the room that they leave.
data Followed { plans: Map<Int, Plan>, room: Int }

spec fn Question.are_plans(self, followed: Followed) -> Bool {
  every at, plan in followed.plans { @is_plan(at, plan) }
}

// Plain schedules go first, so that one that's too large is refused without waiting for a search.
pub fn Question.plans(self) -> List<Plan> {
  claim if succeeds { result.size == @schedules.size * @rules.size }
  claim if succeeds {
    every at, plan in result { @is_plan(at, plan) }
  }

  var followed = Followed { plans: Map(), room: @room }
  @follow_all(edit followed, are_searches: false)
  @follow_all(edit followed, are_searches: true)

  var plans = List<Plan>()
  for at in 0..@schedules.size * @rules.size {
    plans.push(followed.plans.swap_remove(at) else panic("each plan is a search or it isn't"))
  }

  plans
}

// Follows the plans of one kind, a few at a time.
fn Question.follow_all(self, edit followed: Followed, are_searches: Bool) {
  proved require @are_plans(followed)
  claim @are_plans(followed)

  var batch = List<Size>(), side_by_side = most_side_by_side
  for at in 0..@schedules.size * @rules.size {
    if (@schedules[at / @rules.size].counts is :ranges(_)) != are_searches { continue }
    batch.push(at)
    if batch.size < side_by_side { continue }
    @follow(batch, edit followed)

    // If even the smallest of these needed a larger share, the next are likely to as well.
    peaks = batch.map(done => followed.plans[done].season_end().peak)
    side_by_side = (followed.room / (peaks.min() else 1)).clamp(1, most_side_by_side)
    batch.clear()
  }

  if not batch.is_empty() { @follow(batch, edit followed) }
}

type Outcome = fitted(Plan) | outgrew(TooLarge)

// Follows some plans side by side, each in an equal share of the room. Those that outgrow their
// shares start again, half as many at a time, so a plan is only refused once it has had all of it.
fn Question.follow(self, batch: [Size], edit followed: Followed) {
  proved require @are_plans(followed)
  claim @are_plans(followed)

  share = followed.room / batch.size
  outcomes = parallel.map(
    batch,
    at => Outcome.fitted(@plan(at, share, is_share: batch.size > 1)) catch refusal {
      :outgrew(refusal)
    },
  )

  prove every nth, outcome in outcomes {
    if outcome is :fitted(plan) { @is_plan(batch[nth], plan) }
  }

  var outgrown = List<Size>()
  for nth, outcome in take outcomes {
    invariant @are_plans(followed)

    match take outcome {
      :fitted(plan) => {
        followed.room -= plan.bytes()
        followed.plans[batch[nth]] = plan
      }
      :outgrew(refusal) => if batch.size == 1 { fail refusal } else { outgrown.push(batch[nth]) }
    }
  }

  for fewer in outgrown.chunks(batch.size.ceil_div(2)) { @follow(fewer, edit followed) }
}

spec fn Question.is_plan(self, at: Int, plan: Plan) -> Bool {
  if not (0 <= at < @schedules.size * @rules.size) { return false }
  @is_plan_for(@schedules[at / @rules.size], @rules[at % @rules.size], plan)
}

// A plain schedule has no choice, and its own forecast. Any other has a choice from its ranges, and
// the forecast of that.
pub spec fn Question.is_plan_for(self, schedule: Schedule, rule: Rule, plan: Plan) -> Bool {
  opaque
  plan.schedule_name == schedule.name and plan.rule == rule and match schedule.counts {
    :plain(counts) => plan.choice is none and @has_forecast(plan, schedule.with_counts(counts))
    :ranges(choices) => plan.choice is some(choice)
      and choice == schedule.with_counts(choice.counts)
      and choices.has(choice.counts)
      and @has_forecast(plan, choice)
      and @is_best_choice(schedule, choices, plan, choice.counts)
  }
}

spec fn Question.has_forecast(self, plan: Plan, followed: PlainSchedule) -> Bool {
  followed.forecast(@season, plan.rule, plan.room) returns weeks and identical(plan.weeks, weeks)
}

// By the plan's own figures these counts are the best, so long as the facts that the search relies
// on hold.
spec fn Question.is_best_choice(
  self,
  schedule: Schedule,
  choices: Choices,
  plan: Plan,
  counts: List<Count>,
) -> Bool {
  search = Search { season: @season, schedule, rule: plan.rule, limit: @limit }
  chosen = Trial { counts, weeks: plan.weeks, end: plan.season_end(), room: plan.room }
  if search.facts_hold() { search.is_best(chosen, choices) }
}

// Plans are numbered by schedule, and then by rule.
fn Question.plan(self, at: Int, room: Int, is_share: Bool) -> Plan {
  claim if succeeds and at >= 0 { @is_plan(at, result) }

  schedule = @schedules[at / @rules.size]
  rule = @rules[at % @rules.size]
  plan = match schedule.counts {
    :plain(counts) => {
      weeks = schedule.with_counts(counts).forecast(@season, rule, room)
      Plan { schedule_name: schedule.name, rule, choice: none, weeks, room: proof_only(room) }
    }
    :ranges(choices) => {
      search = Search { season: @season, schedule, rule, limit: @limit }
      Trial { counts, weeks, room: given, .. } = search.best_choice(choices, room, is_share)
      choice = schedule.with_counts(counts)
      Plan { schedule_name: schedule.name, rule, choice, weeks, room: given }
    }
  }

  if plan.bytes() > room {
    fail TooLarge { schedule_name: schedule.name, week: plan.weeks.size }
  }

  plan
}

// Returns the bytes to keep the plan and to report on it, with its exact figures written out.
fn Plan.bytes(self) -> Int {
  choice_bytes = @choice.map(choice => memory.for_words(choice.counts.size) + choice.name.size)
  written_out = @season_end().bytes() + (choice_bytes else 0)
  @weeks.sum(week => week.bytes()) + memory.written_out_factor * written_out
}
