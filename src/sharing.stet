// Works out the plan for each row of the report, a few at a time, and shares the room among them.
import parallel
import ./memory { TooLarge }
import ./plan { Plan, Question }
import ./search { WantsMoreRoom }

// This doesn't depend on the machine's processors, or a refusal would too.
const most_side_by_side = 4

// Returns a plan for each schedule and each rule, in the order given. Plain schedules are followed
// first, so that one that's too large is refused without waiting for a search.
pub fn follow_rows(question: Question) -> List<Plan> {
  claim if succeeds { question.are_plans(result, question.schedules.size) }

  var plain = List<Size>(), searches = List<Size>()
  for at, schedule in question.schedules {
    invariant every done in 0..at { plain.has(done) or searches.has(done) }

    match schedule.counts {
      :plain(_) => plain.push(at)
      :ranges(_) => searches.push(at)
    }
  }

  var sheet = Sheet {
    question,
    slots: List.filled(question.schedules.size, []),
    room: question.room,
  }

  sheet.follow_schedules(plain)
  sheet.follow_schedules(searches)
  sheet.into_plans()
}

// Positions in the question's schedules and rules.
data Row { nth_schedule: Size, nth_rule: Size }

// The rows that have been worked out, and the room that they leave.
type Sheet {
  question: read Question,
  // By schedule, and then by rule. A schedule gets its slots with its first plan, since a file may
  // ask for far more rows than would fit.
  slots: List<List<Plan?>>,
  room: Int,
}
  claim @slots.size == @question.schedules.size
  claim every slots in @slots { slots.is_empty() or slots.size == @question.rules.size }
  claim every nth_schedule, slots in @slots {
    every nth_rule, slot in slots {
      if slot is some(plan) { is_plan_in(@question, Row { nth_schedule, nth_rule }, plan) }
    }
  }

  claim every method { @follows_from(old self) }

spec fn is_plan_in(question: Question, row: Row, plan: Plan) -> Bool {
  question.schedules.get(row.nth_schedule) is some(schedule)
    and question.rules.get(row.nth_rule) is some(rule)
    and question.is_plan_for(schedule, rule, plan)
}

// It's for the same question, and no row has been lost.
spec fn Sheet.follows_from(self, earlier: Sheet) -> Bool {
  identical(@question, earlier.question) and every row: Row {
    if earlier.has(row) { @has(row) }
  }
}

spec fn Sheet.has(self, row: Row) -> Bool {
  @slots.get(row.nth_schedule) is some(slots)
    and slots.get(row.nth_rule) is some(slot)
    and slot is not none
}

// It has each row of the schedule at this position.
spec fn Sheet.has_schedule(self, nth_schedule: Size) -> Bool {
  every nth_rule in 0..@question.rules.size { @has(Row { nth_schedule, nth_rule }) }
}

// Each of the schedule's rows for the first so many rules is on the sheet, or in the batch.
spec fn Sheet.has_or_awaits(self, batch: [Row], nth_schedule: Size, rules: Int) -> Bool {
  every nth_rule in 0..rules {
    @has(Row { nth_schedule, nth_rule }) or batch.has(Row { nth_schedule, nth_rule })
  }
}

// Follows each row of the schedules at these positions.
fn Sheet.follow_schedules(edit self, positions: [Size]) {
  claim if succeeds {
    every at in positions { @has_schedule(at) }
  }

  var batch = List<Row>(), side_by_side = most_side_by_side
  for at, nth_schedule in positions {
    invariant @follows_from(old self)
    invariant every earlier in positions[..at] {
      @has_or_awaits(batch, earlier, @question.rules.size)
    }

    for nth_rule in 0..@question.rules.size {
      batch.push(Row { nth_schedule, nth_rule })
      if batch.size < side_by_side { continue }
      least_peak = @follow_batch(batch)
      batch.clear()

      // If even the smallest of these needed a larger share, the next are likely to as well.
      side_by_side = (@room / least_peak).clamp(1, most_side_by_side)
    }
  }

  if not batch.is_empty() { _ = @follow_batch(batch) }
}

type Outcome = fitted(Plan) | too_large(TooLarge) | wants_more_room

fn attempt(question: Question, row: Row, room: Int, is_share: Bool) -> Outcome {
  claim if result is :fitted(plan) { is_plan_in(question, row, plan) }

  // A row that has all of the room is never started again.
  claim is_share or result is not :wants_more_room

  (schedule, rule) = (question.schedules[row.nth_schedule], question.rules[row.nth_rule])
  Outcome.fitted(question.plan(schedule, rule, room, is_share)) catch e {
    match e {
      TooLarge(refusal) => :too_large(refusal)
      WantsMoreRoom(_) => :wants_more_room
    }
  }
}

// Follows some rows side by side, each in an equal share of the room. Those that outgrow their
// shares start again, half as many at a time, so a row is only refused once it has had all of it.
// Returns the lowest of their plans' peaks.
fn Sheet.follow_batch(edit self, batch: [Row]) -> Int {
  claim if succeeds {
    every row in batch { @has(row) }
  }

  (share, is_share) = (@room / batch.size, batch.size > 1)
  outcomes = parallel.map(batch, row => attempt(@question, row, share, is_share))

  var outgrown = List<Row>(), least_peak = Int.max_value()
  for at, outcome in take outcomes {
    invariant @follows_from(old self)
      and every row in batch[..at] { @has(row) or outgrown.has(row) }

    match take outcome {
      :fitted(plan) => {
        least_peak = min(least_peak, plan.season_end().peak)
        @keep(batch[at], plan)
      }
      :too_large(refusal) if not is_share => fail refusal
      :too_large(_) | :wants_more_room => outgrown.push(batch[at])
    }
  }

  for fewer in outgrown.chunks(batch.size.ceil_div(2)) {
    invariant @follows_from(old self)
    invariant every row in batch {
      @has(row) or any later in _rest.remaining() { later.has(row) }
    }

    least_peak = min(least_peak, @follow_batch(fewer))
  }

  least_peak
}

fn Sheet.keep(edit self, row: Row, take plan: Plan) {
  proved require is_plan_in(@question, row, plan)
  claim @has(row)

  @room -= plan.bytes()
  edit slots = @slots[row.nth_schedule]
  if slots.is_empty() { slots = List.filled(@question.rules.size, none) }
  slots[row.nth_rule] = plan
}

// No slot is empty by now, which is what shows that no row is left out.
fn Sheet.into_plans(take self) -> List<Plan> {
  proved require every at in 0..@question.schedules.size { @has_schedule(at) }
  claim (old self).question.are_plans(result, (old self).question.schedules.size)

  var plans = List<Plan>()
  for nth_schedule, slots in take @slots {
    invariant (old self).question.are_plans(plans, nth_schedule)

    spec earlier = plans
    for nth_rule, slot in take slots {
      invariant plans.size == earlier.size + nth_rule and identical(plans[..earlier.size], earlier)
      invariant every done in 0..nth_rule {
        is_plan_in(
          (old self).question,
          Row { nth_schedule, nth_rule: done },
          plans[earlier.size + done],
        )
      }

      if take slot is some(plan) { plans.push(plan) }
    }
  }

  plans
}
