// Every mixture that the cellar may hold at one moment, with its exact odds.
//
// Chances and expected values are whole numbers over one shared denominator, `total`. That makes
// each step a product and a sum, with no fraction to reduce.
import big { Nat }
import ./cellar { Cellar, Count, Rule, Weeks }
import ./fraction { Fraction, Ratio, nat }
import ./memory { OutOfRoom }
import ./odds { Odds, sum_of, weighted_counts }

// The weight of all the histories that lead to a mixture, and of those in which nobody was turned
// away or nothing was discarded.
type Weights { all: Nat, no_shortage: Nat, no_waste: Nat }
  claim @no_shortage.value() <= @all.value()
  claim @no_waste.value() <= @all.value()

// The weight of the histories in which someone was turned away.
spec fn Weights.shortage(self) -> Int { @all.value() - @no_shortage.value() }

// The weight of the histories in which a wheel was discarded.
spec fn Weights.waste(self) -> Int { @all.value() - @no_waste.value() }

pub type Outlook {
  mixtures: Map<Cellar, Weights>,
  total: Nat,
  pub readonly brought: Int,
  sold: Nat,
  discarded: Nat,
  disappointed: Nat,
  bytes: Int,  // That the mixtures take.
  room: Int,   // For those, and for the next outlook's while it's added up.
  peak: Int,   // The most of that room that any step has taken.
}
  // The chances of the mixtures add up to exactly 1.
  claim weight_of(@mixtures.entry_list()) == @total.value() and @total.value() > 0

  // No wheel is lost or counted twice.
  claim accounted_for(@mixtures, @sold, @discarded) == @brought * @total.value()

  claim risk_fits(shortage_in(@mixtures.entry_list()), @disappointed.value())
  claim risk_fits(waste_in(@mixtures.entry_list()), @discarded.value())

spec fn weight_of(mixtures: [MapEntry<Cellar, Weights>]) -> Int {
  mixtures.sum(mixture => mixture.value.all.value())
}

spec fn wheels_in(mixtures: [MapEntry<Cellar, Weights>]) -> Int {
  mixtures.sum(mixture => mixture.value.all.value() * mixture.key.wheels())
}

spec fn shortage_in(mixtures: [MapEntry<Cellar, Weights>]) -> Int {
  claim result >= 0

  mixtures.sum(mixture => mixture.value.shortage())
}

spec fn waste_in(mixtures: [MapEntry<Cellar, Weights>]) -> Int {
  claim result >= 0

  mixtures.sum(mixture => mixture.value.waste())
}

// The chance of at least one is 0 only if the expected number is, and it's never above that number.
// Both are numerators over the same denominator.
spec fn risk_fits(chance: Int, expected: Int) -> Bool {
  chance <= expected and (chance > 0 or expected == 0)
}

spec fn accounted_for(mixtures: Map<Cellar, Weights>, sold: Nat, discarded: Nat) -> Int {
  wheels_in(mixtures.entry_list()) + sold.value() + discarded.value()
}

// The expected customers so far, each of whom was either sold a wheel or turned away.
pub spec fn Outlook.customers(self) -> Ratio {
  Ratio { numerator: @sold.value() + @disappointed.value(), denominator: @total.value() }
}

spec fn none_unripe_in(mixtures: Map<Cellar, Weights>, age: Int) -> Bool {
  every cellar, _ in mixtures { cellar.unripe_at(age) == 0 }
}

// No mixture has an unripe wheel of this age.
pub spec fn Outlook.has_none_unripe(self, age: Int) -> Bool { none_unripe_in(@mixtures, age) }

type Event =
  | unripe_arrive(age: Count, count: Count)
  | ready_arrive(weeks_left: Weeks, count: Count)
  | ripening(age: Size, odds_by_wheels: List<Odds>)
  | sure_ripening(age: Size)
  | orders(rule: Rule, odds: Odds)  // The week also ends.

// What one outcome of an event did in one cellar.
data Effect { sold: Size = 0, discarded: Size = 0, disappointed: Size = 0 }

// The season so far. Apart from `brought`, the numbers of wheels and customers are expected values.
pub type Summary {
  pub readonly brought: Int,
  pub readonly sold: Fraction,
  pub readonly discarded: Fraction,
  pub readonly remaining: Fraction,
  pub readonly disappointed: Fraction,
  pub readonly waste_chance: Fraction,     // That at least one wheel was discarded.
  pub readonly shortage_chance: Fraction,  // That at least one customer was turned away.
  pub readonly peak: Int,                  // The most bytes that any step has taken so far.
}
  // The expected wheels sold, discarded and remaining add up exactly to those brought in.
  claim @discarded.denominator == @sold.denominator and @remaining.denominator == @sold.denominator
  claim @sold.numerator.value() + @discarded.numerator.value() + @remaining.numerator.value()
    == @brought * @sold.denominator.value()

  // The chance of a shortage is 0% just when nobody can be turned away.
  claim @shortage_chance.is_zero() == @disappointed.is_zero()
  claim @shortage_chance.is_at_most(@disappointed)

  // The chance of waste is 0% just when no wheel can be discarded.
  claim @waste_chance.is_zero() == @discarded.is_zero()
  claim @waste_chance.is_at_most(@discarded)

// Returns the bytes to keep this, and to write it as a row of the report.
pub fn Summary.bytes(self) -> Int { memory.for_summary(@sold.denominator) }

// Returns the outlook for an empty cellar, at the start of week 1.
pub fn Outlook.new(window: Weeks, room: Int) -> Outlook {
  claim result.brought == 0 and result.customers().equals(Ratio { numerator: 0, denominator: 1 })
  claim every cellar, _ in result.mixtures { cellar.window == window }

  var mixtures = Map<Cellar, Weights>()
  mixtures[Cellar.new(window)] = Weights { all: nat(1), no_shortage: nat(1), no_waste: nat(1) }
  Outlook {
    mixtures,
    total: nat(1),
    brought: 0,
    sold: Nat.zero(),
    discarded: Nat.zero(),
    disappointed: Nat.zero(),
    bytes: 0,
    room,
    peak: 0,
  }
}

// Gives up some room, for something that the caller keeps.
pub fn Outlook.set_aside(edit self, bytes: Int) {
  claim identical(self, Outlook { ..old self, room: @room })

  memory.spend(edit @room, bytes)
}

pub fn Outlook.bring_unripe(edit self, age: Count, count: Count) {
  claim if succeeds { @brought == old @brought + count }
  claim @customers().equals((old self).customers())
  claim before Cellar.bring_unripe(_, its_age, _) { its_age == age }
  claim Cellar.bring_ready never called

  self = @after(:unripe_arrive(age, count))
}

pub fn Outlook.bring_ready(edit self, weeks_left: Weeks, count: Count) {
  claim if succeeds { @brought == old @brought + count }
  claim @customers().equals((old self).customers())
  claim before Cellar.bring_ready(_, its_weeks, _) { its_weeks == weeks_left }
  claim Cellar.bring_unripe never called

  self = @after(:ready_arrive(weeks_left, count))
}

// Gives each unripe wheel of this age its own chance to ripen.
pub fn Outlook.ripen(edit self, age: Size, chance: Fraction) {
  claim @brought == old @brought
  claim @customers().equals((old self).customers())
  claim before Cellar.ripen(_, its_age, _) { its_age == age and not chance.is_zero() }
  claim before odds.ripening_odds(its_chance, _) { its_chance == chance }

  // At 100%, every wheel of this age ripens.
  claim if succeeds and chance.is_one() { @has_none_unripe(age) }
  claim every other: Int {
    if (old self).has_none_unripe(other) { @has_none_unripe(other) }
  }

  // Between 0% and 100%, if any mixture has such a wheel, they're all split by this chance's table.
  claim if succeeds
      and not (chance.is_zero() or chance.is_one() or (old self).has_none_unripe(age)) {
    last odds.ripening_odds returned rows
      and last Outlook.after(_, event, _) returned next
      and event is :ripening(its_age, its_rows)
      and its_age == age
      and identical(its_rows, rows)
      and identical(self, next)
  }

  if chance.is_zero() { return }

  // The table of odds grows with the square of the wheels, and here it would be nearly all zeros.
  if chance.is_one() {
    self = @after(:sure_ripening(age))
    return
  }

  var most: Size = 0
  for cellar, _ in @mixtures {
    invariant every seen, _ in @mixtures { _rest.has(seen) or seen.unripe_at(age) <= most }

    most = max(most, cellar.count_unripe(age))
  }

  if most > 0 {
    table_bytes = odds.ripening_odds_bytes(chance, most, @room - @bytes)
    self = @after(:ripening(age, odds.ripening_odds(chance, most)), table_bytes)
  }
}

// These are one step, since there are far fewer mixtures once the overripe wheels have gone.
pub fn Outlook.sell_and_end_week(edit self, rule: Rule, orders: Odds) {
  claim @brought == old @brought
  claim if succeeds {
    @customers().equals((old self).customers().plus(orders.expected()))
  }

  claim before Cellar.sell(_, its_rule, _) { its_rule == rule }

  self = @after(:orders(rule, orders))
}

// Splits each mixture by the outcomes of the event, and merges those that come out the same.
fn Outlook.after(self, event: Event, event_bytes: Int = 0) -> Outlook {
  proved require event.has_one_total()
  claim if succeeds { result.brought == @brought + event.arrivals() }
  claim if succeeds {
    result.customers().equals(
      if event is :orders(_, orders) { @customers().plus(orders.expected()) } else { @customers() }
    )
  }

  claim every age: Int {
    if succeeds and event.leaves_none_unripe(age, @has_none_unripe(age)) {
      result.has_none_unripe(age)
    }
  }

  // Wheels only become ready by the event that says so.
  claim before Cellar.ripen(_, age, _) {
    event is :ripening(its_age, _) | :sure_ripening(its_age) and its_age == age
  }

  claim before Cellar.bring_ready(_, weeks_left, count) {
    event is :ready_arrive(its_weeks, its_count) and its_weeks == weeks_left and its_count == count
  }

  // Every mixture gets the event's own age and rule.
  claim before Cellar.bring_unripe(_, age, _) {
    event is :unripe_arrive(its_age, _) and its_age == age
  }

  claim before Cellar.sell(_, rule, _) { event is :orders(its_rule, _) and its_rule == rule }

  scale = event.total()
  room = @room - @bytes - event_bytes
  certain = Odds.certain()
  var next = Tally {
    mixtures: Map(),
    sold: @sold.mul(scale),
    discarded: @discarded.mul(scale),
    disappointed: @disappointed.mul(scale),
    bytes: 0,
  }

  spec gone = @sold.value() + @discarded.value()
  for at in 0..@mixtures.size {
    spec done = @mixtures.entry_list()[..at]

    invariant next.weight() == weight_of(done) * scale.value()
    invariant next.wheels()
      == (gone + wheels_in(done) + weight_of(done) * event.arrivals()) * scale.value()
    invariant next.customers()
      == @customers().numerator * scale.value() + weight_of(done) * event.weighted_orders()
    invariant risk_fits(
      next.shortage() + shortage_in(@mixtures.entry_list()[at..]) * scale.value(),
      next.disappointed.value(),
    )
    invariant risk_fits(
      next.waste() + waste_in(@mixtures.entry_list()[at..]) * scale.value(),
      next.discarded.value(),
    )
    invariant every age: Int {
      if event.leaves_none_unripe(age, @has_none_unripe(age)) { none_unripe_in(next.mixtures, age) }
    }

    before = @mixtures.key_at(at)
    factors = event.odds_in(before, certain).weights
    prove sum_of(factors) == scale.value() by { cases event }
    prove event.weighted_orders()
      == if event is :orders(_, _) { weighted_counts(factors) } else { 0 }

    // These steps take this mixture's part out of the sums, which keeps the proof quick.
    spec all = @mixtures.value_at(at).all.value()
    prove wheels_in(@mixtures.entry_list()[..at + 1]) == wheels_in(done) + all * before.wheels()
      and weight_of(@mixtures.entry_list()[..at + 1]) == weight_of(done) + all
    prove shortage_in(@mixtures.entry_list()[at..]) * scale.value()
      == @mixtures.value_at(at).shortage() * sum_of(factors)
        + shortage_in(@mixtures.entry_list()[at + 1..]) * scale.value()
    prove waste_in(@mixtures.entry_list()[at..]) * scale.value()
      == @mixtures.value_at(at).waste() * sum_of(factors)
        + waste_in(@mixtures.entry_list()[at + 1..]) * scale.value()
    spec customers = next.customers()
    next.add_outcomes(event, before, @mixtures.value_at(at), factors, room)
    prove next.customers() == customers + all * event.weighted_orders() by {
      cases event is :orders(_, _)
    }

    prove weight_of(@mixtures.entry_list()[..at + 1]) * event.weighted_orders()
      == weight_of(done) * event.weighted_orders() + all * event.weighted_orders()
  }

  Tally { mixtures, sold, discarded, disappointed, bytes } = take next
  brought = @brought + event.arrivals()
  Outlook {
    mixtures,
    total: @total.mul(scale),
    brought,
    sold,
    discarded,
    disappointed,
    bytes,
    room: @room,
    peak: max(@peak, @bytes + event_bytes + bytes),
  }
}

// The next outlook, while it's being added up.
data Tally {
  mixtures: Map<Cellar, Weights>,
  sold: Nat,
  discarded: Nat,
  disappointed: Nat,
  bytes: Int,
}

spec fn Tally.weight(self) -> Int { weight_of(@mixtures.entry_list()) }

spec fn Tally.wheels(self) -> Int { accounted_for(@mixtures, @sold, @discarded) }

spec fn Tally.customers(self) -> Int { @sold.value() + @disappointed.value() }

spec fn Tally.shortage(self) -> Int { shortage_in(@mixtures.entry_list()) }

spec fn Tally.waste(self) -> Int { waste_in(@mixtures.entry_list()) }

// The histories that were added since `earlier` include some of weight `carried` that already had a
// shortage. Any more have one only if someone was turned away, and then at least some do.
spec fn Tally.adds_shortages(self, earlier: Tally, carried: Int) -> Bool {
  added = @shortage() - earlier.shortage()
  turned_away = @disappointed.value() - earlier.disappointed.value()
  0 <= carried <= added <= carried + turned_away and (added > 0 or turned_away == 0)
}

// The same goes for histories with waste, and wheels that were discarded.
spec fn Tally.adds_waste(self, earlier: Tally, carried: Int) -> Bool {
  added = @waste() - earlier.waste()
  discarded = @discarded.value() - earlier.discarded.value()
  0 <= carried <= added <= carried + discarded and (added > 0 or discarded == 0)
}

// Adds what each outcome of the event makes of one mixture. `factors` are the outcomes' weights.
fn Tally.add_outcomes(
  edit self,
  event: Event,
  before: Cellar,
  weights: Weights,
  factors: [Nat],
  room: Int,
) {
  spec all = weights.all.value()
  spec wheels = before.wheels() + event.arrivals()
  spec is_sale = event is :orders(_, _)
  claim if succeeds { @weight() == (old self).weight() + all * sum_of(factors) }
  claim if succeeds {
    @wheels() == (old self).wheels() + all * sum_of(factors) * wheels
  }

  claim if succeeds {
    @customers()
      == (old self).customers() + if is_sale { all * weighted_counts(factors) } else { 0 }
  }

  claim if succeeds {
    @adds_shortages(old self, weights.shortage() * sum_of(factors))
  }

  claim if succeeds { @adds_waste(old self, weights.waste() * sum_of(factors)) }
  claim every age: Int {
    if event.leaves_none_unripe(age, before.unripe_at(age) == 0)
        and none_unripe_in(old @mixtures, age) {
      none_unripe_in(@mixtures, age)
    }
  }

  for outcome, factor in factors {
    spec done = factors[..outcome]

    invariant @weight() == (old self).weight() + all * sum_of(done)
    invariant @wheels() == (old self).wheels() + all * sum_of(done) * wheels
    invariant @customers()
      == (old self).customers() + if is_sale { all * weighted_counts(done) } else { 0 }
    invariant @adds_shortages(old self, weights.shortage() * sum_of(done))
    invariant @adds_waste(old self, weights.waste() * sum_of(done))
    invariant every age: Int {
      if event.leaves_none_unripe(age, before.unripe_at(age) == 0)
          and none_unripe_in(old @mixtures, age) {
        none_unripe_in(@mixtures, age)
      }
    }

    if factor.is_zero() { continue }

    var cellar: Cellar = before
    effect = event.apply(edit cellar, outcome)
    @add(cellar, weights.share(factor, effect), effect)
    if @bytes > room { fail OutOfRoom {} }
  }
}

// Adds some histories, which have just had this effect and left this mixture.
fn Tally.add(edit self, cellar: Cellar, take share: Weights, effect: Effect) {
  spec all = (old share).all.value()
  claim @weight() == (old self).weight() + all
  claim @wheels() == (old self).wheels() + all * (cellar.wheels() + effect.sold + effect.discarded)
  claim @customers() == (old self).customers() + all * (effect.sold + effect.disappointed)
  claim @shortage() == (old self).shortage() + (old share).shortage()
  claim @disappointed.value() == old @disappointed.value() + all * effect.disappointed
  claim @waste() == (old self).waste() + (old share).waste()
  claim @discarded.value() == old @discarded.value() + all * effect.discarded
  claim every kept, _ in @mixtures { kept == cellar or (old @mixtures).has(kept) }

  add_multiple(edit @sold, share.all, effect.sold)
  add_multiple(edit @discarded, share.all, effect.discarded)
  add_multiple(edit @disappointed, share.all, effect.disappointed)
  @bytes += merge(edit @mixtures, cellar, share)
}

// Returns how many more bytes the mixtures take. A new one is copied, since the lists of the
// original may have grown to twice the size that they need.
fn merge(edit mixtures: Map<Cellar, Weights>, cellar: Cellar, take share: Weights) -> Int {
  claim weight_of(mixtures.entry_list())
    == weight_of((old mixtures).entry_list()) + (old share).all.value()
  claim wheels_in(mixtures.entry_list())
    == wheels_in((old mixtures).entry_list()) + (old share).all.value() * cellar.wheels()
  claim shortage_in(mixtures.entry_list())
    == shortage_in((old mixtures).entry_list()) + (old share).shortage()
  claim waste_in(mixtures.entry_list())
    == waste_in((old mixtures).entry_list()) + (old share).waste()

  if edit mixtures.get(cellar) is some(weights) {
    before = weights.bytes()
    weights = weights.add(share)
    weights.bytes() - before
  } else {
    bytes = memory.for_mixture(cellar.unripe.size, cellar.ready.size) + share.bytes()
    mixtures[cellar] = share
    bytes
  }
}

fn Event.arrivals(self) -> Count {
  match self {
    :unripe_arrive(_, count) | :ready_arrive(_, count) => count
    :ripening(_, _) | :sure_ripening(_) | :orders(_, _) => 0
  }
}

// No wheel of this age is unripe after its sure ripening, nor after any ripening if none was
// before.
spec fn Event.leaves_none_unripe(self, age: Int, had_none: Bool) -> Bool {
  match self {
    :sure_ripening(its_age) => its_age == age or had_none
    :ripening(_, _) => had_none
    else => false
  }
}

spec fn Event.weighted_orders(self) -> Int {
  if self is :orders(_, odds) { weighted_counts(odds.weights) } else { 0 }
}

// Returns the total of the event's odds, which is the same in every cellar.
fn Event.total(self) -> Nat {
  match self {
    :ripening(_, odds_by_wheels) => odds_by_wheels[0].total
    :orders(_, odds) => odds.total
    :unripe_arrive(_, _) | :ready_arrive(_, _) | :sure_ripening(_) => nat(1)
  }
}

spec fn Event.has_one_total(self) -> Bool {
  :ripening(_, rows) = self else return true
  every odds in rows { odds.total.value() == rows[0].total.value() }
}

fn Event.odds_in(self, cellar: Cellar, certain: Odds) -> read Odds {
  claim if self is :ripening(age, rows) { identical(result, rows[cellar.unripe_at(age)]) }

  match self {
    :ripening(age, odds_by_wheels) => odds_by_wheels[cellar.count_unripe(age)]
    :orders(_, odds) => odds
    :unripe_arrive(_, _) | :ready_arrive(_, _) | :sure_ripening(_) => certain
  }
}

// `outcome` is how many wheels ripen or are ordered.
fn Event.apply(self, edit cellar: Cellar, outcome: Size) -> Effect {
  claim cellar.wheels() + result.sold + result.discarded == (old cellar).wheels() + @arrivals()
  claim result.sold + result.disappointed == if self is :orders(_, _) { outcome } else { 0 }

  // As many wheels ripen as the outcome says, or at 100% all of them.
  claim if self is :ripening(age, _) {
    cellar.unripe_at(age) == (old cellar).unripe_at(age) - outcome
  }

  claim every age: Int {
    if @leaves_none_unripe(age, (old cellar).unripe_at(age) == 0) { cellar.unripe_at(age) == 0 }
  }

  // Orders are filled from all the ready wheels, before any is discarded. Then one week passes.
  claim if self is :orders(_, _) { result.sold == min(outcome, old cellar.ready.size) }
  claim cellar.week == old cellar.week + if self is :orders(_, _) { 1 } else { 0 }

  match self {
    :unripe_arrive(age, count) => cellar.bring_unripe(age, count)
    :ready_arrive(weeks_left, count) => cellar.bring_ready(weeks_left, count)
    // allow(slow-guard): counting the wheels again costs less than the copy of the cellar did.
    :ripening(age, _) => cellar.ripen(age, outcome)
    :sure_ripening(age) => cellar.ripen(age, cellar.count_unripe(age))
    :orders(rule, _) => {
      sold = cellar.sell(rule, outcome)
      return Effect { sold, discarded: cellar.end_week(), disappointed: outcome - sold }
    }
  }

  Effect {}
}

// Returns the weights of the histories that go on to an outcome with this factor and effect.
fn Weights.share(self, factor: Nat, effect: Effect) -> Weights {
  Weights {
    all: @all.mul(factor),
    no_shortage: if effect.disappointed > 0 { Nat.zero() } else { @no_shortage.mul(factor) },
    no_waste: if effect.discarded > 0 { Nat.zero() } else { @no_waste.mul(factor) },
  }
}

fn Weights.add(self, other: Weights) -> Weights {
  Weights {
    all: @all.add(other.all),
    no_shortage: @no_shortage.add(other.no_shortage),
    no_waste: @no_waste.add(other.no_waste),
  }
}

fn Weights.bytes(self) -> Int {
  memory.for_number(@all) + memory.for_number(@no_shortage) + memory.for_number(@no_waste)
}

fn add_multiple(edit sum: Nat, weight: Nat, count: Int) {
  require count >= 0
  claim sum.value() == (old sum).value() + weight.value() * count

  if count > 0 { sum = sum.add(weight.mul(nat(count))) }
}

pub fn Outlook.summary(self) -> Summary {
  claim result.brought == @brought
  claim result.remaining.numerator.value() == wheels_in(@mixtures.entry_list())
  claim result.sold.numerator == @sold and result.sold.denominator == @total
  claim result.sold.value().plus(result.disappointed.value()).equals(@customers())

  var remaining = Nat.zero(), no_shortage = Nat.zero(), no_waste = Nat.zero()
  for at in 0..@mixtures.size {
    invariant remaining.value() == wheels_in(@mixtures.entry_list()[..at])
    invariant no_shortage.value()
      == weight_of(@mixtures.entry_list()[..at]) - shortage_in(@mixtures.entry_list()[..at])
    invariant no_waste.value()
      == weight_of(@mixtures.entry_list()[..at]) - waste_in(@mixtures.entry_list()[..at])

    cellar = @mixtures.key_at(at)
    weights = @mixtures.value_at(at)
    add_multiple(edit remaining, weights.all, cellar.unripe.size + cellar.ready.size)
    no_shortage = no_shortage.add(weights.no_shortage)
    no_waste = no_waste.add(weights.no_waste)
  }

  Summary {
    brought: @brought,
    sold: @over_total(@sold),
    discarded: @over_total(@discarded),
    remaining: @over_total(remaining),
    disappointed: @over_total(@disappointed),
    waste_chance: @chance_against(no_waste),
    shortage_chance: @chance_against(no_shortage),
    peak: @peak,
  }
}

// Returns the summary if the cellar closes now, so that every wheel that's left is discarded.
pub fn Outlook.closing_summary(self) -> Summary {
  claim result.brought == @brought and result.remaining.is_zero()
  claim result.sold.value().plus(result.disappointed.value()).equals(@customers())

  // Sales and shortages are just as they'd be if it stayed open.
  claim last Outlook.summary(outlook) returned open
    and identical(outlook, self)
    and result.sold == open.sold
    and result.disappointed == open.disappointed
    and result.shortage_chance == open.shortage_chance

  var no_waste = Nat.zero()
  for at in 0..@mixtures.size {
    spec done = @mixtures.entry_list()[..at]
    spec waste = weight_of(done) - no_waste.value()

    invariant waste_in(done) <= waste <= waste_in(done) + wheels_in(done)
    invariant waste > 0 or wheels_in(done) == 0

    cellar = @mixtures.key_at(at)
    if cellar.unripe.is_empty() and cellar.ready.is_empty() {
      no_waste = no_waste.add(@mixtures.value_at(at).no_waste)
    }
  }

  open = @summary()
  Summary {
    ..open,
    discarded: @over_total(@discarded.add(open.remaining.numerator)),
    remaining: @over_total(Nat.zero()),
    waste_chance: @chance_against(no_waste),
  }
}

fn Outlook.over_total(self, take weight: Nat) -> Fraction {
  Fraction { numerator: weight, denominator: @total }
}

fn Outlook.chance_against(self, weight: Nat) -> Fraction {
  @over_total(@total.checked_sub(weight) else panic("some histories can't outweigh all of them"))
}
