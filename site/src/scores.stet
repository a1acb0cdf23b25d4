// The weighted comparison. A score counts what a method costs, so the lowest one wins.
import ./assumptions { Assumptions }
import ./bin { Bin, UnitValue }
import ./estimates { Estimates, exact_error, exact_time }
import ./methods { Method, Work }

pub table Criterion | title: Str      | unit: Str {
  minutes           | "Minutes spent" | "minute"
  money             | "Money at risk" | "dollar"
  packs             | "Packs opened"  | "pack"
}

// A weight is the points that one minute, dollar or pack costs. Figures aren't scaled against the
// other columns first, since that would cancel the unit value out of the money at risk.
pub type Weight = Int where 0 <= it <= 10
pub data Weights { minutes: Weight = 4, money: Weight = 5, packs: Weight = 2 }

pub fn Weights.get(self, criterion: Criterion) -> Weight {
  match criterion {
    :minutes => @minutes
    :money => @money
    :packs => @packs
  }
}

pub fn Weights.set(edit self, criterion: Criterion, weight: Weight) {
  claim every other: Criterion {
    @get(other) == if other == criterion { weight } else { (old self).get(other) }
  }

  match criterion {
    :minutes => @minutes = weight
    :money => @money = weight
    :packs => @packs = weight
  }
}

// Six places hold thousandths of a piece times tenths of a cent, so nothing here is rounded.
pub type Figure = Decimal(6)

// All that the winner depends on, apart from the unit value.
pub data Contest { estimates: Estimates, weights: Weights }

// Returns the method's minutes, dollars or packs, before they're weighted.
pub fn Contest.measure(self, method: Method, criterion: Criterion, value: UnitValue) -> Figure {
  spec cost = @estimates.get(method)

  claim if criterion == :minutes { result.units == 100_000 * cost.minutes.units }
  claim if criterion == :money { result.units == cost.pieces_at_risk.units * value.units }
  claim if criterion == :packs { result.units == 1_000_000 * cost.packs_opened }

  estimate = @estimates.get(method)
  match criterion {
    :minutes => Figure.units(estimate.minutes.units * 100_000)
    :money => Figure.units(estimate.pieces_at_risk.units * value.units)
    :packs => Figure(estimate.packs_opened)
  }
}

pub fn Contest.part(self, method: Method, criterion: Criterion, value: UnitValue) -> Figure {
  claim if @weights.get(criterion) == 0 { result == 0 }
  claim result.units == @measure(method, criterion, value).units * @weights.get(criterion)

  @measure(method, criterion, value) * @weights.get(criterion)
}

pub fn Contest.score(self, method: Method, value: UnitValue) -> Figure {
  claim result.units == Criterion.all.sum(criterion => @part(method, criterion, value).units)

  // The same sum in full, so that no weight can be paired with another criterion's figure.
  claim result.units
    == 100_000 * @estimates.get(method).minutes.units * @weights.minutes
      + @estimates.get(method).pieces_at_risk.units * value.units * @weights.money
      + 1_000_000 * @estimates.get(method).packs_opened * @weights.packs

  @part(method, :minutes, value) + @part(method, :money, value) + @part(method, :packs, value)
}

// The methods that share the lowest score. More than one is a tie.
pub data Winners { count: Bool = false, weigh: Bool = false, trust: Bool = false }

pub fn Winners.has(self, method: Method) -> Bool {
  match method {
    :count => @count
    :weigh => @weigh
    :trust => @trust
  }
}

pub fn Winners.methods(self) -> List<Method> {
  claim every method: Method { result.has(method) == @has(method) }

  Method.all.filter(method => @has(method))
}

pub fn Winners.is_tie(self) -> Bool {
  claim result == any a: Method {
    any b: Method { a != b and @has(a) and @has(b) }
  }

  @methods().size > 1
}

pub fn Winners.sole(self) -> Method? {
  claim every method: Method { (result == method) == (@has(method) and not @is_tie()) }

  if @is_tie() { none } else { @methods().first() }
}

pub fn Contest.winners(self, value: UnitValue) -> Winners {
  // A method wins exactly when no other beats it, so a tie is never broken.
  claim every method: Method {
    result.has(method) == every other: Method { @score(method, value) <= @score(other, value) }
  }

  claim any method: Method { result.has(method) }

  (count, weigh, trust) = (@score(:count, value), @score(:weigh, value), @score(:trust, value))
  lowest = min(count, min(weigh, trust))
  Winners { count: count == lowest, weigh: weigh == lowest, trust: trust == lowest }
}

// Two sheets that differ only in criteria weighted at zero have the same scores and winners.
pub proof fn zero_weight_has_no_influence(
  a: Contest,
  a_value: UnitValue,
  b: Contest,
  b_value: UnitValue,
) {
  require a.weights == b.weights
  require every method: Method {
    every criterion: Criterion {
      a.weights.get(criterion) == 0
        or a.measure(method, criterion, a_value) == b.measure(method, criterion, b_value)
    }
  }

  claim every method: Method { a.score(method, a_value) == b.score(method, b_value) }
  claim a.winners(a_value) == b.winners(b_value)
}

// The crew is never sent the slow way for nothing, as long as minutes have any weight.
pub proof fn wasted_time_never_wins(
  contest: Contest,
  value: UnitValue,
  slow: Method,
  quick: Method,
) {
  spec (worse, better) = (contest.estimates.get(slow), contest.estimates.get(quick))

  require contest.weights.minutes > 0 and worse.minutes > better.minutes
  require worse.pieces_at_risk >= better.pieces_at_risk
  require worse.packs_opened >= better.packs_opened

  claim not contest.winners(value).has(slow)
}

// A dearer part is never given a less accurate method than a cheaper one in the same kind of bin.
pub proof fn dearer_is_never_sloppier(
  contest: Contest,
  cheap: UnitValue,
  for_cheap: Method,
  dear: UnitValue,
  for_dear: Method,
) {
  require contest.weights.money > 0 and cheap < dear
  require contest.winners(cheap).has(for_cheap) and contest.winners(dear).has(for_dear)
  claim contest.estimates.get(for_dear).pieces_at_risk
    <= contest.estimates.get(for_cheap).pieces_at_risk

  spec extra_risk = contest.estimates.get(for_dear).pieces_at_risk.units
    - contest.estimates.get(for_cheap).pieces_at_risk.units
  spec cheap_gap = contest.score(for_dear, cheap).units - contest.score(for_cheap, cheap).units
  spec dear_gap = contest.score(for_dear, dear).units - contest.score(for_cheap, dear).units
  prove dear_gap <= 0 <= cheap_gap

  // If the dear part's method were the riskier, the rise in value would only have set it back.
  prove dear_gap - cheap_gap == extra_risk * contest.weights.money * (dear.units - cheap.units)
}

// However dear the part, rounding only decides between methods that are within six seconds' work
// of each other. An error rate with two decimals can add a thousandth of a piece to that.
pub proof fn rounding_only_decides_near_ties(
  bin: Bin,
  rates: Assumptions,
  weights: Weights,
  winner: Method,
  other: Method,
) {
  require Contest { estimates: Estimates(bin, rates), weights }.winners(bin.unit_value).has(winner)

  claim unrounded_score(winner, bin, rates, weights)
    <= unrounded_score(other, bin, rates, weights) + leeway(bin, rates, weights)

  rounding_adds_little(winner, bin, rates, weights)
  rounding_adds_little(other, bin, rates, weights)
}

// A point is cut into this many parts, so that an unrounded score is a whole number of them.
const fine_point = 30_000_000

spec fn unrounded_score(method: Method, bin: Bin, rates: Assumptions, weights: Weights) -> Int {
  work = method.work(bin, rates)
  fine_point / 6000 * exact_time(work, rates) * weights.minutes
    + fine_point / 10_000_000 * exact_error(work, rates) * bin.unit_value.units * weights.money
    + fine_point * work.packs_opened * weights.packs
}

spec fn leeway(bin: Bin, rates: Assumptions, weights: Weights) -> Int {
  six_seconds = fine_point / 10 * weights.minutes
  thousandth_of_a_piece = fine_point / 1_000_000 * bin.unit_value.units * weights.money
  if has_errors_in_tenths(rates) { six_seconds } else { six_seconds + thousandth_of_a_piece }
}

spec fn has_errors_in_tenths(rates: Assumptions) -> Bool {
  rates.hand_error.units % 10 == 0
    and rates.weighing_error.units % 10 == 0
    and rates.pack_error.units % 10 == 0
}

proof fn rounding_adds_little(method: Method, bin: Bin, rates: Assumptions, weights: Weights) {
  spec contest = Contest { estimates: Estimates(bin, rates), weights }
  spec added = fine_point / 1_000_000 * contest.score(method, bin.unit_value).units
    - unrounded_score(method, bin, rates, weights)

  claim 0 <= added <= leeway(bin, rates, weights)

  spec (work, cost) = (method.work(bin, rates), contest.estimates.get(method))
  spec added_time = 600 * cost.minutes.units - exact_time(work, rates)
  spec added_error = 10 * cost.pieces_at_risk.units - exact_error(work, rates)
  prove 0 <= added_time < 600 and 0 <= added_error < 10
  if has_errors_in_tenths(rates) {
    error_is_in_thousandths(work, rates)
    prove added_error == 0
  }

  prove added
    == fine_point / 6000 * added_time * weights.minutes
      + fine_point / 10_000_000 * added_error * bin.unit_value.units * weights.money
  prove 0 <= added_time * weights.minutes <= 600 * weights.minutes
  prove 0
    <= added_error * bin.unit_value.units * weights.money
    <= 10 * bin.unit_value.units * weights.money
}

proof fn error_is_in_thousandths(work: Work, rates: Assumptions) {
  require has_errors_in_tenths(rates)
  claim exact_error(work, rates) % 10 == 0

  prove exact_error(work, rates)
    == 10 * (
      work.pieces_counted * (rates.hand_error.units / 10)
        + work.pieces_weighed * (rates.weighing_error.units / 10)
        + work.pieces_trusted * (rates.pack_error.units / 10)
    )
}
