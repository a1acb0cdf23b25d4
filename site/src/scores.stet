// The weighted comparison. A score counts what a method costs, so the lowest one wins.
import ./bin { UnitValue }
import ./estimates { Estimates }
import ./methods { Method }

pub table Criterion | title: Str      | unit: Str {
  minutes           | "Minutes spent" | "minute"
  money             | "Money at risk" | "dollar"
  packs             | "Packs opened"  | "pack"
}

// A weight is the points that one minute, dollar or pack costs. Figures aren't scaled against the
// other columns first, since that would cancel the unit value out of the money at risk.
pub type Weight = Int where 0 <= it <= 10
pub data Weights { minutes: Weight = 4, money: Weight = 5, packs: Weight = 2 }

pub fn Weights.get(self, criterion: Criterion) -> Weight {
  match criterion {
    :minutes => @minutes
    :money => @money
    :packs => @packs
  }
}

pub fn Weights.set(edit self, criterion: Criterion, weight: Weight) {
  claim every other: Criterion {
    @get(other) == if other == criterion { weight } else { (old self).get(other) }
  }

  match criterion {
    :minutes => @minutes = weight
    :money => @money = weight
    :packs => @packs = weight
  }
}

// Six places hold thousandths of a piece times tenths of a cent, so nothing here is rounded.
pub type Figure = Decimal(6)

// A figure, or a sum of them, with the room that an aisle needs. Ten of the dearest bins would
// overflow a Figure, and a Decimal can't be any wider.
pub type Millionths = distinct i128

pub fn Figure.millionths(self) -> Millionths {
  claim i128(result) == @units

  Millionths(@units)
}

// All that the winner depends on, apart from the unit value.
pub data Contest { estimates: Estimates, weights: Weights }

// Returns the method's minutes, dollars or packs, before they're weighted.
pub fn Contest.measure(self, method: Method, criterion: Criterion, value: UnitValue) -> Figure {
  spec cost = @estimates.get(method)

  claim if criterion == :minutes { result.units == 100_000 * cost.minutes.units }
  claim if criterion == :money { result.units == cost.pieces_at_risk.units * value.units }
  claim if criterion == :packs { result.units == 1_000_000 * cost.packs_opened }

  estimate = @estimates.get(method)
  match criterion {
    :minutes => Figure.units(estimate.minutes.units * 100_000)
    :money => Figure.units(estimate.pieces_at_risk.units * value.units)
    :packs => Figure(estimate.packs_opened)
  }
}

pub fn Contest.part(self, method: Method, criterion: Criterion, value: UnitValue) -> Figure {
  claim if @weights.get(criterion) == 0 { result == 0 }
  claim result.units == @measure(method, criterion, value).units * @weights.get(criterion)

  @measure(method, criterion, value) * @weights.get(criterion)
}

pub fn Contest.score(self, method: Method, value: UnitValue) -> Figure {
  claim result.units == Criterion.all.sum(criterion => @part(method, criterion, value).units)

  // The same sum in full, so that no weight can be paired with another criterion's figure.
  claim result.units
    == 100_000 * @estimates.get(method).minutes.units * @weights.minutes
      + @estimates.get(method).pieces_at_risk.units * value.units * @weights.money
      + 1_000_000 * @estimates.get(method).packs_opened * @weights.packs

  @part(method, :minutes, value) + @part(method, :money, value) + @part(method, :packs, value)
}

pub data Scores { count: Figure, weigh: Figure, trust: Figure }

pub fn Contest.scores(self, value: UnitValue) -> Scores {
  Scores {
    count: @score(:count, value),
    weigh: @score(:weigh, value),
    trust: @score(:trust, value),
  }
}

pub fn Scores.lowest(self) -> Figure { min(@count, min(@weigh, @trust)) }

// The methods that share the lowest score. More than one is a tie.
pub data Winners { count: Bool = false, weigh: Bool = false, trust: Bool = false }

pub fn Winners.has(self, method: Method) -> Bool {
  match method {
    :count => @count
    :weigh => @weigh
    :trust => @trust
  }
}

pub fn Winners.methods(self) -> List<Method> {
  claim every method: Method { result.has(method) == @has(method) }

  Method.all.filter(method => @has(method))
}

pub fn Winners.is_tie(self) -> Bool {
  claim result == any a: Method {
    any b: Method { a != b and @has(a) and @has(b) }
  }

  @methods().size > 1
}

pub fn Winners.sole(self) -> Method? {
  claim every method: Method { (result == method) == (@has(method) and not @is_tie()) }

  if @is_tie() { none } else { @methods().first() }
}

pub fn Contest.winners(self, value: UnitValue) -> Winners {
  // A method wins exactly when no other beats it, so a tie is never broken.
  claim every method: Method {
    result.has(method) == every other: Method { @score(method, value) <= @score(other, value) }
  }

  claim any method: Method { result.has(method) }

  scores = @scores(value)
  lowest = scores.lowest()
  Winners {
    count: scores.count == lowest,
    weigh: scores.weigh == lowest,
    trust: scores.trust == lowest,
  }
}

// Two sheets that differ only in criteria weighted at zero have the same scores and winners.
pub proof fn zero_weight_has_no_influence(
  a: Contest,
  a_value: UnitValue,
  b: Contest,
  b_value: UnitValue,
) {
  require a.weights == b.weights
  require every method: Method {
    every criterion: Criterion {
      a.weights.get(criterion) == 0
        or a.measure(method, criterion, a_value) == b.measure(method, criterion, b_value)
    }
  }

  claim every method: Method { a.score(method, a_value) == b.score(method, b_value) }
  claim a.winners(a_value) == b.winners(b_value)
}

// The crew is never sent the slow way for nothing, as long as minutes have any weight.
pub proof fn wasted_time_never_wins(
  contest: Contest,
  value: UnitValue,
  slow: Method,
  quick: Method,
) {
  spec (worse, better) = (contest.estimates.get(slow), contest.estimates.get(quick))

  require contest.weights.minutes > 0 and worse.minutes > better.minutes
  require worse.pieces_at_risk >= better.pieces_at_risk
  require worse.packs_opened >= better.packs_opened

  claim not contest.winners(value).has(slow)
}

// A dearer part is never given a less accurate method than a cheaper one in the same kind of bin.
pub proof fn dearer_is_never_sloppier(
  contest: Contest,
  cheap: UnitValue,
  for_cheap: Method,
  dear: UnitValue,
  for_dear: Method,
) {
  require contest.weights.money > 0 and cheap < dear
  require contest.winners(cheap).has(for_cheap) and contest.winners(dear).has(for_dear)
  claim contest.estimates.get(for_dear).pieces_at_risk
    <= contest.estimates.get(for_cheap).pieces_at_risk

  spec extra_risk = contest.estimates.get(for_dear).pieces_at_risk.units
    - contest.estimates.get(for_cheap).pieces_at_risk.units
  spec cheap_gap = contest.score(for_dear, cheap).units - contest.score(for_cheap, cheap).units
  spec dear_gap = contest.score(for_dear, dear).units - contest.score(for_cheap, dear).units

  // Each method wins at its own value.
  prove dear_gap <= 0 <= cheap_gap

  // If the dear part's method were the riskier, the rise in value would only have set it back.
  prove dear_gap - cheap_gap == extra_risk * contest.weights.money * (dear.units - cheap.units)
}
