// Gives each bin one method, so that the whole count fits the crew's hours.
import ./board { Board, Hours, Sheet }
import ./choosing_methods_proof {
  are_options_for, beats, favorites_are_best, is_best_within, is_no_worse, is_shortlist, least_from,
  picks_are_best, time_from,
}
import ./knapsack { Option, Options }
import ./methods { Method }
import ./scores { Contest, Figure, Winners }
import ./walking

// A bin on the crew's walk.
pub data Stop { sheet: Sheet, contest: Contest }

pub fn stops_on(board: Board) -> List<Stop> {
  // Every bin is there once, with the figures that its own sheet has.
  claim is_permutation(result.map(stop => stop.sheet), board.sheets)
  claim every stop in result { stop.contest == board.contest(stop.sheet.bin) }

  walking.in_order(board.sheets).map(sheet => Stop { sheet, contest: board.contest(sheet.bin) })
}

// Times here are in tenths of a minute, of which a hundredth of an hour has six.
pub fn time_in(hours: Hours) -> Int { hours.units * 6 }

pub fn Stop.time(self, method: Method) -> Int { @contest.estimates.get(method).minutes.units }

pub fn Stop.score(self, method: Method) -> Figure { @contest.score(method, @sheet.bin.unit_value) }

pub fn Stop.stamp(self) -> Winners { @contest.winners(@sheet.bin.unit_value) }

pub fn Stop.least_time(self) -> Int { min(@time(:count), min(@time(:weigh), @time(:trust))) }

// Between equal plans, a bin gets its lower score, then its slower method, then the leftmost.
pub fn Stop.prefers(self, a: Method, b: Method) -> Bool {
  if @score(a) != @score(b) { return @score(a) < @score(b) }
  if @time(a) != @time(b) { return @time(a) > @time(b) }
  Int(a) < Int(b)
}

// The method that a bin gets when there's no limit.
fn Stop.favorite(self) -> Method {
  claim every other: Method { other == result or @prefers(result, other) }
  claim @choices(result) == @stamp()

  better: Method = if @prefers(:count, :weigh) { :count } else { :weigh }
  if @prefers(better, :trust) { better } else { :trust }
}

// The methods that a plan could give this bin, from the quickest to the favorite. It leaves out any
// that a preferred one could replace without taking longer.
fn Stop.shortlist(self) -> List<Method> {
  claim is_shortlist(self, result)

  Method.all
    .filter(
      method => not Method.all.any(
        other => @time(other) <= @time(method) and @prefers(other, method)
      )
    )
    .sorted_by(method => @time(method))
}

fn Stop.options(self, shortlist: [Method]) -> Options {
  proved require is_shortlist(self, shortlist)
  claim are_options_for(self, shortlist, result)

  Options {
    all: shortlist.map(method => Option {
      delay: @time(method) - @least_time(),
      score: @score(method).units,
    }),
  }
}

// Returns a method for each stop. If no plan fits, it's the best of those that take the least time.
pub fn choose(stops: [Stop], hours: Hours?) -> List<Method> {
  claim result.size == stops.size
  claim every other: List<Method> {
    if other.size == stops.size { is_no_worse(stops, result, other, hours) }
  }

  // With no limit, every row reads as its stamp does.
  claim if hours is none {
    every at, stop in stops { stop.choices(result[at]) == stop.stamp() }
  }

  favorites = stops.map(stop => stop.favorite())
  var wanted = 0, least = 0
  for at in reverse 0..stops.size {
    invariant wanted == time_from(stops, favorites, at) and least == least_from(stops, at)

    wanted += stops[at].time(favorites[at])
    least += stops[at].least_time()
  }

  if hours is some(limit) and wanted > time_in(limit) {
    return best_within(stops, max(time_in(limit) - least, 0))
  }

  prove every other: List<Method> {
    if other.size == stops.size { beats(stops, favorites, other, 0) }
  } by {
    if other.size == stops.size { favorites_are_best(stops, favorites, other, 0) }
  }

  favorites
}

// The best plan that takes at most `spare` longer than the quickest.
fn best_within(stops: [Stop], spare: Size) -> List<Method> {
  claim result.size == stops.size
  claim every other: List<Method> {
    if other.size == stops.size { is_best_within(stops, result, other, 0, spare) }
  }

  shortlists = stops.map(stop => stop.shortlist())
  bins = List.filled_by(stops.size, at => stops[at].options(shortlists[at]))
  picks = knapsack.solve(bins, spare)
  planned = List.filled_by(stops.size, at => shortlists[at][picks[at]])

  prove every other: List<Method> {
    if other.size == stops.size { is_best_within(stops, planned, other, 0, spare) }
  } by {
    if other.size == stops.size {
      picks_are_best(stops, shortlists, bins, picks, planned, other, 0, spare)
    }
  }

  planned
}

// The crew may take the planned method, or any other that scores the same and is no slower. They're
// the winners of the plan, and under a limit may not be the ones that are stamped.
pub fn Stop.choices(self, planned: Method) -> Winners {
  claim every method: Method {
    result.has(method) == (@score(method) == @score(planned) and @time(method) <= @time(planned))
  }

  Winners {
    count: @is_as_good(:count, planned),
    weigh: @is_as_good(:weigh, planned),
    trust: @is_as_good(:trust, planned),
  }
}

fn Stop.is_as_good(self, other: Method, planned: Method) -> Bool {
  @time(other) <= @time(planned) and @score(other) == @score(planned)
}
