// Gives each bin one method, so that the whole count fits the crew's hours.
import ./board { Board, Hours, Sheet }
import ./knapsack { Option, Options }
import ./methods { Method }
import ./scores { Contest, Winners }
import ./walking

// A bin on the crew's walk.
pub data Stop { sheet: Sheet, contest: Contest }

pub fn stops_on(board: Board) -> List<Stop> {
  walking.in_order(board.sheets).map(sheet => Stop { sheet, contest: board.contest(sheet.bin) })
}

// Times here are in tenths of a minute, of which a hundredth of an hour has six.
pub fn time_in(hours: Hours) -> Int { hours.units * 6 }

pub fn Stop.time(self, method: Method) -> Int { @contest.estimates.get(method).minutes.units }

pub fn Stop.score(self, method: Method) -> Int {
  @contest.score(method, @sheet.bin.unit_value).units
}

pub fn Stop.stamp(self) -> Winners { @contest.winners(@sheet.bin.unit_value) }

fn Stop.least_time(self) -> Int { min(@time(:count), min(@time(:weigh), @time(:trust))) }

// Between equal plans, a bin gets its lower score, then its slower method, then the leftmost.
fn Stop.prefers(self, a: Method, b: Method) -> Bool {
  if @score(a) != @score(b) { return @score(a) < @score(b) }
  if @time(a) != @time(b) { return @time(a) > @time(b) }
  Int(a) < Int(b)
}

// The method that a bin gets when there's no limit.
fn Stop.favorite(self) -> Method {
  better: Method = if @prefers(:count, :weigh) { :count } else { :weigh }
  if @prefers(better, :trust) { better } else { :trust }
}

// The methods that a plan could give this bin, from the quickest to the favorite. It leaves out any
// that a preferred one could replace without taking longer.
fn Stop.shortlist(self) -> List<Method> {
  Method.all
    .filter(
      method => not Method.all.any(
        other => @time(other) <= @time(method) and @prefers(other, method)
      )
    )
    .sorted_by(method => @time(method))
}

fn Stop.options(self) -> Options {
  Options {
    all: @shortlist()
      .map(method => Option { delay: @time(method) - @least_time(), score: @score(method) }),
  }
}

// Returns a method for each stop. If no plan fits, it's the best of those that take the least time.
pub fn choose(stops: [Stop], hours: Hours?) -> List<Method> {
  favorites = stops.map(stop => stop.favorite())
  limit = time_in(hours else return favorites)
  if stops.sum(stop => stop.time(stop.favorite())) <= limit { return favorites }

  spare = max(limit - stops.sum(stop => stop.least_time()), 0)
  picks = knapsack.solve(stops.map(stop => stop.options()), spare)
  List.filled_by(stops.size, at => stops[at].shortlist()[picks[at]])
}

// The crew may take the planned method, or any other that scores the same and is no slower.
pub fn Stop.choices(self, planned: Method) -> Winners {
  Winners {
    count: @is_as_good(:count, planned),
    weigh: @is_as_good(:weigh, planned),
    trust: @is_as_good(:trust, planned),
  }
}

fn Stop.is_as_good(self, other: Method, planned: Method) -> Bool {
  @time(other) <= @time(planned) and @score(other) == @score(planned)
}
