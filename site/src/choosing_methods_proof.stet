// Says what the best plan is, and proves that the search's picks make one. Nothing here runs.
import ./board { Hours }
import ./choosing_methods { Stop, choose }
import ./knapsack { Options }
import ./knapsack_proof { is_best_from, lowest_from }
import ./methods { Method }

// The plan fits, or else is no slower than the other. And it beats the other, if that fits or is
// as quick.
pub spec fn is_no_worse(stops: [Stop], planned: [Method], other: [Method], hours: Hours?) -> Bool {
  limit = hours else return beats(stops, planned, other, 0)
  (time, other_time) = (time_from(stops, planned, 0), time_from(stops, other, 0))
  (fits(time, limit) or time <= other_time)
    and if fits(other_time, limit) or other_time <= time { beats(stops, planned, other, 0) }
}

// A tenth of a minute is 6 seconds, and a hundredth of an hour is 36.
pub spec fn fits(time: Int, hours: Hours) -> Bool { 6 * time <= 36 * hours.units }

pub spec fn beats(stops: [Stop], planned: [Method], other: [Method], at: Int) -> Bool {
  (score, other_score) = (score_from(stops, planned, at), score_from(stops, other, at))
  score < other_score or (score == other_score and wins_tie(stops, planned, other, at))
}

// The first stop where they differ prefers its planned method.
spec fn wins_tie(stops: [Stop], planned: [Method], other: [Method], at: Int) -> Bool {
  if at < 0 or at >= stops.size or at >= planned.size or at >= other.size { return true }
  if planned[at] != other[at] { return stops[at].prefers(planned[at], other[at]) }
  wins_tie(stops, planned, other, at + 1)
}

// These three add up the stops from `at` onward.
pub spec fn time_from(stops: [Stop], methods: [Method], at: Int) -> Int {
  if at < 0 or at >= stops.size or at >= methods.size { return 0 }
  stops[at].time(methods[at]) + time_from(stops, methods, at + 1)
}

pub spec fn score_from(stops: [Stop], methods: [Method], at: Int) -> Int {
  if at < 0 or at >= stops.size or at >= methods.size { return 0 }
  stops[at].score(methods[at]).units + score_from(stops, methods, at + 1)
}

pub spec fn least_from(stops: [Stop], at: Int) -> Int {
  if at < 0 or at >= stops.size { return 0 }
  stops[at].least_time() + least_from(stops, at + 1)
}

// If the count can be done in time at all, the crew never runs over, however it takes its ties.
pub proof fn crew_never_runs_over(
  stops: [Stop],
  hours: Hours,
  possible: List<Method>,
  taken: [Method],
) {
  spec planned = choose(stops, hours)

  require possible.size == stops.size and fits(time_from(stops, possible, 0), hours)
  require follows_orders(stops, planned, taken)

  claim fits(time_from(stops, taken, 0), hours)
  claim score_from(stops, taken, 0) <= score_from(stops, possible, 0)

  ties_cost_nothing(stops, planned, taken, 0)
}

spec fn follows_orders(stops: [Stop], planned: [Method], taken: [Method]) -> Bool {
  planned.size == stops.size
    and taken.size == stops.size
    and every at, stop in stops { stop.choices(planned[at]).has(taken[at]) }
}

proof fn ties_cost_nothing(stops: [Stop], planned: [Method], taken: [Method], at: Int) {
  require 0 <= at and follows_orders(stops, planned, taken)
  claim time_from(stops, taken, at) <= time_from(stops, planned, at)
  claim score_from(stops, taken, at) == score_from(stops, planned, at)

  if at < stops.size { ties_cost_nothing(stops, planned, taken, at + 1) }
}

pub proof fn favorites_are_best(stops: [Stop], favorites: [Method], other: [Method], at: Int) {
  require 0 <= at and favorites.size == stops.size and other.size == stops.size
  require every i, stop in stops {
    favorites[i] == other[i] or stop.prefers(favorites[i], other[i])
  }

  claim beats(stops, favorites, other, at)

  if at < stops.size { favorites_are_best(stops, favorites, other, at + 1) }
}

// It begins with a quickest method, each one is preferred to those before it, and every method has
// a stand-in there.
pub spec fn is_shortlist(stop: Stop, list: [Method]) -> Bool {
  1 <= list.size <= 3
    and stop.time(list[0]) == stop.least_time()
    and (every i in 1..list.size { stop.prefers(list[i], list[i - 1]) })
    and every method: Method {
      can_replace(stop, list, stand_in(stop, list, method), method)
    }
}

spec fn can_replace(stop: Stop, list: [Method], pick: Int, method: Method) -> Bool {
  0 <= pick < list.size
    and stop.time(list[pick]) <= stop.time(method)
    and not stop.prefers(method, list[pick])
}

spec fn stand_in(stop: Stop, list: [Method], method: Method) -> Int {
  if can_replace(stop, list, 2, method) { return 2 }
  if can_replace(stop, list, 1, method) { 1 } else { 0 }
}

pub spec fn are_options_for(stop: Stop, list: [Method], options: Options) -> Bool {
  is_shortlist(stop, list) and options.all.size == list.size and every i, option in options.all {
    option.delay == stop.time(list[i]) - stop.least_time()
      and option.score == stop.score(list[i]).units
  }
}

spec fn line_up(stops: [Stop], lists: [List<Method>], bins: [Options]) -> Bool {
  lists.size == stops.size
    and bins.size == stops.size
    and every at, stop in stops { are_options_for(stop, lists[at], bins[at]) }
}

pub spec fn is_best_within(
  stops: [Stop],
  planned: [Method],
  other: [Method],
  at: Int,
  spare: Int,
) -> Bool {
  least = least_from(stops, at)
  time_from(stops, planned, at) <= least + spare
    and least <= time_from(stops, other, at)
    and if time_from(stops, other, at) <= least + spare { beats(stops, planned, other, at) }
}

// Replacing each of a plan's methods by its stand-in gives one that the search has tried.
proof fn nothing_is_lower(
  stops: [Stop],
  lists: [List<Method>],
  bins: [Options],
  other: [Method],
  at: Int,
  spare: Int,
) {
  require 0 <= at and line_up(stops, lists, bins) and other.size == stops.size
  claim least_from(stops, at) <= time_from(stops, other, at)
  claim if time_from(stops, other, at) <= least_from(stops, at) + spare {
    lowest_from(bins, at, spare) <= score_from(stops, other, at)
  }

  if at < stops.size {
    spec delay = bins[at].all[stand_in(stops[at], lists[at], other[at])].delay
    nothing_is_lower(stops, lists, bins, other, at + 1, spare - delay)
  }
}

pub proof fn picks_are_best(
  stops: [Stop],
  lists: [List<Method>],
  bins: [Options],
  picks: [u8],
  planned: [Method],
  other: [Method],
  at: Int,
  spare: Int,
) {
  require 0 <= at and line_up(stops, lists, bins) and other.size == stops.size
  require is_best_from(bins, picks, at, spare)
    and planned.size == stops.size
    and picks.size == stops.size
  require every i, method in planned { picks[i] < lists[i].size and method == lists[i][picks[i]] }
  claim score_from(stops, planned, at) == lowest_from(bins, at, spare)
  claim is_best_within(stops, planned, other, at, spare)

  if at < stops.size {
    spec delay = bins[at].all[stand_in(stops[at], lists[at], other[at])].delay
    nothing_is_lower(stops, lists, bins, other, at + 1, spare - delay)
    picks_are_best(
      stops,
      lists,
      bins,
      picks,
      planned,
      other,
      at + 1,
      spare - bins[at].all[picks[at]].delay,
    )
  }
}
