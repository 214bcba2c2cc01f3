// Guesses why a cycle has too few dishes to keep each apart. Nothing here is trusted.
//
// Shared out evenly, the servings leave some busy dishes that come once more than the rest. Between
// them, those can have no more in one day than it serves, and one each in a run of `days_apart`
// days. So go round and round the cycle, by single days and whole runs, and add up what they can
// have. If that's less than they need in so many laps, there's no menu.

// A closed tour, which goes round this many times. It has a run from each of its starts.
pub data Tour { starts: List<Int>, laps: Int }

// `served` has the number of servings on each day.
pub fn find_tour(served: [Int], days_apart: Int, dishes: Int) -> Tour? {
  require 0 < days_apart <= served.size, dishes > 0

  (times, busy) = (served.sum() / dishes, served.sum() % dishes)
  strides = try cheapest_strides(served, days_apart, busy, busy * (times + 1))
  tour = strides.tour()

  // With fewer runs, not even the rest can come often enough, which the spacing's caps show.
  if tour.starts.size < times * tour.laps { none } else { tour }
}

// For each day, whether the cheapest way to it ends with a run. Going back from `last` never ends.
type Strides { is_by_run: List<Bool>, days_apart: Int, last: Int }

// Looks for a tour that costs less than nothing, where a day costs its servings, a run costs `busy`
// and each lap pays `need` back (by Bellman and Ford's method).
fn cheapest_strides(served: [Int], days_apart: Int, busy: Int, need: Int) -> Strides? {
  var costs = List.filled(served.size, 0), is_by_run = List.filled(served.size, false)
  var last: Int? = none

  // A pass follows one lap, and only such a tour has more laps than there are days to start one on.
  for _ in 0..days_apart + 2 {
    last = none
    for day in 0..served.size {
      for is_run in [false, true] {
        from = day - if is_run { days_apart } else { 1 }
        start = from.floor_mod(served.size)
        cost = costs[start] + (if is_run { busy } else { served[start] }) - need * Int(from < 0)
        if cost < costs[day] { (costs[day], is_by_run[day], last) = (cost, is_run, day) }
      }
    }

    if last is none { break }
  }

  Strides { is_by_run, days_apart, last: try last }
}

fn Strides.before(self, day: Int) -> Int {
  (day - if @is_by_run[day] { @days_apart } else { 1 }).floor_mod(@is_by_run.size)
}

fn Strides.tour(self) -> Tour {
  var end = @last
  for _ in @is_by_run { end = @before(end) }  // That's far enough back to be on the tour.

  var tour = Tour { starts: [], laps: 0 }, day = end
  loop {
    start = @before(day)
    if @is_by_run[day] { tour.starts.push(start) }
    if start >= day { tour.laps += 1 }
    if start == end { return tour }
    day = start
  }
}
