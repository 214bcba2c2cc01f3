// The three methods that settle a problem, for a solve and for a revision alike. Repair finds most
// menus, counting refutes most impossible problems, and the exhaustive search settles the rest.
import random { Rng }
import ./caps { Cap, caps_of, is_candidate, is_under_all }
import ./guide { Guide }
import ./matrix { Matrix }
import ./problem { Choices, Problem, fills, solves }
import ./relaxation { Relaxation }
import ./repair { Repair }
import ./rounding { rounded_caps }
import ./search { Finding, explore, propagate }
import ./shortage { is_short_of_dishes }
import ./stopping { Stopped, stop_if }

// The work of the first round, in steps of a few nanoseconds. Rounds are measured in work and not
// in time, so that a seed gives the same answer on any machine that's given long enough.
pub const first_round_work = 100_000

pub type Methods {
  pub readonly caps: List<Cap>,
  pub readonly choices: List<Choices>,  // without the dishes that have been ruled out
  pub readonly matrix: Matrix,
  pub guide: Guide,
  repair: Repair,
  relaxation: Relaxation,
}

// The menu hasn't been ruled out.
pub spec fn Methods.allows(self, menu: [Int]) -> Bool { is_candidate(@choices, @caps, menu) }

// Prepares to look for a solution among the dishes on offer, which may be fewer than the problem's
// own choices. Returns none if a first look proves that there's no such solution.
pub fn set_up(
  problem: Problem,
  offered: [Choices],
  edit rng: Rng,
  should_stop: fn() -> Bool,
) -> Methods? {
  claim every menu: [Int] {
    if succeeds and solves(problem, menu) and fills(offered, menu) {
      result is some(methods) and methods.allows(menu)
    }
  }

  caps = all_caps(problem, should_stop)
  stop_if(should_stop)
  var choices = copy offered, guide = Guide(choices, caps, rng.next(), should_stop)
  if propagate(edit choices, caps, edit guide, should_stop) is some(finding) {
    if finding is :no_menu { return none }
    fail Stopped {}
  }

  if is_short_of_dishes(problem, choices, should_stop) { return none }
  matrix = Matrix(choices, caps, should_stop)
  repair = Repair(matrix, caps, rng.next(), should_stop)
  relaxation = Relaxation(matrix, caps, should_stop)
  Methods { caps, choices, matrix, guide, repair, relaxation }
}

// One round, in which each method gets this much work until one of them has an answer.
pub fn Methods.take_turns(edit self, work: Int, should_stop: fn() -> Bool) -> Finding {
  claim identical(@caps, old @caps)
  claim every menu: [Int] {
    if succeeds and (old self).allows(menu) { result is not :no_menu and @allows(menu) }
  }

  if @repair.run(@matrix, @caps, work, should_stop) is some(menu) { return :menu(menu) }
  if @relaxation.run(@matrix, @choices, @caps, work, should_stop) { return :no_menu }
  @guide.work_left = work
  explore(edit @choices, @caps, edit @guide, should_stop)
}

fn all_caps(problem: Problem, should_stop: fn() -> Bool) -> List<Cap> {
  claim every menu: [Int] {
    if succeeds and solves(problem, menu) { is_under_all(result, menu) }
  }

  var caps = List<Cap>()
  for rule in problem.rules { caps.append(caps_of(rule, should_stop)) }

  var rounded = List<Cap>()
  for cap in caps {
    stop_if(should_stop)
    rounded.append(rounded_caps(cap))
  }

  caps + rounded
}
