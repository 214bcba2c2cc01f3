// Solves a problem, or names the rules that make it impossible.
import random { Rng }
import ./checker { is_solution }
import ./methods { first_round_work, set_up }
import ./problem { Problem, Rule, fills, keeps, solves }
import ./search { Finding }

pub type Outcome = solved(List<Int>) | impossible(Clash) | out_of_time

// Positions in a problem's rules. Leaving out a needed one allows a menu, and the clash is minimal
// if they're all needed.
pub data Clash { rules: List<Int>, needed: List<Int>, is_minimal: Bool }

// No menu keeps all of these rules, even if the problem's other rules are dropped.
pub spec fn cannot_all_be_kept(problem: Problem, rules: [Int]) -> Bool {
  (every index in rules { 0 <= index < problem.rules.size }) and every menu: [Int] {
    not (fills(problem.choices, menu)
      and every index in rules { keeps(problem.rules[index], menu) })
  }
}

// Each needed rule is one of the rules, and some menu keeps the others.
pub spec fn are_needed_in(problem: Problem, clash: Clash) -> Bool {
  every left_out in clash.needed {
    clash.rules.has(left_out) and can_keep_others(problem, clash.rules, left_out)
  }
}

spec fn can_keep_others(problem: Problem, rules: [Int], left_out: Int) -> Bool {
  any menu: [Int] { keeps_others(problem, rules, left_out, menu) }
}

pub spec fn keeps_others(problem: Problem, rules: [Int], left_out: Int, menu: [Int]) -> Bool {
  fills(problem.choices, menu) and every index in rules {
    0 <= index < problem.rules.size and (index == left_out or keeps(problem.rules[index], menu))
  }
}

pub fn solve(problem: Problem, seed: u64, should_stop: fn() -> Bool) -> Outcome {
  claim if result is :solved(menu) { solves(problem, menu) }
  claim if result is :impossible(clash) { cannot_all_be_kept(problem, clash.rules) }
  claim if result is :impossible(clash) { are_needed_in(problem, clash) }

  var rng = random.new(seed)
  (finding, rounds) = decide(problem, none, edit rng, should_stop) catch _ { return :out_of_time }
  match finding {
    :menu(menu) => :solved(menu)
    :no_menu => :impossible(narrow_clash(problem, rounds + 1, edit rng, should_stop))
    :undecided => :out_of_time
  }
}

// Names the clash in a problem that was refuted in some other way. It's refuted here again, to
// learn how much work that takes. With too little, every try at dropping a rule would be wasted.
pub fn name_clash(problem: Problem, seed: u64, should_stop: fn() -> Bool) -> Clash {
  proved require every menu: [Int] { not solves(problem, menu) }
  claim cannot_all_be_kept(problem, result.rules)
  claim are_needed_in(problem, result)

  if solve(problem, seed, should_stop) is :impossible(clash) { return clash }
  Clash { rules: List.filled_by(problem.rules.size, index => index), needed: [], is_minimal: false }
}

// The methods take turns, and each round is twice as long as the last. Returns the finding, and how
// many rounds it took. If it's stopped, it either fails or is undecided.
fn decide(
  problem: Problem,
  max_rounds: Int?,
  edit rng: Rng,
  should_stop: fn() -> Bool,
) -> (Finding, Int) {
  claim if succeeds and result.0 is :menu(menu) { solves(problem, menu) }
  claim if succeeds and result.0 is :no_menu {
    every menu: [Int] { not solves(problem, menu) }
  }

  var methods = set_up(problem, problem.choices, edit rng, should_stop) else return (:no_menu, 0)
  var rounds = 0, work = first_round_work
  while rounds != max_rounds and not should_stop() {
    invariant every menu: [Int] {
      if solves(problem, menu) { methods.allows(menu) }
    }

    rounds += 1
    finding = methods.take_turns(work, should_stop)
    if finding is :menu(menu) and not is_solution(problem, menu) {
      panic("a menu that's under every cap keeps every rule")
    }

    if finding is not :undecided { return (finding, rounds) }
    work *= 2
  }

  (:undecided, rounds)
}

// Drops rules from an impossible problem for as long as it's still proved impossible. The largest
// go first, since the later tries are quicker without them, and the groups grow while they succeed.
// A rule that's hard to settle is tried again at the end, with more work.
fn narrow_clash(
  problem: Problem,
  first_rounds: Int,
  edit rng: Rng,
  should_stop: fn() -> Bool,
) -> Clash {
  proved require every menu: [Int] { not solves(problem, menu) }
  claim cannot_all_be_kept(problem, result.rules)
  claim are_needed_in(problem, result)

  var rules = List.filled_by(problem.rules.size, index => index), rounds = first_rounds
  var untried = rules.sorted_by(index => -size_of(problem.rules[index])), unsettled = List<Int>()
  var group_size = 1, needed = List<Int>()
  while not untried.is_empty() and not should_stop() {
    invariant cannot_all_be_kept(problem, rules)

    // A rule stays needed as the list shrinks, since its menu keeps whichever others are left.
    invariant every index in needed { can_keep_others(problem, rules, index) }

    group = copy untried.first_items(group_size)
    rest = rules.filter(index => not group.has(index))
    smaller = Problem {
      choices: copy problem.choices,
      rules: rest.map(index => problem.rules[index]),
    }

    (finding, _) = decide(smaller, rounds, edit rng, should_stop) catch _ { break }
    if finding is :no_menu {
      rules = rest
      untried.remove_range(0, group.size)
      group_size = group.size * 2
    } else if group.size > 1 {
      group_size = group.size / 2
    } else {
      if finding is :menu(menu) { needed.push(group[0]) }
      if finding is :undecided { unsettled.push(group[0]) }
      untried.remove_range(0, 1)
    }

    if untried.is_empty() {
      untried = replace(edit unsettled, [])
      rounds += 1
    }
  }

  Clash { rules, needed: rules.filter(index => needed.has(index)), is_minimal: untried.is_empty() }
}

fn size_of(rule: Rule) -> Int {
  rule.requirements.sum(requirement => match requirement {
    :total(total) => total.slots.size
    :spacing(spacing) => spacing.slots.size
  })
}
