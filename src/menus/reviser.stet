// Solves a problem with as few new servings as it can.
import random
import ./budget { explore_within, floor_under }
import ./checker { is_solution }
import ./methods { Methods, first_round_work, set_up }
import ./novelty { Former, count_new, new_in }
import ./problem { Choices, Problem, fills, solves }
import ./scout { Scout }
import ./stopping { stop_if }
import ./trimming { Trimming }
import ./variety { Cycle, vary_among }

// The best menu so far, and what's been proved about all of them.
pub data Progress {
  best: List<Int>? = none,
  unvaried: List<Int>? = none,  // The best menu as it was found, which is a seated one.
  least: Int = 0,               // No seated menu has fewer new servings.
  is_impossible: Bool = false,
}

// The search keeps to the seated choices, and only variety may use the problem's others.
pub data Task { problem: Problem, seated: List<Choices>, former: Former, cycle: Cycle }

pub spec fn is_seated_solution(task: Task, menu: [Int]) -> Bool {
  solves(task.problem, menu) and fills(task.seated, menu)
}

pub spec fn Progress.is_true_of(self, task: Task) -> Bool {
  (if @best is some(menu) { solves(task.problem, menu) }) and every menu: [Int] {
    if is_seated_solution(task, menu) { not @is_impossible and @least <= new_in(task.former, menu) }
  }
}

// Goes on until the best menu has the least new servings, there's no menu, or it's told to stop.
pub fn revise(task: Task, seed: u64, should_stop: fn() -> Bool) -> Progress {
  claim result.is_true_of(task)

  var progress = Progress {}
  progress.advance(task, seed, should_stop) catch _ {}
  progress
}

// Each round closes in from both sides. Trimming finds better menus, and the search within a budget
// raises the least that any can have. Until there's a menu, the methods of a solve take turns too.
fn Progress.advance(edit self, task: Task, seed: u64, should_stop: fn() -> Bool) {
  proved require @is_true_of(task)
  claim @is_true_of(task)

  var rng = random.new(seed)
  var methods = set_up(task.problem, task.seated, edit rng, should_stop) else {
    @is_impossible = true
    return
  }

  var scout = Scout(methods.caps), affordable = copy methods.choices
  @least = floor_under(
    task.former,
    affordable,
    methods.caps,
    edit methods.guide,
    edit scout,
    should_stop,
  ).least
  var trimming = Trimming(methods.matrix, methods.caps, task.former, none, rng.next(), should_stop)
  var work = first_round_work
  while not @is_fewest(task.former) {
    invariant @is_true_of(task) and allows_all(task, methods) and has_all(task, affordable, @least)

    stop_if(should_stop)
    if trimming.run(methods.matrix, methods.caps, @least, work, should_stop) is some(menu) {
      @accept(menu, task, methods, should_stop)
    } else if @best is not none {
      // It may be stuck, or be behind a menu that another method found.
      trimming =
        Trimming(methods.matrix, methods.caps, task.former, @unvaried, rng.next(), should_stop)
    }

    if @best is none {
      match methods.take_turns(work, should_stop) {
        :menu(menu) => @accept(menu, task, methods, should_stop)
        :no_menu => @is_impossible = true
        :undecided => {}
      }

      if @is_impossible { return }
    }

    methods.guide.work_left = work
    while methods.guide.work_left > 0 and not @is_fewest(task.former) {
      // No seated menu has fewer than the least, so if none has that many, it goes up by one.
      invariant @is_true_of(task)
        and allows_all(task, methods)
        and has_all(task, affordable, @least)

      match explore_within(
        task.former,
        @least,
        edit affordable,
        methods.caps,
        edit methods.guide,
        edit scout,
        should_stop,
      ) {
        :menu(menu) => @accept(menu, task, methods, should_stop)
        :no_menu => (@least, affordable) = (@least + 1, copy methods.choices)
        :undecided => break
      }
    }

    work *= 2
  }
}

spec fn allows_all(task: Task, methods: Methods) -> Bool {
  every menu: [Int] {
    if is_seated_solution(task, menu) { methods.allows(menu) }
  }
}

// The choices leave out no seated solution that is within the budget.
spec fn has_all(task: Task, choices: [Choices], budget: Int) -> Bool {
  every menu: [Int] {
    if is_seated_solution(task, menu) and new_in(task.former, menu) <= budget {
      fills(choices, menu)
    }
  }
}

pub fn Progress.is_fewest(self, former: Former) -> Bool {
  @best is some(menu) and count_new(former, menu) <= @least
}

// Keeps the menu if it's the best so far. It's varied at once, since there may be no time later.
fn Progress.accept(
  edit self,
  menu: [Int],
  task: Task,
  methods: Methods,
  should_stop: fn() -> Bool,
) {
  claim identical(@best, old @best) or (@best is some(best) and solves(task.problem, best))

  if @best is some(best) and count_new(task.former, best) <= count_new(task.former, menu) { return }
  varied = vary_among(
    (slot, dish) => task.replacements(slot, dish),
    methods.caps,
    methods.guide.bundles,
    task.cycle,
    menu,
    should_stop,
  )
  if not is_solution(task.problem, varied) {
    panic("a menu that's under every cap keeps every rule")
  }

  (@best, @unvaried) = (varied, copy menu)
}

// A former dish may only give way to another, so that variety never costs a new serving.
fn Task.replacements(self, slot: Int, dish: Int) -> Choices {
  (choices, former) = (@problem.choices[slot], @former[slot])
  if former.has(dish) { Frozen.of(former.filter(each => choices.value.has(each))) } else { choices }
}
