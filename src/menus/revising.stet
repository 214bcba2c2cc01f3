// Carries a menu that's in use to the reviser, and its answer back.
part of menus

// What to revise, once it has been found to have no mistakes.
type Request {
  rows: List<Serving>,         // as they were given
  in_use: List<Serving>,       // without the gaps
  days: ProofOnly<List<Day>>,  // the kept days, as they were given
  kept: List<Day>,             // in order, once each
  on_kept_days: List<Serving>,
  names: List<Text>,  // of the plan's rules, and then of the kept days
}

fn Plan.request(self, rows: [Serving], days: [Day]) -> Request {
  claim if succeeds {
    is_request_for(self, result) and result.in_use == servings_in(rows) and result.days == days
  }

  check_days(days, @layout.calendar.days, "the list of kept days")
  is_kept = Set.of(days)
  in_use = rows.filter(row => not row.dish.is_empty())
  on_kept_days = in_use.filter(serving => is_kept.has(serving.day))
  faults = @faults(@layout.calendar.places.filter(place => is_kept.has(place.day)), on_kept_days)
  if not faults.is_empty() {
    fail Mistake { message: "a kept day doesn't fill its meals properly: {faults.join("; ")}" }
  }

  kept = is_kept.keys().sorted()
  names = @rules.map(named => named.name) + kept.map(day => "Day {day} is kept")
  check_names_differ(names)
  Request { rows, in_use, days: proof_only(days), kept, on_kept_days, names }
}

// Once `should_stop` is true it has to stay true, as a Latch does.
fn Plan.find_revision(
  self,
  request: Request,
  seed: u64,
  should_stop: fn() -> Bool,
) -> RevisionOutcome {
  proved require is_request_for(self, request)
  claim if is_valid_menu(@description, request.in_use) {
    result is :revised(revision) and is_permutation(revision.menu, request.in_use)
  }

  claim if result is :revised(revision) {
    is_true_revision(@description, request.in_use, request.days, revision)
  }

  claim if result is :impossible(clash) {
    is_revision_clash(@description, request.in_use, request.days, clash)
  }

  if @check(request.in_use) is :valid {
    menu = in_order(@layout.calendar.places, request.in_use)
    return :revised(Revision { menu, changes: [], new_servings: 0, is_fewest: true })
  }

  task = @task(request, should_stop) catch _ { return :out_of_time }
  progress = reviser.revise(task, seed, should_stop)
  if progress.is_impossible {
    // Seats are only harmless under all of the rules, so the clash is narrowed without them.
    proof seats_are_not_to_blame(self, request, task)
    clash = solver.name_clash(task.problem, seed, should_stop)
    named = Clash {
      rules: clash.rules.map(index => request.names[index]),
      needed: clash.needed.map(index => request.names[index]),
      is_minimal: clash.is_minimal,
    }

    proof revision_clash_is_real(self, request, task.problem, clash, named)
    return :impossible(named)
  }

  best = progress.best else return :out_of_time
  menu = @servings(best)
  proof solution_is_revision(self, request, task, best, menu)
  proof least_is_real(self, request, task, progress.least)
  :revised(Revision {
    menu,
    changes: changes_between(request.in_use, menu),
    new_servings: count_new(task.former, best),
    is_fewest: progress.is_fewest(task.former),
  })
}

fn Plan.task(self, request: Request, should_stop: fn() -> Bool) -> Task {
  proved require is_request_for(self, request)
  claim if succeeds { is_task_for(self, request, result) }

  var days = List<Rule>()
  for at, day in request.kept {
    invariant days.size == at and every done, rule in days {
      translates_day(@layout, rule, request.in_use, request.kept[done])
    }

    stop_if(should_stop)
    rule = @layout.kept_day(day, request.on_kept_days)
    proof day_is_translated(self, request, rule, day)
    days.push(rule)
  }

  rules = @rules.map(named => named.rule) + days

  former = former_dishes(@layout, request.in_use, should_stop)
  seats = seats_of(@layout, request.rows, former)
  seated = seated_choices(@layout, seats, should_stop)
  task = Task {
    problem: Problem { choices: @layout.choices, rules },
    seated,
    former,
    cycle: @cycle(),
  }

  proof task_has_every_revision(self, request, task, seats)
  task
}
