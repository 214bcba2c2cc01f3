// Carries a menu that's in use to the reviser, and its answer back.
part of menus

// What to revise, once it has been found to have no mistakes.
type Request {
  rows: List<Serving>,    // as they were given
  in_use: List<Serving>,  // without the gaps
  kept: List<Day>,        // in order, once each
  on_kept_days: List<Serving>,
  names: List<Text>,  // of the plan's rules, and then of the kept days
}

fn Plan.request(self, rows: [Serving], days: [Day]) -> Request {
  check_days(days, @layout.calendar.days, "the list of kept days")
  is_kept = Set.of(days)
  in_use = rows.filter(row => not row.dish.is_empty())
  on_kept_days = in_use.filter(serving => is_kept.has(serving.day))
  faults = @faults(@layout.calendar.places.filter(place => is_kept.has(place.day)), on_kept_days)
  if not faults.is_empty() {
    fail Mistake { message: "a kept day doesn't fill its meals properly: {faults.join("; ")}" }
  }

  kept = is_kept.keys().sorted()
  names = @rules.map(named => named.name) + kept.map(day => "Day {day} is kept")
  check_names_differ(names)
  Request { rows, in_use, kept, on_kept_days, names }
}

// Each part of the reviser asks `should_stop` for itself, so once that's true it has to stay true.
fn Plan.find_revision(
  self,
  request: Request,
  seed: u64,
  should_stop: fn() -> Bool,
) -> RevisionOutcome {
  if @check(request.in_use) is :valid {
    menu = in_order(@layout.calendar.places, request.in_use)
    return :revised(Revision { menu, changes: [], new_servings: 0, is_fewest: true })
  }

  task = @task(request, should_stop) catch _ { return :out_of_time }
  progress = reviser.revise(task, seed, should_stop)
  if progress.is_impossible {
    // Seats are only harmless under all of the rules, so the clash is narrowed without them.
    unseated = Problem { choices: @layout.choices, rules: task.problem.rules }
    var rng = random.new(seed)
    clash = solver.find_clash(unseated, progress.rounds + 1, edit rng, should_stop)
    return :impossible(Clash {
      rules: clash.rules.map(index => request.names[index]),
      needed: clash.needed.map(index => request.names[index]),
      is_minimal: clash.is_minimal,
    })
  }

  best = progress.best else return :out_of_time
  menu = @servings(best)
  :revised(Revision {
    menu,
    changes: changes_between(request.in_use, menu),
    new_servings: count_new(task.former, best),
    is_fewest: progress.is_fewest(task.former),
  })
}

fn Plan.task(self, request: Request, should_stop: fn() -> Bool) -> Task {
  var rules = @rules.map(named => named.rule)
  for day in request.kept {
    stop_if(should_stop)
    rules.push(@layout.kept_day(day, request.on_kept_days))
  }

  former = former_dishes(@layout, request.in_use, should_stop)
  choices = seated_choices(@layout, seats_of(@layout, request.rows, former), should_stop)
  Task { problem: Problem { choices, rules }, former, cycle: @cycle() }
}
