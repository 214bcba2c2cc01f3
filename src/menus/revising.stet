// Carries a menu that's in use to the reviser, and its answer back.
part of menus

// Each part of the reviser asks `should_stop` for itself, so once that's true it has to stay true.
fn Plan.find_revision(
  self,
  rows: [Serving],
  seed: u64,
  should_stop: fn() -> Bool,
) -> RevisionOutcome {
  in_use = rows.filter(row => not row.dish.is_empty())
  if @check(in_use) is :valid {
    menu = in_order(@layout.calendar.places, in_use)
    return :revised(Revision { menu, changes: [], new_servings: 0, is_fewest: true })
  }

  whole = Problem { choices: @layout.choices, rules: @rules.map(named => named.rule) }
  former = former_dishes(@layout, in_use, should_stop) catch _ { return :out_of_time }
  seats = seats_of(@layout, rows, former)
  choices = seated_choices(@layout, seats, should_stop) catch _ { return :out_of_time }
  task = Task { problem: Problem { choices, rules: whole.rules }, former, cycle: @cycle() }
  progress = reviser.revise(task, seed, should_stop)
  if progress.is_impossible {
    var rng = random.new(seed)
    clash = solver.find_clash(whole, progress.rounds + 1, edit rng, should_stop)
    return :impossible(Clash {
      rules: clash.rules.map(index => @rules[index].name),
      needed: clash.needed.map(index => @rules[index].name),
      is_minimal: clash.is_minimal,
    })
  }

  best = progress.best else return :out_of_time
  menu = @servings(best)
  :revised(Revision {
    menu,
    changes: changes_between(in_use, menu),
    new_servings: count_new(former, best),
    is_fewest: progress.is_fewest(former),
  })
}
