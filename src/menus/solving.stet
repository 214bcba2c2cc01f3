// Carries a plan to the solver, and its answer back.
part of menus

// Once `should_stop` is true it has to stay true, as a Latch does.
fn Plan.find_outcome(self, seed: u64, should_stop: fn() -> Bool) -> Outcome {
  claim if result is :solved(menu) { is_valid_menu(@description, menu) }
  claim if result is :impossible(clash) { is_clash(@description, clash.rules) }
  claim if result is :impossible(clash) { are_needed(@description, clash.needed, clash.rules) }

  whole = Problem { choices: @layout.choices, rules: @rules.map(named => named.rule) }
  match solver.solve(whole, seed, should_stop) {
    :solved(menu) => {
      varied = vary(whole, @cycle(), menu, should_stop)
      servings = @servings(varied)
      proof solution_is_valid(self, whole, varied, servings)
      :solved(servings)
    }
    :impossible(clash) => {
      names = clash.rules.map(index => @rules[index].name)
      proof clash_is_real(self, whole, clash.rules, names)
      needed = clash.needed.map(index => @rules[index].name)
      proof needs_are_real(self, whole, clash, names, needed)
      :impossible(Clash { rules: names, needed, is_minimal: clash.is_minimal })
    }
    :out_of_time => :out_of_time
  }
}

fn Plan.cycle(self) -> Cycle {
  Cycle { days: @layout.calendar.places.map(place => place.day), length: @layout.calendar.days }
}

fn Plan.servings(self, menu: [Int]) -> List<Serving> {
  proved require fills(@layout.choices, menu)
  claim @layout.spells(menu, result)

  List.filled_by(menu.size, slot => {
    place = @layout.calendar.places[slot]
    dish = @layout.kitchen.entries[menu[slot]].name
    Serving { day: place.day, meal: place.meal, course: place.course, dish }
  })
}
