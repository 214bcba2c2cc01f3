import ./calendar { Meal }
import ./kitchen { Dish, Vocabulary }
import ./pantry { Ingredients }

const sample_dishes = `
  {
    "Chili": {"courses": ["main"], "ingredients": {"ragu": 2.5}, "equipment": {"oven": 1.5}},
    "Cod": {"courses": ["main"], "tags": ["fish"], "equipment": {"oven": 0.25}},
    "Apple": {"courses": ["side"]}
  }
  `

// Two days, each with the slots main, main and side.
fn layout_of(dishes: Str) -> Layout {
  kitchen = Kitchen(
    Vocabulary { allergens: [], tags: ["fish"], equipment: ["oven"] },
    json.decode_strict<Ingredients>(`{"beef": {}, "ragu": {"made_of": {"beef": 0.333333}}}`),
    json.decode_strict<Map<Text, Dish>>(dishes),
  )

  Layout(kitchen, Calendar(2, 7, [Meal { name: "lunch", courses: ["main", "main", "side"] }]))
}

fn sample() -> Layout { layout_of(sample_dishes) }

fn limit_of(fields: Str) -> NamedRule {
  sample().limit(json.decode_strict<LimitRule>(`{"name": "it", ` + fields + "}"))
}

fn total(slots: List<Int>, amounts: List<Int>, at_least: Int?, at_most: Int?) -> Requirement {
  :total(Total { slots, amounts: Frozen.of(amounts), at_least, at_most })
}

test "a daily limit is a total for each day, in the smallest unit that it needs" {
  oven = limit_of(`"of": {"equipment": "oven"}, "per": "day", "at_most": 2`)
  expect oven.places == 2 and oven.subjects == ["day 1", "day 2"]
  expect oven.rule.requirements
    == [total([0, 1], [150, 25, 0], none, 200), total([3, 4], [150, 25, 0], none, 200)]
}

test "an ingredient limit sees inside sauces, with no rounding" {
  beef = limit_of(`"of": {"ingredient": "beef"}, "per": "cycle", "at_least": 1`)
  expect beef.rule.requirements == [total([0, 1, 3, 4], [8_333_325, 0, 0], 10_000_000, none)]
}

test "a demand that no dish can meet is kept, so that it can be found impossible" {
  fish =
    limit_of(`"dishes": {"tagged": ["fish"]}, "courses": ["side"], "per": "cycle", "at_least": 1`)
  expect fish.rule.requirements == [total([], [0, 1, 0], 1, none)]
}

test "a limit that makes no sense, or is too large to add up, is refused" {
  fields = each(
    `"of": "servings"`,
    `"at_least": 2, "at_most": 1`,
    `"of": {"equipment": "grill"}, "at_most": 1`,
    `"of": {"ingredient": "pork"}, "at_most": 1`,
    `"of": {"ingredient": "beef"}, "at_most": 9000000000000`,
  )

  expect limit_of(`"per": "day", ` + fields) fails Mistake { .. }
}

test "spacing makes one group, or one for each dish" {
  rule = SpacingRule { name: "it", dishes: Selection { named: ["Chili", "Apple"] }, days_apart: 2 }
  [:spacing(both)] = sample().spacing(rule).rule.requirements else panic("one group")
  expect both.group.value == [1, 0, 1] and both.slots.size == 6

  [_, :spacing(apple)] = sample().spacing(SpacingRule { ..rule, each_dish: true }).rule.requirements
    else panic("two groups")
  expect apple.slots == [Slot { index: 2, day: 0 }, Slot { index: 5, day: 1 }]
}

test "a pin asks for the dish in any slot that it covers" {
  pin = sample().pin(Pin { dish: "Cod", day: 2, course: "main" })
  expect pin.name == "Cod is pinned to day 2 main"
  expect pin.rule.requirements == [total([3, 4], [0, 1, 0], 1, none)]
  expect sample().pin(Pin { dish: "Eel", day: 2 }) fails Mistake { .. }
  expect sample().pin(Pin { dish: "Cod", day: 3 }) fails Mistake { .. }
}

test "a dish that fits two slots of a meal may take only one" {
  expect sample().no_dish_twice().subjects
    == ["day 1 lunch (Chili)", "day 1 lunch (Cod)", "day 2 lunch (Chili)", "day 2 lunch (Cod)"]
}

test "every course needs a dish, and every dish's course has to exist" {
  expect layout_of(`{"Pie": {"courses": ["main"]}}`) fails Mistake {
    message: "no dish can be served as day 1 lunch side",
  }

  expect layout_of(`{"Pie": {"courses": ["main", "side", "sweet"]}}`) fails Mistake { .. }
}
