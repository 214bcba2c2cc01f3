import ./quantity { Quantity }

const sample_ingredients = `
  {
    "beef": {"allergens": []},
    "cream": {"allergens": ["milk"]},
    "stock": {},
    "ragu": {"made_of": {"beef": 0.4}},
    "rich ragu": {"made_of": {"ragu": 0.75, "cream": 0.25}}
  }
  `

const sample_dishes = `
  {
    "Lasagna": {"courses": ["main"], "tags": ["pasta"], "ingredients": {"rich ragu": 5, "beef": 1}},
    "Stew": {"courses": ["main"], "ingredients": {"beef": 3, "stock": 2}},
    "Burger": {"courses": ["main"], "ingredients": {"beef": 4}, "allergens": ["wheat"]},
    "Apple": {"courses": ["side"], "allergens": []},
    "Special": {"courses": ["main"]}
  }
  `

fn kitchen_of(dishes: Str) -> Kitchen {
  Kitchen(
    Vocabulary { allergens: ["milk", "wheat"], tags: ["pasta"], equipment: ["oven"] },
    json.decode_strict<Ingredients>(sample_ingredients),
    json.decode_strict<Map<Text, Dish>>(dishes),
  )
}

fn picked(selection: Selection) -> List<Text> {
  kitchen = kitchen_of(sample_dishes)
  var names = List<Text>()
  for at, is_picked in kitchen.select(selection, "the rule") {
    if is_picked { names.push(kitchen.entries[at].name) }
  }

  names
}

test "an ingredient is added up through every sauce that has it" {
  contents = kitchen_of(sample_dishes).entries[0].contents
  expect contents.get("beef") == Quantity.from_amount(Amount(2.5))
  expect contents.get("ragu") == Quantity.from_amount(Amount(3.75))
}

test "a selection picks the dishes that pass all of its tests" {
  expect picked(Selection {}).size == 5
  expect picked(Selection { tagged: ["pasta"] }) == ["Lasagna"]
  expect picked(Selection { containing: ["ragu", "stock"] }) == ["Lasagna", "Stew"]
  expect picked(Selection { named: ["Apple", "Stew"], containing: ["beef"] }) == ["Stew"]
}

test "a dish with missing information is free of nothing, and may contain anything" {
  expect picked(Selection { free_of: ["milk"] }) == ["Burger", "Apple"]
  expect picked(Selection { free_of: ["milk", "wheat"] }) == ["Apple"]
  expect picked(Selection { may_contain: ["wheat"] }) == ["Stew", "Burger", "Special"]
}

test "a report gives the known allergens, and what has no information" {
  expect kitchen_of(sample_dishes).allergen_reports() == [
    AllergenReport { dish: "Lasagna", contains: ["milk"], unlabeled: [] },
    AllergenReport { dish: "Stew", contains: [], unlabeled: ["stock"] },
    AllergenReport { dish: "Burger", contains: ["wheat"], unlabeled: [] },
    AllergenReport { dish: "Apple", contains: [], unlabeled: [] },
    AllergenReport { dish: "Special", contains: [], unlabeled: ["Special"] },
  ]
}

test "a dish can't use an undeclared word" {
  field =
    each(`"tags": ["x"]`, `"allergens": ["x"]`, `"ingredients": {"x": 1}`, `"equipment": {"x": 1}`)
  expect kitchen_of(`{"Pie": {"courses": ["main"], ` + field + "}}") fails Mistake { .. }
}

test "a selection can't use an undeclared word" {
  field = each("named", "tagged", "containing", "free_of", "may_contain")
  expect picked(json.decode_strict<Selection>("\{\"{field}\": [\"x\"]}")) fails Mistake { .. }
}
