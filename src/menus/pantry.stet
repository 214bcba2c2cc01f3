// Ingredients, the sauces that are made of them, and the allergens that they pass on to a dish.
part lemmas/pantry

import graph
import json { Json }
import ./mistake { Mistake, check_declared }
import ./quantity { Quantity, in_finer_units, product_in_units }

// A weight, a time or a count, in whatever unit the description uses for that thing throughout.
pub type Amount = Decimal(6) where it >= 0, "can't be negative"

// How much of each ingredient goes into a dish, or into one unit of a sauce.
pub type Recipe = Map<Text, Amount>

// A plain ingredient, a sauce or a dish.
pub data Food {
  // The whole allergen label. An empty list says that there are none, and none says nothing.
  allergens: List<Text>? = none,
  made_of: Recipe = Map(),
}

Food is Json { null_is_none = false }

pub type Ingredients = Map<Text, Food>

// How much of each ingredient is in something, counting both a sauce and its parts.
pub type Contents = Map<Text, Quantity>

// What's known of a dish's allergens. It may have any allergen unless `unlabeled` is empty.
pub data AllergenReport { dish: Text, contains: List<Text>, unlabeled: List<Text> }

pub type Pantry {
  pub readonly ingredients: Ingredients,
  pub readonly allergens: List<Text>,
  per_unit: Map<Text, Contents>,  // What's in one unit of each ingredient.
}
  claim every name, food in @ingredients {
    @per_unit.has(name) and is_labeled_from(@allergens, food)
  }
  claim are_worked_out(@ingredients, @per_unit)
    and are_added_up(@ingredients, @per_unit, @ingredients.size)

pub fn Pantry.new(ingredients: Ingredients, allergens: [Text]) -> Pantry {
  claim if succeeds {
    identical(result.ingredients, ingredients) and result.allergens == allergens
  }

  names = ingredients.keys()
  var needs = List<(Text, Text)>()
  for name, food in ingredients {
    // The prover finds this by itself, but only after a long search.
    invariant every done, checked in ingredients {
      _rest.has(done) or is_labeled_from(allergens, checked)
    }

    check_food_names(food, names, allergens, "the ingredient \"{name}\"")
    for part, _ in food.made_of { needs.push((name, part)) }
  }

  parts_first = match graph.dependency_order(names, needs) {
    :sorted(order) => order
    :cycle(ring) => fail Mistake { message: "the ingredient \"{ring[0]}\" is made of itself" }
  }

  if parts_first.size != ingredients.size { panic("the order lists each ingredient once") }
  var per_unit = Map<Text, Contents>()
  for depth, name in parts_first {
    invariant are_worked_out(ingredients, per_unit) and are_added_up(ingredients, per_unit, depth)

    food = ingredients.get(name) else panic("the order lists only ingredients")
    per_unit[name] = add_up(food.made_of, per_unit, proof_only(ingredients), proof_only(depth))
  }

  if not names.all(name => per_unit.has(name)) { panic("the order lists every ingredient") }
  Pantry { ingredients, allergens, per_unit }
}

pub fn check_food_names(food: Food, ingredients: [Text], allergens: [Text], user: Str) {
  claim if succeeds { is_labeled_from(allergens, food) }

  check_declared(food.allergens else [], allergens, "allergen", user)
  check_declared(food.made_of.keys(), ingredients, "ingredient", user)
}

pub fn Pantry.contents_of(self, recipe: Recipe) -> Contents {
  claim are_contents_of(@ingredients, recipe, result)
  claim has_amounts(@ingredients, recipe, result, deepest(@ingredients))

  add_up(recipe, @per_unit, proof_only(@ingredients), proof_only(@ingredients.size))
}

// `depth` is how many levels the ingredients in `per_unit` can have.
fn add_up(
  recipe: Recipe,
  per_unit: Map<Text, Contents>,
  ingredients: ProofOnly<Ingredients>,
  depth: ProofOnly<Int>,
) -> Contents {
  proved require depth >= 0,
    are_worked_out(ingredients, per_unit),
    are_added_up(ingredients, per_unit, depth)
  claim are_contents_of(ingredients, recipe, result)
  claim every deeper in depth + 1..=deepest(ingredients) {
    has_amounts(ingredients, recipe, result, deeper)
  }

  var contents = Contents()
  parts = recipe.entry_list()
  for at, part in parts {
    invariant every name: Text {
      contents.has(name) == any i in 0..at { brings(ingredients, parts[i].key, name) }
    }

    invariant every deeper in depth + 1..=deepest(ingredients) {
      has_amounts_of(ingredients, parts[..at], contents, deeper)
    }

    inside = per_unit.get(part.key) else panic("a part is worked out before its whole")
    spec before = contents
    add_part(edit contents, part.key, part.value, inside)
    prove every deeper in depth + 1..=deepest(ingredients) {
      has_amounts_of(ingredients, parts[..at + 1], contents, deeper)
    } by {
      one_more_part(ingredients, parts, at, inside, before, contents, deeper)
    }
  }

  prove every name: Text { contents.has(name) == is_in(ingredients, recipe, name) } by {
    is_in_through_a_part(ingredients, recipe, name)
  }

  contents
}

fn add_part(edit contents: Contents, part: Str, amount: Amount, inside: Contents) {
  claim every name: Text {
    contents.has(name) == ((old contents).has(name) or name == part or inside.has(name))
  }

  claim every places: Int {
    adds_part(old contents, contents, part, amount, inside, places)
  }

  quantity = Quantity.from_amount(amount)
  spec start = contents
  add_to(edit contents, part, quantity)
  spec middle = contents
  add_all(edit contents, inside, quantity)
  prove every places: Int { adds_part(start, contents, part, amount, inside, places) } by {
    if places >= 6 { in_finer_units(quantity, 6, places) }
  }
}

fn add_all(edit contents: Contents, inside: Contents, quantity: Quantity) {
  proved require quantity.places <= 6
  claim every name: Text {
    contents.has(name) == ((old contents).has(name) or inside.has(name))
  }

  claim every places: Int {
    if places >= 6 and fits(old contents, places) and fits(inside, places - 6) {
      fits(contents, places) and every name: Text {
        units_of(contents, name, places)
          == units_of(old contents, name, places)
            + quantity.in_units(6) * units_of(inside, name, places - 6)
      }
    }
  }

  for name, share in inside {
    invariant every places: Int {
      if places >= 6 and fits(old contents, places) and fits(inside, places - 6) {
        fits(contents, places) and every other: Text {
          units_of(contents, other, places)
            == units_of(old contents, other, places)
              + if _rest.has(other) {
                0
              } else {
                quantity.in_units(6) * units_of(inside, other, places - 6)
              }
        }
      }
    }

    product = share.times(quantity)
    prove every places: Int {
      if places - 6 >= share.places {
        product.in_units(places) == quantity.in_units(6) * share.in_units(places - 6)
      }
    } by {
      product_in_units(product, share, quantity, places - 6, 6)
    }

    add_to(edit contents, name, product)
  }
}

fn add_to(edit contents: Contents, ingredient: Str, quantity: Quantity) {
  claim every name: Text {
    contents.has(name) == ((old contents).has(name) or name == ingredient)
  }

  claim every places: Int {
    if fits(old contents, places) and quantity.places <= places {
      fits(contents, places) and every name: Text {
        units_of(contents, name, places)
          == units_of(old contents, name, places)
            + if name == ingredient { quantity.in_units(places) } else { 0 }
      }
    }
  }

  edit total = contents.get_or_insert(ingredient, Quantity.whole(0))
  total = total.plus(quantity)
}

// Returns true if the food is known not to have the allergen.
pub fn Pantry.is_free_of(self, food: Food, allergen: Str) -> Bool {
  claim result == (@allergens.has(allergen) and is_safe(@ingredients, food, allergen))

  prove every name: Text {
    is_in(@ingredients, food.made_of, name)
      == any part, _ in food.made_of { brings(@ingredients, part, name) }
  } by {
    is_in_through_a_part(@ingredients, food.made_of, name)
  }

  @allergens.has(allergen)
    and food.looks_free_of(allergen)
    and food.made_of.all((part, _) => @is_free_throughout(part, allergen))
}

fn Pantry.is_free_throughout(self, part: Str, allergen: Str) -> Bool {
  claim result == every name: Text {
    if brings(@ingredients, part, name) { is_cleared_ingredient(@ingredients, name, allergen) }
  }

  inside = @per_unit.get(part) else return false
  @looks_free_of(part, allergen) and inside.all((name, _) => @looks_free_of(name, allergen))
}

fn Pantry.looks_free_of(self, ingredient: Str, allergen: Str) -> Bool {
  @ingredients.get(ingredient) is some(food) and food.looks_free_of(allergen)
}

// This goes by the food's own label, and doesn't look at its parts.
fn Food.looks_free_of(self, allergen: Str) -> Bool {
  not @lacks_information() and not @has_on_label(allergen)
}

fn Food.has_on_label(self, allergen: Str) -> Bool {
  @allergens is some(label) and label.has(allergen)
}

// A food with a recipe needs no label of its own, because its parts speak for it.
fn Food.lacks_information(self) -> Bool { @allergens is none and @made_of.is_empty() }

pub fn Pantry.report(self, dish: Str, food: Food, contents: Contents) -> AllergenReport {
  proved require are_contents_of(@ingredients, food.made_of, contents)
  proved require is_labeled_from(@allergens, food)
  claim is_report_of(@ingredients, dish, food, result)

  var unlabeled = List<Text>()
  if food.lacks_information() { unlabeled.push(dish) }
  names = contents.keys()
  unlabeled.append(names.filter(name => @ingredients.get(name)?.lacks_information() else true))
  contains = @allergens.filter(allergen => {
    food.has_on_label(allergen)
      or names.any(name => @ingredients.get(name) is some(inner) and inner.has_on_label(allergen))
  })

  AllergenReport { dish, contains, unlabeled }
}

// The report lists the allergens on the label of the food or of anything in it, and whichever of
// those foods lack information. It lists nothing else.
pub spec fn is_report_of(
  ingredients: Ingredients,
  dish: Str,
  food: Food,
  report: AllergenReport,
) -> Bool {
  report.dish == dish
    and (every allergen: Text {
      report.contains.has(allergen)
        == (is_on_label(food, allergen) or any name: Text {
          is_in(ingredients, food.made_of, name)
            and ingredients.get(name) is some(inner)
            and is_on_label(inner, allergen)
        })
    })
    and every name: Text {
      report.unlabeled.has(name)
        == ((name == dish and is_unknown(food))
          or (is_in(ingredients, food.made_of, name)
            and if ingredients.get(name) is some(inner) { is_unknown(inner) } else { true }))
    }
}

// What a parent relies on. A report leaves an allergen out, with no warning, just if the dish is
// safe.
pub proof fn a_clear_report_means_safe(
  ingredients: Ingredients,
  dish: Text,
  food: Food,
  report: AllergenReport,
  allergen: Text,
) {
  require is_report_of(ingredients, dish, food, report)
  claim (report.unlabeled.is_empty() and not report.contains.has(allergen))
    == is_safe(ingredients, food, allergen)

  prove if is_unknown(food) { report.unlabeled.has(dish) }
  prove if report.unlabeled.size > 0 { report.unlabeled.has(report.unlabeled[0]) }
}

// Neither the food nor anything in it, at any depth, has the allergen or lacks information.
pub spec fn is_safe(ingredients: Ingredients, food: Food, allergen: Str) -> Bool {
  is_cleared(food, allergen) and every name: Text {
    if is_in(ingredients, food.made_of, name) { is_cleared_ingredient(ingredients, name, allergen) }
  }
}

spec fn is_cleared_ingredient(ingredients: Ingredients, name: Str, allergen: Str) -> Bool {
  ingredients.get(name) is some(food) and is_cleared(food, allergen)
}

// The food has a label without the allergen, or it has no label but has a recipe.
spec fn is_cleared(food: Food, allergen: Str) -> Bool {
  match food.allergens {
    some(label) => not label.has(allergen)
    none => food.made_of.size > 0
  }
}

spec fn is_on_label(food: Food, allergen: Str) -> Bool {
  food.allergens is some(label) and label.has(allergen)
}

spec fn is_unknown(food: Food) -> Bool { food.allergens is none and food.made_of.size == 0 }

pub spec fn is_labeled_from(allergens: [Text], food: Food) -> Bool {
  if food.allergens is some(label) {
    every allergen in label { allergens.has(allergen) }
  } else {
    true
  }
}

spec data Chain { links: List<Text> }

// The ingredient is listed in the recipe or in a sauce inside it, at any depth and in any amount.
pub spec fn is_in(ingredients: Ingredients, recipe: Recipe, name: Str) -> Bool {
  opaque
  any chain: Chain { leads_to(ingredients, recipe, chain.links, name) }
}

// The chain starts in the recipe, each later link is a part of the one before it, and it ends here.
spec fn leads_to(ingredients: Ingredients, recipe: Recipe, chain: [Text], name: Str) -> Bool {
  chain.size > 0
    and recipe.has(chain[0])
    and chain[chain.size - 1] == name
    and every i in 1..chain.size {
      ingredients.get(chain[i - 1]) is some(sauce) and sauce.made_of.has(chain[i])
    }
}

pub spec fn are_contents_of(ingredients: Ingredients, recipe: Recipe, contents: Contents) -> Bool {
  every name: Text { contents.has(name) == is_in(ingredients, recipe, name) }
}

// A dish and its sauces have fewer levels than this, since no ingredient is made of itself.
pub spec fn deepest(ingredients: Ingredients) -> Int { ingredients.size + 1 }

// How much of an ingredient a recipe has, looking `depth` levels into it. Each level has six
// decimal places, so this counts units of 10^-(6 * depth), and nothing is rounded.
pub spec fn amount_in(ingredients: Ingredients, recipe: Recipe, name: Str, depth: Int) -> Int {
  decreases (max(depth, 0), 0)

  if depth <= 0 { return 0 }
  recipe.entry_list()
    .sum(part => part.value.units * share_in(ingredients, part.key, name, depth - 1))
}

// The same for one unit of a part, which may be that ingredient itself.
spec fn share_in(ingredients: Ingredients, part: Str, name: Str, depth: Int) -> Int {
  decreases (max(depth, 0), 1)

  (if part == name { pow10(6 * depth) } else { 0 })
    + if ingredients.get(part) is some(sauce) {
      amount_in(ingredients, sauce.made_of, name, depth)
    } else {
      0
    }
}

pub spec fn has_amounts(
  ingredients: Ingredients,
  recipe: Recipe,
  contents: Contents,
  depth: Int,
) -> Bool {
  fits(contents, 6 * depth) and every name: Text {
    units_of(contents, name, 6 * depth) == amount_in(ingredients, recipe, name, depth)
  }
}

spec fn fits(contents: Contents, places: Int) -> Bool {
  every _, quantity in contents { quantity.places <= places }
}

spec fn units_of(contents: Contents, name: Str, places: Int) -> Int {
  if contents.get(name) is some(quantity) { quantity.in_units(places) } else { 0 }
}
