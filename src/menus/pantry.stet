// Ingredients, the sauces that are made of them, and the allergens that they pass on to a dish.
part lemmas/pantry

import graph
import json { Json }
import ./mistake { Mistake, check_declared }
import ./quantity { Quantity }

// A weight, a time or a count, in whatever unit the description uses for that thing throughout.
pub type Amount = Decimal(6) where it >= 0, "can't be negative"

// How much of each ingredient goes into a dish, or into one unit of a sauce.
pub type Recipe = Map<Text, Amount>

// A plain ingredient, a sauce or a dish.
pub data Food is Json {
  // The whole allergen label. An empty list says that there are none, and none says nothing.
  allergens: List<Text>? = none,
  made_of: Recipe = Map(),
}

pub type Ingredients = Map<Text, Food>

// How much of each ingredient is in something, counting both a sauce and its parts.
pub type Contents = Map<Text, Quantity>

// What's known of a dish's allergens. It may have any allergen unless `unlabeled` is empty.
pub data AllergenReport { dish: Text, contains: List<Text>, unlabeled: List<Text> }

pub type Pantry {
  pub readonly ingredients: Ingredients,
  pub readonly allergens: List<Text>,
  per_unit: Map<Text, Contents>,  // What's in one unit of each ingredient.
}
  claim every name, food in @ingredients {
    @per_unit.has(name) and is_labeled_from(@allergens, food)
  }
  claim are_worked_out(@ingredients, @per_unit)

pub fn Pantry.new(ingredients: Ingredients, allergens: [Text]) -> Pantry {
  claim if succeeds {
    identical(result.ingredients, ingredients) and result.allergens == allergens
  }

  names = ingredients.keys()
  var needs = List<(Text, Text)>()
  for name, food in ingredients {
    check_food_names(food, names, allergens, "the ingredient \"{name}\"")
    for part, _ in food.made_of { needs.push((name, part)) }
  }

  parts_first = match graph.dependency_order(names, needs) {
    :sorted(order) => order
    :cycle(ring) => fail Mistake { message: "the ingredient \"{ring[0]}\" is made of itself" }
  }

  var per_unit = Map<Text, Contents>()
  for name in parts_first {
    invariant are_worked_out(ingredients, per_unit)

    food = ingredients.get(name) else panic("the order lists only ingredients")
    per_unit[name] = add_up(proof_only(ingredients), food.made_of, per_unit)
  }

  if not names.all(name => per_unit.has(name)) { panic("the order lists every ingredient") }
  Pantry { ingredients, allergens, per_unit }
}

pub fn check_food_names(food: Food, ingredients: [Text], allergens: [Text], user: Str) {
  claim if succeeds { is_labeled_from(allergens, food) }

  check_declared(food.allergens else [], allergens, "allergen", user)
  check_declared(food.made_of.keys(), ingredients, "ingredient", user)
}

pub fn Pantry.contents_of(self, recipe: Recipe) -> Contents {
  claim are_contents_of(@ingredients, recipe, result)

  add_up(proof_only(@ingredients), recipe, @per_unit)
}

fn add_up(
  ingredients: ProofOnly<Ingredients>,
  recipe: Recipe,
  per_unit: Map<Text, Contents>,
) -> Contents {
  proved require are_worked_out(ingredients, per_unit)
  claim are_contents_of(ingredients, recipe, result)

  var contents = Contents()
  for at, part in recipe.entry_list() {
    invariant every name: Text {
      contents.has(name) == any i in 0..at { brings(ingredients, recipe.entry_list()[i].key, name) }
    }

    quantity = Quantity.from_amount(part.value)
    inside = per_unit.get(part.key) else panic("a part is worked out before its whole")
    add_to(edit contents, part.key, quantity)
    add_all(edit contents, inside, quantity)
  }

  prove every name: Text { contents.has(name) == is_in(ingredients, recipe, name) } by {
    is_in_through_a_part(ingredients, recipe, name)
  }

  contents
}

fn add_all(edit contents: Contents, inside: Contents, quantity: Quantity) {
  claim every name: Text {
    contents.has(name) == ((old contents).has(name) or inside.has(name))
  }

  for name, share in inside { add_to(edit contents, name, share.times(quantity)) }
}

fn add_to(edit contents: Contents, ingredient: Str, quantity: Quantity) {
  edit total = contents.get_or_insert(ingredient, Quantity.whole(0))
  total = total.plus(quantity)
}

// Returns true if the food is known not to have the allergen.
pub fn Pantry.is_free_of(self, food: Food, allergen: Str) -> Bool {
  claim result == (@allergens.has(allergen) and is_safe(@ingredients, food, allergen))

  prove every name: Text {
    is_in(@ingredients, food.made_of, name)
      == any part, _ in food.made_of { brings(@ingredients, part, name) }
  } by {
    is_in_through_a_part(@ingredients, food.made_of, name)
  }

  @allergens.has(allergen)
    and food.looks_free_of(allergen)
    and food.made_of.all((part, _) => @is_free_throughout(part, allergen))
}

fn Pantry.is_free_throughout(self, part: Str, allergen: Str) -> Bool {
  claim result == every name: Text {
    if brings(@ingredients, part, name) { is_cleared_ingredient(@ingredients, name, allergen) }
  }

  prove brings(@ingredients, part, part)
  inside = @per_unit.get(part) else return false
  @looks_free_of(part, allergen) and inside.all((name, _) => @looks_free_of(name, allergen))
}

fn Pantry.looks_free_of(self, ingredient: Str, allergen: Str) -> Bool {
  @ingredients.get(ingredient) is some(food) and food.looks_free_of(allergen)
}

// This goes by the food's own label, and doesn't look at its parts.
fn Food.looks_free_of(self, allergen: Str) -> Bool {
  not @lacks_information() and not @has_on_label(allergen)
}

fn Food.has_on_label(self, allergen: Str) -> Bool {
  @allergens is some(label) and label.has(allergen)
}

// A food with a recipe needs no label of its own, because its parts speak for it.
fn Food.lacks_information(self) -> Bool { @allergens is none and @made_of.is_empty() }

pub fn Pantry.report(self, dish: Str, food: Food, contents: Contents) -> AllergenReport {
  proved require are_contents_of(@ingredients, food.made_of, contents)
  proved require is_labeled_from(@allergens, food)
  claim is_report_of(@ingredients, dish, food, result)

  var unlabeled = List<Text>()
  if food.lacks_information() { unlabeled.push(dish) }
  names = contents.keys()
  unlabeled.append(names.filter(name => @ingredients.get(name)?.lacks_information() else true))
  contains = @allergens.filter(allergen => {
    food.has_on_label(allergen)
      or names.any(name => @ingredients.get(name) is some(inner) and inner.has_on_label(allergen))
  })

  AllergenReport { dish, contains, unlabeled }
}

// The report lists the allergens on the label of the food or of anything in it, and whichever of
// those foods lack information. It lists nothing else.
pub spec fn is_report_of(
  ingredients: Ingredients,
  dish: Str,
  food: Food,
  report: AllergenReport,
) -> Bool {
  report.dish == dish
    and (every allergen: Text {
      report.contains.has(allergen)
        == (is_on_label(food, allergen) or any name: Text {
          is_in(ingredients, food.made_of, name)
            and ingredients.get(name) is some(inner)
            and is_on_label(inner, allergen)
        })
    })
    and every name: Text {
      report.unlabeled.has(name)
        == ((name == dish and is_unknown(food))
          or (is_in(ingredients, food.made_of, name)
            and if ingredients.get(name) is some(inner) { is_unknown(inner) } else { true }))
    }
}

// What a parent relies on. A report leaves an allergen out, with no warning, just if the dish is
// safe.
pub proof fn a_clear_report_means_safe(
  ingredients: Ingredients,
  dish: Text,
  food: Food,
  report: AllergenReport,
  allergen: Text,
) {
  require is_report_of(ingredients, dish, food, report)
  claim (report.unlabeled.is_empty() and not report.contains.has(allergen))
    == is_safe(ingredients, food, allergen)

  prove if is_unknown(food) { report.unlabeled.has(dish) }
  prove if report.unlabeled.size > 0 { report.unlabeled.has(report.unlabeled[0]) }
}

// Neither the food nor anything in it, at any depth, has the allergen or lacks information.
pub spec fn is_safe(ingredients: Ingredients, food: Food, allergen: Str) -> Bool {
  is_cleared(food, allergen) and every name: Text {
    if is_in(ingredients, food.made_of, name) { is_cleared_ingredient(ingredients, name, allergen) }
  }
}

spec fn is_cleared_ingredient(ingredients: Ingredients, name: Str, allergen: Str) -> Bool {
  ingredients.get(name) is some(food) and is_cleared(food, allergen)
}

// The food has a label without the allergen, or it has no label but has a recipe.
spec fn is_cleared(food: Food, allergen: Str) -> Bool {
  match food.allergens {
    some(label) => not label.has(allergen)
    none => food.made_of.size > 0
  }
}

spec fn is_on_label(food: Food, allergen: Str) -> Bool {
  food.allergens is some(label) and label.has(allergen)
}

spec fn is_unknown(food: Food) -> Bool { food.allergens is none and food.made_of.size == 0 }

pub spec fn is_labeled_from(allergens: [Text], food: Food) -> Bool {
  if food.allergens is some(label) {
    every allergen in label { allergens.has(allergen) }
  } else {
    true
  }
}

spec data Chain { links: List<Text> }

// The ingredient is listed in the recipe or in a sauce inside it, at any depth and in any amount.
pub spec fn is_in(ingredients: Ingredients, recipe: Recipe, name: Str) -> Bool {
  opaque
  any chain: Chain { leads_to(ingredients, recipe, chain.links, name) }
}

// The chain starts in the recipe, each later link is a part of the one before it, and it ends here.
spec fn leads_to(ingredients: Ingredients, recipe: Recipe, chain: [Text], name: Str) -> Bool {
  chain.size > 0
    and recipe.has(chain[0])
    and chain[chain.size - 1] == name
    and every i in 1..chain.size {
      ingredients.get(chain[i - 1]) is some(sauce) and sauce.made_of.has(chain[i])
    }
}

pub spec fn are_contents_of(ingredients: Ingredients, recipe: Recipe, contents: Contents) -> Bool {
  every name: Text { contents.has(name) == is_in(ingredients, recipe, name) }
}
