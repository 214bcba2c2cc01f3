// The plans and menus that the command's tests share.

pub const header = "day,meal,course,dish\n"

// Three days, with a pinned fish and a soup whose stock has no label.
pub const soup_plan = `
  {
    "days": 3,
    "meals": [{"name": "lunch", "courses": ["main"]}],
    "allergens": ["fish", "milk"],
    "tags": ["fish"],
    "ingredients": {"cream": {"allergens": ["milk"]}, "stock": {}},
    "dishes": {
      "Cod, fried": {"courses": ["main"], "tags": ["fish"], "allergens": ["fish"]},
      "Soup": {"courses": ["main"], "ingredients": {"cream": 1, "stock": 1}},
      "Beans": {"courses": ["main"], "allergens": []}
    },
    "spacings": [{"name": "Fish apart", "dishes": {"tagged": ["fish"]}, "days_apart": 2}],
    "pins": [{"dish": "Cod, fried", "day": 1}]
  }
  `

// Two days, and a sausage that has no recipe.
pub const sausage_plan = `
  {
    "days": 2,
    "meals": [{"name": "lunch", "courses": ["main"]}],
    "ingredients": {"pork": {"allergens": []}, "beans": {"allergens": []}},
    "dishes": {
      "Ham": {"courses": ["main"], "ingredients": {"pork": 5}},
      "Chili": {"courses": ["main"], "ingredients": {"beans": 5}},
      "Sausage": {"courses": ["main"]}
    },
    "limits": []
  }
  `

// Four days, on which fish and repeats are kept apart.
pub const fish_plan = `
  {
    "days": 4,
    "meals": [{"name": "lunch", "courses": ["main"]}],
    "tags": ["fish"],
    "dishes": {
      "Cod": {"courses": ["main"], "tags": ["fish"]},
      "Tuna": {"courses": ["main"], "tags": ["fish"]},
      "Pie": {"courses": ["main"]},
      "Chili": {"courses": ["main"]}
    },
    "spacings": [
      {"name": "Fish", "dishes": {"tagged": ["fish"]}, "days_apart": 2},
      {"name": "No repeats", "each_dish": true, "days_apart": 2}
    ],
    "pins": []
  }
  `

// It keeps the rules of `fish_plan`.
pub const fish_menu =
  header + "1,lunch,main,Cod\n2,lunch,main,Chili\n3,lunch,main,Pie\n4,lunch,main,Chili\n"

pub fn tuna_pinned() -> Text {
  fish_plan.replace(`"pins": []`, `"pins": [{"dish": "Tuna", "day": 4}]`)
}

// Two days, with no rules.
pub const chili_or_pie = `
  {
    "days": 2,
    "meals": [{"name": "lunch", "courses": ["main"]}],
    "dishes": {"Chili": {"courses": ["main"]}, "Pie": {"courses": ["main"]}},
    "pins": []
  }
  `

pub fn pinned_to_day_1(dish: Str) -> Text {
  chili_or_pie.replace(`"pins": []`, `"pins": [{"dish": "DISH", "day": 1}]`).replace("DISH", dish)
}

// One lunch, which has to offer both of its dishes.
pub const two_mains = `
  {
    "days": 1,
    "meals": [{"name": "lunch", "courses": ["main", "main"]}],
    "dishes": {"Chili": {"courses": ["main"]}, "Pie": {"courses": ["main"]}}
  }
  `

pub const demo: Str = embed "../../demo/school.json"
