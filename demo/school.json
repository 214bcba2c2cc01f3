{
  "days": 10,
  "days_per_week": 5,
  "meals": [{"name": "lunch", "courses": ["main", "main", "side"]}],
  "allergens": ["egg", "fish", "milk", "peanut", "soy", "tree nut", "wheat"],
  "tags": ["fish", "pasta", "vegetarian"],
  "equipment": ["oven"],

  "ingredients": {
    "beans": {"allergens": []},
    "beef": {"allergens": []},
    "cheese": {"allergens": ["milk"]},
    "chicken": {"allergens": []},
    "cod": {"allergens": ["fish"]},
    "eggs": {"allergens": ["egg"]},
    "flour": {"allergens": ["wheat"]},
    "fruit": {"allergens": []},
    "herbs": {"allergens": []},
    "peanuts": {"allergens": ["peanut"]},
    "pine nuts": {"allergens": ["tree nut"]},
    "potatoes": {"allergens": []},
    "rice": {"allergens": []},
    "soy sauce": {"allergens": ["soy", "wheat"]},
    "stock cubes": {},
    "tofu": {"allergens": ["soy"]},
    "tomatoes": {"allergens": []},
    "tuna": {"allergens": ["fish"]},
    "vegetables": {"allergens": []},
    "gravy": {"made_of": {"stock cubes": 0.05, "flour": 0.05}},
    "pesto": {"made_of": {"herbs": 0.5, "pine nuts": 0.2, "cheese": 0.3}},
    "ragu": {"made_of": {"beef": 0.4, "tomatoes": 0.6}},
    "satay sauce": {"made_of": {"peanuts": 0.6, "soy sauce": 0.2}}
  },

  "dishes": {
    "Bean chili": {"courses": ["main"], "tags": ["vegetarian"], "ingredients": {"beans": 12, "tomatoes": 8}},
    "Beef tacos": {"courses": ["main"], "ingredients": {"beef": 9, "cheese": 2, "flour": 4}},
    "Cheese pizza": {"courses": ["main"], "tags": ["vegetarian"], "ingredients": {"flour": 8, "cheese": 5}, "equipment": {"oven": 2}},
    "Chicken satay": {"courses": ["main"], "ingredients": {"chicken": 10, "satay sauce": 3}, "equipment": {"oven": 1}},
    "Cottage pie": {"courses": ["main"], "ingredients": {"beef": 8, "potatoes": 12, "gravy": 4}, "equipment": {"oven": 2}},
    "Fish fingers": {"courses": ["main"], "tags": ["fish"], "ingredients": {"cod": 10, "flour": 2}, "equipment": {"oven": 1}},
    "Frittata": {"courses": ["main"], "tags": ["vegetarian"], "ingredients": {"eggs": 9, "vegetables": 5}, "equipment": {"oven": 1}},
    "Lasagna": {"courses": ["main"], "tags": ["pasta"], "ingredients": {"ragu": 15, "flour": 5, "cheese": 3}, "equipment": {"oven": 2.5}},
    "Lentil curry": {"courses": ["main"], "tags": ["vegetarian"], "ingredients": {"beans": 10, "stock cubes": 0.2}},
    "Pesto pasta": {"courses": ["main"], "tags": ["pasta", "vegetarian"], "ingredients": {"flour": 9, "pesto": 3}},
    "Roast chicken": {"courses": ["main"], "ingredients": {"chicken": 14, "gravy": 4}, "equipment": {"oven": 2.5}},
    "Tofu stir-fry": {"courses": ["main"], "tags": ["vegetarian"], "ingredients": {"tofu": 9, "soy sauce": 1}},
    "Tuna bake": {"courses": ["main"], "tags": ["fish", "pasta"], "ingredients": {"tuna": 7, "flour": 6}, "equipment": {"oven": 1.5}},
    "Coleslaw": {"courses": ["side"], "ingredients": {"vegetables": 8, "eggs": 1}},
    "Fruit cup": {"courses": ["side"], "ingredients": {"fruit": 10}},
    "Green salad": {"courses": ["side"], "ingredients": {"vegetables": 7}},
    "Potato wedges": {"courses": ["side"], "ingredients": {"potatoes": 15}, "equipment": {"oven": 1}},
    "Rice": {"courses": ["side"], "ingredients": {"rice": 6}}
  },

  "limits": [
    {"name": "A nut-free main every day", "dishes": {"free_of": ["peanut", "tree nut"]}, "courses": ["main"], "per": "day", "at_least": 1},
    {"name": "A vegetarian main every day", "dishes": {"tagged": ["vegetarian"]}, "per": "day", "at_least": 1},
    {"name": "Fish every week", "dishes": {"tagged": ["fish"]}, "per": "week", "at_least": 1},
    {"name": "Oven hours", "of": {"equipment": "oven"}, "per": "day", "at_most": 3},
    {"name": "Beef budget", "of": {"ingredient": "beef"}, "per": "cycle", "at_most": 25}
  ],

  "spacings": [
    {"name": "Fish 4 days apart", "dishes": {"tagged": ["fish"]}, "days_apart": 4},
    {"name": "Pasta 2 days apart", "dishes": {"tagged": ["pasta"]}, "days_apart": 2},
    {"name": "No dish again within 4 days", "each_dish": true, "days_apart": 4}
  ],

  "pins": [
    {"dish": "Cheese pizza", "day": 5},
    {"dish": "Fish fingers", "day": 10}
  ]
}
