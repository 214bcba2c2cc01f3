# Notes

## Open questions about the spec
- **Does spacing count days on which the cafeteria is closed?** Here it counts the days of the cycle.
  In a cycle of 20 school days, a Friday and the next Monday are 1 day apart. That can only keep
  dishes further apart than was asked. To count weekends, describe 28 days and give each meal its
  `days`.
- **Is a sauce's allergen information missing if only its parts have any?** Here it isn't. A sauce's
  `made_of` is taken to be its whole recipe, as a dish's `ingredients` are.

## Rules that must always hold
1. A menu that I'm given fills every meal and keeps every one of my rules and pins.
2. Similar dishes stay apart where the cycle starts over, just as they do in the middle of it.
3. A dish carries every allergen of its ingredients, however deep in a sauce. If any of that
   information is missing, the dish is never called free of anything.
4. I'm told "impossible" only if no menu exists, and the rules that are named clash by themselves.
5. If time runs out, I'm told that, and not that my menu is impossible.
6. When I check a menu of my own, it passes only if it keeps every rule, and I'm never blamed for a
   rule that it keeps.

## Other rules that a user would notice
