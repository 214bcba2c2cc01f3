# Notes

## Rules that must always hold
1. Any menu that I'm given, whether it's solved, revised or swapped, fills every meal and keeps every
   one of my rules, pins and kept days.
2. Similar dishes stay apart where the cycle starts over, just as they do in the middle of it.
3. A dish carries every allergen of its ingredients, however deep in a sauce. If any of that
   information is missing, the dish is never called free of anything.
4. No menu is given or passed under a rule on an ingredient that could apply to a dish with no
   recipe.
5. I'm told "impossible" only if no menu exists, and if time runs out, I'm told that instead. The
   rules that are named clash by themselves, and one is called needed only if some menu keeps all the
   others in its list.
6. When I check a menu of my own, it passes only if it keeps every rule, and I'm never blamed for a
   rule that it keeps.
7. Nothing that I write is passed over. All of a menu file is read or refused, though its notes
   aren't checked, and no `null` in a plan ever loosens one of my rules.
8. What a revision reports is true. Making the listed changes to my old menu gives exactly the new
   one, and I'm told "No menu has fewer" only if no menu that rule 1 allows has fewer new servings.
9. When `revise` gives a menu, each of my notes stays with its serving or is listed as dropped.
10. A swapped menu has exactly my dishes and notes, and only those of the two days have moved. So
    swapping them again gives me back what I began with, so long as that passes `check`.

## Other rules that a user would notice

### Plans
- The rule against a dish twice in one meal is always there, and can be named in a clash.
- Spacing counts the cycle's own days, so in a cycle of 20 school days, a Friday and the next Monday
  are 1 day apart. To count weekends, describe 28 days and give each meal its `days`.
- Two servings on the same day are 0 days apart, so even `days_apart: 1` allows only one a day.
- A dish comes round again after a whole cycle, so a spacing longer than the cycle bans its dishes.
- A limit skips any meal, day or week in which none of its meals and courses is served. A rule or a
  pin whose days, meals and courses are never served is refused. One that picks no dish isn't.
- A weekly limit needs a cycle of whole weeks. Its weeks start on day 1, and don't slide.
- If several rules need recipes that are missing, only the first is named.
- A dish is `containing` an ingredient that it lists with an amount of 0, whether a rule bans such
  dishes or asks for them. That ingredient still passes on its allergens.
- Names have to match exactly, in case and spaces too. No two rules, pins or kept days may be the same
  by name, so day 3 can't be kept if a rule is called `Day 3 is kept`.
- An amount has at most 6 decimal places, and is never rounded. Any amount or bound over
  9223372036854.775807 is refused. Below that, a limit is refused as too large only if a bound, a
  dish's amount or one period's total could need more than 18 digits, when they're all written with
  as many decimal places as the finest of them needs.
- A course that no dish can fill, or a limit whose `at_least` is above its `at_most`, is a mistake in
  the plan (exit code 2), and not a clash.

### Solving
- Only one clash is named, and there may be others, so leaving out a needed rule may not be enough to
  allow a menu. In a list that was cut short, a rule that isn't called needed may still be.
- If time runs out while a valid menu is being improved, that menu is given. Otherwise the same plan
  and seed give the same answer.
- The time limit starts once the plan has been read and found to have no mistakes.

### Menu files and checking
- Headings have to match exactly, so `Notes` is refused, and so is a second `notes`. A cell that holds
  only a space isn't empty.
- Each row needs as many cells as the header. A row of empty cells is skipped, but one with only a
  note is refused.
- To `check`, a row with an empty dish has an unknown dish, and to `revise` it's no serving.
- A menu with a gap, an extra dish or a misplaced one is reported for those alone. Its rules are
  checked once it's whole.

### Revising and swapping
- `revise` needs no time at all to give back a menu that passes `check`.
- A dropped note is listed once for each row that has it, on one line. As in a list of changes, a
  line break or another control character is shown as `�`.
- A dish that stays usually keeps its position in its course, but that isn't promised.
- A dish that's listed twice in a course and stays once is listed as going once. The names in a
  change are sorted by their bytes, so capitals come first.
- A day to keep or to swap is written in digits alone, so `+1` and `1.0` are refused, and `01` is
  day 1. A list of kept days has no spaces, and if `--keep` is given more than once, all of its lists
  are kept.
- A kept day with a dish twice in one meal fills its meals, so it's a clash and not a refusal. A day
  with no meals may be kept.
- A swap is judged by the menu that it would give. So it may mend a menu that fails `check`, but it's
  turned down for a fault that remains, even on a day that didn't move.
