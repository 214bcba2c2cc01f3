# Reviews

## 2027-01-07, at 317f3e7

No wrong menu, verdict, clash or count was found, and no panic. There's one bug of speed, and one
small refusal that NOTES.md rules out.

### Bugs

**1. `revise` takes minutes to say that a pin clashes with a kept day.**
- Input: take `hospital(182)` from test/large.py, and the menu that `solve --csv` gives for it. Add
  the pin `{"dish": "main 1", "day": 2}`, a dish that day 2 doesn't have. Run
  `revise PLAN MENU --keep 1-28`.
- Right answer: the clash `main 1 is pinned to day 2` and `Day 2 is kept`, within seconds. A theme
  day on food that's already ordered is an ordinary slip, and day 2 alone shows it. With those 28
  days' servings written as pins instead, `solve` names a minimal clash in 2.3 s.
- What it did: it knew within 1 s that no menu is possible. After the default 30 s it listed all 42
  rules and kept days, with none called needed, which gives her nowhere to start. With
  `--time-limit 400s` it named the two, after 230 s. With only `--keep 2` that took 78 s.
- Shorter cycles have it too. `hospital(84)` lists all 42 at the default limit, and needs 64 to 83 s.
  `hospital(28)` needs 12 s, against 0.5 s as pins. README.md warns of slow narrowing only for a
  year, and gives under a second to refute four weeks. (Three or four runs shared four cores.)

**2. A limit with a bound of 13 to 18 digits can be refused.** This is minor.
- Input: a plan of 2 days and one dish, with the limit
  `{"name": "x", "per": "day", "at_most": 10000000000000}`, as a way to write "no limit".
- Right answer: a menu. NOTES.md says that a limit is refused only if it could need more than 18
  digits, and this needs 14.
- What it did: exit 2, with `"limits[0].at_most": is out of range`. 9223372036854 is the largest
  whole bound that it takes.

### For the owner to decide

Each of these is as README.md or NOTES.md says, but could hurt a user.
- **Most swaps are turned down.** Only 3 of the 45 pairs of days in the demo's menu can be swapped.
  The ticket's own example, Tuesday and Thursday (`2 4`), exits 1 with no menu. The ticket says that
  swap exits 0, and rule 1 says that it mustn't. This is the open question in NOTES.md.
- **A newly declared allergen counts as absent from every label.** Add `sesame` to the demo's
  `allergens`, and ban dishes that `may_contain` it on day 1. Pesto pasta and Beef tacos are served
  there with no warning, though nobody has looked at a label for sesame.
- **A daily minimum skips a day that lacks its course.** Under "a nut-free main every day", a day
  that serves only a nut cake gets "The menu keeps every rule."
- **`revise` drops notes without saying so.** A row with an empty dish and the note "nut-allergic
  visitor" comes back filled, with no note. So does a row whose dish is `Chili ` with a stray space,
  which is replaced. The list of changes doesn't mention the notes.
- **Amounts with six decimals can be refused.** A dish with 83.333333 of a gravy, which is 0.333333
  stock, which is 0.016667 salt, can't have a daily salt limit of 5, since that needs 19 digits.
- **A small plan can take gigabytes.** 1,000 days of 200 dishes, each 300 days apart, took 1.6 GB
  before its 10 s ran out.

### What was tried
- About 9,000 random small plans, against a brute-force model written apart from the project's.
  `solve`, `check`, `swap` and `revise` (with gaps, repeats, kept days and notes) all agreed with it,
  including minimal clashes, fewest new servings and the order of swapped rows.
- Menu files with a byte-order mark, CRLF, quotes, notes of several lines and other encodings, and
  ones that were cut short, doubled or piped in. Plans with repeated keys, nulls, typos, odd names and
  extreme numbers. Bad days, `--keep` lists and time limits, and a full disk.
- Exact rotations of up to 1,000 days, and school menus whose limits were set to just what a known
  menu uses, which all took under a second. Revisions of school and hospital cycles of up to 994
  days, and cycles of up to 60,000 servings.
- The library from another project: README.md's example, `revise`, `swap` and their mistakes.
