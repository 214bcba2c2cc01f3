# Reviews

## 2027-01-07, at 317f3e7

No wrong menu, verdict, clash or count was found, and no panic. There's one bug of speed, and one
small refusal that NOTES.md rules out.

### Bugs

**1. `revise` takes minutes to say that a pin clashes with a kept day.**
- Input: take `hospital(182)` from test/large.py, and the menu that `solve --csv` gives for it. Add
  the pin `{"dish": "main 1", "day": 2}`, a dish that day 2 doesn't have. Run
  `revise PLAN MENU --keep 1-28`.
- Right answer: the clash `main 1 is pinned to day 2` and `Day 2 is kept`, within seconds. A theme
  day on food that's already ordered is an ordinary slip, and day 2 alone shows it. With those 28
  days' servings written as pins instead, `solve` names a minimal clash in 2.3 s.
- What it did: it knew within 1 s that no menu is possible. After the default 30 s it listed all 42
  rules and kept days, with none called needed, which gives her nowhere to start. With
  `--time-limit 400s` it named the two, after 230 s. With only `--keep 2` that took 78 s.
- Shorter cycles have it too. `hospital(84)` lists all 42 at the default limit, and needs 64 to 83 s.
  `hospital(28)` needs 12 s, against 0.5 s as pins. README.md warns of slow narrowing only for a
  year, and gives under a second to refute four weeks. (Three or four runs shared four cores.)

**2. A limit with a bound of 13 to 18 digits can be refused.** This is minor.
- Input: a plan of 2 days and one dish, with the limit
  `{"name": "x", "per": "day", "at_most": 10000000000000}`, as a way to write "no limit".
- Right answer: a menu. NOTES.md says that a limit is refused only if it could need more than 18
  digits, and this needs 14.
- What it did: exit 2, with `"limits[0].at_most": is out of range`. 9223372036854 is the largest
  whole bound that it takes.

### For the owner to decide

Each of these is as README.md or NOTES.md says, but could hurt a user.
- **Most swaps are turned down.** Only 3 of the 45 pairs of days in the demo's menu can be swapped.
  The ticket's own example, Tuesday and Thursday (`2 4`), exits 1 with no menu. The ticket says that
  swap exits 0, and rule 1 says that it mustn't. This is the open question in NOTES.md.
- **A newly declared allergen counts as absent from every label.** Add `sesame` to the demo's
  `allergens`, and ban dishes that `may_contain` it on day 1. Pesto pasta and Beef tacos are served
  there with no warning, though nobody has looked at a label for sesame.
- **A daily minimum skips a day that lacks its course.** Under "a nut-free main every day", a day
  that serves only a nut cake gets "The menu keeps every rule."
- **`revise` drops notes without saying so.** A row with an empty dish and the note "nut-allergic
  visitor" comes back filled, with no note. So does a row whose dish is `Chili ` with a stray space,
  which is replaced. The list of changes doesn't mention the notes.
- **Amounts with six decimals can be refused.** A dish with 83.333333 of a gravy, which is 0.333333
  stock, which is 0.016667 salt, can't have a daily salt limit of 5, since that needs 19 digits.
- **A small plan can take gigabytes.** 1,000 days of 200 dishes, each 300 days apart, took 1.6 GB
  before its 10 s ran out.

### What was tried
- About 9,000 random small plans, against a brute-force model written apart from the project's.
  `solve`, `check`, `swap` and `revise` (with gaps, repeats, kept days and notes) all agreed with it,
  including minimal clashes, fewest new servings and the order of swapped rows.
- Menu files with a byte-order mark, CRLF, quotes, notes of several lines and other encodings, and
  ones that were cut short, doubled or piped in. Plans with repeated keys, nulls, typos, odd names and
  extreme numbers. Bad days, `--keep` lists and time limits, and a full disk.
- Exact rotations of up to 1,000 days, and school menus whose limits were set to just what a known
  menu uses, which all took under a second. Revisions of school and hospital cycles of up to 994
  days, and cycles of up to 60,000 servings.
- The library from another project: README.md's example, `revise`, `swap` and their mistakes.

## 2027-01-07, a second look, at 7310145

The code is the same as above, so those findings stand. Again, no wrong answer was found, and no
panic. There are two bugs of speed, in small plans whose only rule is a spacing. README.md warns that
limits close to the edge "can take much longer", but these take minutes where seconds would do.

Both have a lunch on weekdays only, written as NOTES.md advises: the meal's `days` are 1 to 5, 8 to
12, and so on. The dishes are `D0`, `D1` and so on, in that order, each `{"courses": ["main"]}`. The
one rule is `{"name": "No repeats", "each_dish": true, "days_apart": 10}`.

### Bugs

**1. `solve` doesn't settle three school weeks with one rule, even in ten minutes.**
- Input: 21 days, two mains at each lunch, and 17 dishes. That's 30 servings.
- Right answer: the clash `No repeats`, within seconds. A dish can be served at most twice, 10 and 11
  days apart. From a Wednesday, those are a Saturday and a Sunday. So the six Wednesday servings need
  six dishes of their own, and the other 24 need 12 more, which makes 18.
- What it did: exit 3 after 600 s, with "A menu may still exist, so try a longer --time-limit". She
  never learns that she's a dish short. With 18 dishes it gives a menu at once, and with 14 the clash.
- Others like it had no answer in the time that I gave them: 16 dishes in that plan (20 s), and 28
  days with 15 dishes at 9 days apart (60 s).

**2. `solve` takes over six minutes to find a menu that another seed finds in a quarter of a second.**
- Input: 42 days, three mains at each lunch, and 24 dishes, with the default seed.
- Right answer: a menu, within seconds. `--seed 2` and `--seed 3` each give one in 0.24 s or less.
  Three copies of the menu for one main and 8 dishes, each with its own dishes, pass `check` too.
- What it did: exit 3 at the default 30 s. Its advice is a longer limit, and says nothing of seeds.
  With `--time-limit 400s` it gave a menu after 389 s. (Up to four runs shared four cores.)
- Four of the seeds 1 to 8 had no menu after 2 s. With four mains and 32 dishes, which four copies
  would fill, none of the eight had one, and the default seed had none after 20 s.

### For the owner to decide

- **A dish with no recipe is called nut-free once it lists any other allergen.** Add
  `"Brownie": {"courses": ["side"], "allergens": ["milk"]}` to the demo, take out the beef budget, and
  ban sides that `may_contain` nuts. Brownie is served twice, and `allergens` shows `milk` with no
  warning. That follows from a label being whole. But README.md's table calls a dish's `allergens`
  "further" ones, so she may think that she's only adding to what's known.
- **`"free_of": null` switches an allergen rule off.** Put it in the demo's "A nut-free main every
  day", and Chicken satay and Pesto pasta can be pinned as day 1's two mains, with exit 0. `[]` is
  refused there. A plan that's exported from a sheet with an empty cell could have either.
- **`revise` can drop the note of a serving that stays.** If a row is listed twice, and only the second
  has a note, that serving comes back with none. Nothing says that a note was dropped.
- **A large plan takes long to read, and `--time-limit` doesn't cover that.** Take 364 days of the
  hospital's 12 slots, 500 dishes for each of its four courses, and only its `No repeats`. `check`
  takes 11 to 15 s, and `solve --time-limit 1s` stops after 13 or 14 s.

### What was tried
- Plans of real size, where the first review had small ones. Of 12,000 random cycles of two to six
  weeks, 20 had no answer in 3 s. Then 14 to 42 days under one spacing, adding a dish at a time.
- About 1,500 revisions of such plans, after a dish, pin, spacing, course or week had changed, some
  with amounts of 13 digits. Each agreed with `solve` on whether there's a menu.
- About 4,900 revisions with limits of 30 µs to 20 ms, many with kept days. Each menu passed `check`
  with the right count, and no clash allowed a menu when its rules were tried alone.
- What README.md says is only tested. The days, totals and dishes in 42,000 of `check`'s complaints
  matched a model of my own. In 159 plans, no single replacement improved a solved or revised menu.
- Revising the hospital's four weeks and its year, with a week added or cut, a meal renamed, days
  missing or exchanged, and no rows at all. Each was settled within 5 s.
- Odd forms of `of`, `dishes`, amounts and a row's day. Names with line breaks, quotes, a NUL or a
  byte-order mark came through `solve --csv`, `check` and `swap` unchanged.
