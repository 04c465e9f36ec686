# People Reached Report

Adding up attendance can make an aid project seem to reach more people than live in its district.
This page is a quarterly form that gives a lower and an upper bound on the number of *different*
people. It challenges a headline that's outside them, and writes a report that explains the overlap.
It does the same for the year to date, and says how many people were new in each quarter.

It runs in the browser, with no server. It's written in Stet, whose pages are experimental, and it
has been tried only in Chromium. To start it, run `stet run --watch` in this folder, and open the
address that it prints. `stet release` writes a site that you can host to site/dist.

## From a blank form to a report

The page opens on a made-up project. These steps replace it with a small one of your own.

1. Press **Start your own form**, and choose Q1 under **Quarter**.
2. Type `Ridge` under **New village** and `500` under **Population**, and press **Add village**.
3. Open **Attendance**, and add the activities `Clinic` and `Cash`, with the age bands that are offered.
4. Each **+** in the table is a register, which holds one activity's counts in one village. Open
   Clinic's, type `200` for females aged 18–59, and press **Save counts**. Do the same with `120` for
   Cash. The range is **200 to 320**, since all of the 120 may have been at the clinic, or none.
5. Open **Repeats**, which takes what you know and suggests which registers are worth comparing. Choose
   Ridge and At least, and type `80`. Choose Cash under **Who came to** and Clinic under **Also came
   to**, and press **Add fact**. The range is now **200 to 240**.
6. Type `320` under **Your headline**, and press Enter. The page answers "More than your registers allow".
7. Open **Report**. It says that the project "reached at least 200 and at most 240 different people", and
   shows each village's working. You can print it, download its tables or copy its summary.

To go on to the year, choose **Start the next quarter** from the **Form** menu, and give Clinic `150`
women in the same way. Then press **Year to date**, in the bar that appears. The year's range is **200
to 390**, and its report says that 0 to 150 people were new in Q2. The year has its own headline, and
its own Repeats for the facts that join two quarters.

Under **Age bands** you can type a donor's bands for the report, or let the page find the finest that
fit every count. The form is kept in this browser as you go, and the **Form** menu saves it to a file,
or adds quarters from one.

## What's proved

A form *could be true* if some real people fit its populations, counts and facts, under the rules for
counting below. census.stet and crowd.stet say just what that means, and year_census.stet and
lives.stet do so for a year. These rules are proved for every form that the page can hold. They're
about what has been saved, and not what's still being typed.

| For a quarter | In site/src/rules |
|-|-|
| **The true number is in the range.** A form that could be true gets a range, and any real people who fit it are of a number between the bounds. | reach.stet |
| The upper bound never exceeds the population of the villages where anyone attended. | reach.stet |
| The lower bound is never below any one activity's attendance, in one village or over them all. | reach.stet |
| A village's bounds are worked out from just what the form says. Its upper bound is never above its attendances, less the repeats that any one fact gives. | reach.stet |
| A form has either a range or a problem in one of its villages. A village whose figures could be true never has one. | reach.stet |
| A headline is challenged exactly when it's outside the range. | headline.stet |
| Each column of a table adds up to its total. The villages add up to both bounds, and the ages and the sexes each add up to the lower bound. Attendances by village, by activity, and by age and sex each add up to all that was entered. | tables.stet |
| Each attendance is under its own sex, and in the band that holds its ages. If none does it's "In no single band", and if they weren't recorded it's "Age unknown". | tables.stet |
| In the lower bound, no band or sex has more people than really are of it and were recorded as such. So an unknown age is in no band, not even "0+". Each has at least as many as any one activity recorded. | tables.stet |

| For the year | In site/src/rules |
|-|-|
| **The true number is in the year's range.** A year that could be true gets a range. If a quarter has none, the year has none. | year_reach.stet |
| A village's lower bound is never below its lower bound in any quarter. Its upper bound is never above its population for the year, nor above its quarters' upper bounds added up, less the repeats that any one fact across quarters gives. | year_bounds.stet, year_reach.stet |
| Each column of a table adds up to its total. The villages add up to both bounds, the sexes to the lower bound, and the quarters to all the attendances. | year_tables.stet |
| The females and the males that are counted in each village are never more than really came. | year_bounds.stet |
| **The true number of new people is in each quarter's range for them.** That range is never backward, below 0 or above the quarter's upper bound. In the earliest quarter, it's the quarter's own range. | year_newcomers.stet |

| For changes | In site/src/rules |
|-|-|
| Saving a count in a box changes that box, and no other. | changes.stet |
| When an activity's bands change, each count keeps its sex, and goes to the band that holds its ages, or else to unknown. An unknown age stays unknown, and no other count changes. | changes.stet |
| Unless the page asked and got a yes, no removal of a village or an activity, and no change of bands, loses a fact or takes a count out of its box. Nor does a new year start. | losses.stet and ../app.stet |
| A change within one quarter leaves the others as they were. Starting the year's next quarter, or adding or removing a fact across quarters, changes no quarter that's already there. | year_changes.stet, losses.stet |
| Removing a fact across quarters takes just one, and none that says anything else. | year_changes.stet |
| In the quarters, renaming a village changes only names, and renumbering a quarter changes only its number. | year_changes.stet |
| A year that takes another's place has a different id, and none of its quarters has the id of one that went. Undo never lowers the count from which a quarter's villages, activities and facts get their ids. | year_changes.stet |

A proof says nothing of a call that panics or never ends. It isn't proved that renaming, renumbering or
starting the next quarter keeps the facts across quarters and the year's headline. Some rules hold
because they're checked on every call:

- The proofs need the form to hold together, with no id, quarter or village there twice, and every
  count and fact belonging to an activity. That's proved of a blank form, of any that's read, and of
  the changes in changes.stet, and the example is tested. It's also checked after every change, along
  with the order of the quarters, which is checked on reading too.
- A removal or new bands are refused if they'd lose more than was agreed to. What's proved is that this
  check misses nothing, and can't be skipped.
- No range is shown backward, because its bounds are compared. A quarter or a year whose bounds cross
  has no range.
- The bands, or the sexes, never add up to more than the lower bound. Only a bug in the search could
  make them, and the report would then stop with an error.

## What's only tested

Many tests use honest forms that are filled in from generated people, who are shown to fit them in the
proofs' sense. The tests check these things.

- **The ranges are narrow.** With two activities, a quarter's is exact. With every sex recorded and no
  facts, the lower bounds match separate models, though for new people that's tried only with ample
  populations and one register in the quarter. Each fact raises a lower bound at least as far as it
  would alone. While populations stay the same, the range of new people is no wider than one year to
  date taken from the next.
- **Impossible figures are noticed,** and each problem is explained under the right village and
  quarters. Two activities, and facts about three, are compared with models that try every overlap.
- **The reports show the right figures.** That covers each village's row and working, and the year's
  quarters, attendances and sexes. New people are the same on the page, in the download and in the summary.
- **A change goes where it was meant.** The page finds the quarter, village, box or fact that was typed
  in or pressed, even when another tab renames, removes, undoes or replaces things meanwhile.
- **The page asks before a loss,** with the right numbers and never needlessly, and carries out a yes.
  It also asks before it replaces the form. New bands are accepted unless a box would overflow.
- **The other changes do what they say.** Villages are matched and renamed rightly, a file's quarters are
  added whole, bands are read and fitted, and a form whose ids have run out can still be added to.
- **Saved work is kept.** No tab erases another's, and a register saves just the boxes that were changed.
  An older build's form is moved safely. A script kills a real Chromium to show that a save outlasts that.
- **The page draws, prints, opens, copies, downloads and undoes rightly,** against answers that were
  worked out by hand, and the steps above work as shown. Every register can be tapped on a phone,
  however long the names are. Where printed sheets break isn't tested.

## The rules

### Counting people

- People are counted where they live. Villages that attend together have to be entered as one place, or
  the lower bound can be too high.
- A register counts each person once, so sessions that were counted separately are separate activities.
- A person has one age, in whole years, for the whole quarter. A child who is 4 on one register and 5 on
  another can be counted twice in the lower bound.
- A missing population, a register that's larger than its village, or facts that are found to be
  impossible leave no range, and the page says what to put right.
- The lower bound's rows "Unknown or not settled" and "Other, unknown or not settled" also hold people
  whose age and sex were recorded, if the form doesn't show which row they're in.
- Two names are the same village if they differ only in capitals, in how an accent was typed, or in runs
  of spaces, including no-break spaces. So "OldFerry" and "Old-Ferry" aren't "Old Ferry".

### The year

- A form holds one year's quarters, each with its own number. The next quarter follows the latest, with
  the same villages and activities. After Q4 it starts a new year, and the page first says which
  quarters would go. Only Undo can remove a quarter. After a reload, the latest is open.
- The project, the district and the year belong to the whole form. Each quarter has its own villages,
  populations, activities, bands, counts, facts, headline and field officer.
- A village that's added under a name that another quarter has is that village. A new name goes to
  every quarter, and is refused if any quarter has it for another village.
- People keep their village and their sex. Between quarters they may turn one year older, once in the
  year, and they never get younger.
- A village's population for the year is its largest among the quarters in which it was served. That's
  taken to include everyone who lived there during the year.
- The year's range adds up its villages' ranges. It has none if a village's quarters are found not to
  fit together, as when they need more people than live there, and the page names those quarters.
- A fact across quarters affects only the year. One about a village needs that village in both quarters.
  One about every village also holds where a quarter lacks the village, and there nobody came.
- A file's quarters can be added if it's for the same year, and has none that the form holds. Its
  villages match by name, the page asks about the rest, and no two can be the same village. The form
  keeps its own names, project, district and year's headline, and takes the file's only where it has none.

### New people

- A person is new in the earliest of the form's quarters in which they came to anything, so everyone is
  new in the first quarter in which their village was served. Earlier years, and quarters that aren't
  on the form, aren't taken into account.
- Only the year's report gives new people, beside each quarter's range, as in "Q2 2027: 150 (new: 0 to 150)".
- They rest on the whole year. A later quarter's counts or facts can narrow an earlier one's new people,
  and its larger population can widen them, even after the figure has gone to a donor.
- Their range is often narrower than one found by taking one year to date from the next, since doubt
  about how many came earlier needn't be doubt about who is new.

### Keeping your work

- Tabs share the one form, and each changes only what was edited in it. Undo keeps the last 100 changes,
  until a reload or another tab's save.
- The page asks before it removes a village or an activity that has counts or facts, and says how many
  would go. A fact goes with either of its activities, or with its village in either quarter. A fact
  about every village goes only with an activity.
- It asks once before new bands put a count in a wider band, or make its ages unknown. If another tab
  enters more that would be lost while the page is asking, nothing is changed.
- What's typed is saved only for the form, quarter, village and activities that it was typed for, even if
  they've been renamed. If another tab takes away the open register, nothing is saved, and the page says
  so until that's dismissed.
- A half-filled fact, village or activity stays with its quarter, and a fact across quarters with its
  form. They go when the form is replaced, even by a file of the same form, and Undo brings them back.
- The browser asks before you leave anything that's half filled in or being typed over, or a form that it
  had no room to save. Escape, like Cancel, throws away a half-filled register without asking.
- A saved change outlasts a browser that's killed, and is back a moment after the page opens.
- A form that an older build saved opens as it is. It moves when it's first changed, and from then on
  older builds can't see it or change it.

## Rarer limits

### In the figures

- With three or more activities, a range may be wider than it need be, if there are facts or missing
  sexes. So may a range of new people, outside the cases that are tested.
- Some contradictions go unnoticed, within a quarter or across quarters. They're those that take four
  activities and aren't a chain of facts, such as three separate groups that can't all fit in a fourth,
  and some among three that turn on ages, sexes or the population. Such a form gets a range that the
  proofs about real people don't cover, and its headline can be called "Safe to publish".
- If such a contradiction makes the bounds on a village's new people cross, the year keeps its range and
  its report. After the village's first quarter, its new people are then from 0 to each quarter's upper
  bound, with no warning.
- New people don't narrow the year's range, so its report can pass a headline that they, added up, rule out.
- The year's search follows only short chains of facts. In a tangle of them, its table by sex can have
  fewer women or men than one quarter's, though the report says that each has as many as the registers prove.
- A suggested question allows for just its two registers, so the population can still rule out an answer
  that's within its range, and leave the form with no range.
- Bands that all cross fit only "0+", as when 15–24 is used beside 0–17 and 18+. Type the donor's bands
  to get a breakdown.
- A village that was misspelled in one quarter is another village, whose people all count as new. It
  can't be merged with the right one, so remove it there and enter it again.
- A form that was saved with two names that differ only in their spaces keeps them as two villages. A
  name then goes to the one that's spaced the same way, or else to the first.
- Quarters that are added to the made-up project join its people, under its name, and the printed report
  doesn't say that they're made up. Start your own form first.

### In tabs and storage

- A frozen tab can drop a fact without a word, if another tab has removed its village or activity.
- New bands in one tab erase the counts that are being typed for that activity in another, with no warning.
- If two tabs save within a few milliseconds of each other, one save can be lost.
- The browser has about 5 MB of room. Moving an older build's form takes room for a second copy. Without
  that it stays as it was, and the page says that changes couldn't be saved, so save it to a file, start
  a blank form and open the file. A change that a kill took also needs room to come back.
- After a save has failed, a change in a second tab can stop the first from saving again, with no new
  notice, though the browser still asks before the page is left.
- A new form or quarter gets its id from one of four billion random starts. An id can be used again by a
  tab that still runs an older build, or in a hand-made file whose ids have run out.

### In speed

The page is frozen while it works, and the year is worked out only while it's shown. These times are
for 40 villages.

- With 12 activities in a few broad bands, and four quarters, saving a register takes about 0.1 s, and
  opening the year about 0.4 s. New people can make the year's report take up to twice as long to open.
- Opening the year takes 2 s or more if every register has unknown ages and sexes, or if a hundred facts
  each keep two activities apart in every village. With three hundred, it takes over 10 s.
- It took 68 s when one of three activities had single years of age, and 78 s with 12 activities in
  five-year bands and a chain of facts.
- In a single quarter, with four activities in single years and six facts that keep them apart, each
  saved count or headline takes about 25 s, and a reload 48 s. With six such activities and no facts,
  Repeats takes 22 s to open.
- With 52 activities in five-year bands, Repeats takes about 20 s to open, and as long to add each fact.

## For programmers

To check it all, run `stet prove --thorough` and `stet test --thorough --scripts`. The rules are in
site/src/rules. Start with yearbook.stet, which says how the page's words and the code's types
correspond. The views are in site/src/views, and they make changes through state.stet, which has
saving.stet keep them and history.stet undo them. Page tests take their steps from views/driving.tests
and their forms from rules/years.tests, and those of two tabs are in site/src/two_tabs.

The lower bound adds up groups who must be different people, less any who could be in two groups
(Bonferroni's inequality). An unproved search picks the groups, and proved code counts them. The upper
bound adds up the registers, takes off the known repeats without taking anyone off twice (Hunter's
bound), and stops at the population. Facts are checked in pairs of activities, along with the repeats
that follow from any chain of them. The year treats all its registers in the same way, with ages in
quarters of a year, and is then narrowed by the quarters' own bounds. New people are bounded both
directly and as the growth of the year to date, and each of those ranges narrows the other.

The page uses Stet's look, icons, uploads, extra/data_table, extra/undo, and the dialog, toasts, tabs,
menus and tooltips widgets. It leaves out these parts.

- A register has plain fields in place of data_table's grid, since they bring up a phone's number pad
  at the first tap.
- Villages and activities are chosen from short lists, which suit a select better than a combobox.
- The quarters are segmented buttons, since the parts of the form are tabs already.
- There are no shortcuts, since the focus is nearly always in a field, which has its own keys for undoing.
