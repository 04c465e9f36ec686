# People Reached Report

Adding up attendance can make an aid project seem to reach more people than live in its district.
This page is a quarterly form that gives a lower and an upper bound on the number of *different*
people, challenges a headline that's outside them, and writes a report that explains the overlap.
It does the same for the year to date, and says how many people were new in each quarter.

It runs in the browser, with no server. It's written in Stet, whose pages are experimental, and it
has been tried only in Chromium.

    stet run --watch    # serves it, and prints its address
    stet release        # writes the site to site/dist

## Using it

It opens on a made-up example. Change that, or press **Start your own form**.

1. **Villages.** Enter each one and its population.
2. **Attendance.** Add each activity with its own age bands, then its counts in each village.
3. **Repeats.** Add what you know, such as "exactly 300 came to both". The page suggests which
   registers are worth comparing.
4. **Age bands.** Type your donor's bands, or let the page find the finest that fit every count.
5. **Report.** Print it, download its tables or copy its summary. It shows each village's working.

The form is kept in this browser as you go. The **Form** menu saves it to a file, starts the next
quarter with the same villages and activities, or adds quarters from a file. With two quarters or more,
a bar shows which is open, and its **Year to date** has the year's range, headline and report, and the
facts that join two quarters. Tabs share the one form, and each changes only what
was edited in it. The browser asks before you leave a half-filled register, fact, village or activity,
an entry that's still being typed over a saved one, or a form that it had no room to save.

The page asks before it removes a village or an activity that has counts or facts, and says how many
would go. A fact about every village goes only with one of its activities. It also asks, once, before
new bands put a count in a wider band or make its ages unknown. If another tab enters more that would
be lost while it's asking, nothing is changed. Undo keeps the last 100 changes, until a reload or another
tab's save.

What's typed is saved only for the form, quarter, village and activities that it was typed for, even if
they've been renamed since. A half-filled fact, village or activity stays with its quarter, and a fact
across quarters with its form. They go when the form is replaced, even by a file of the same form, and
Undo brings them back with it. If another tab takes away the register that's open, nothing is saved,
and the page says so until that's dismissed.

A saved change outlasts a browser that's killed, as by a flat battery, and is back a moment after the
page opens. A form that an older build saved opens as it is. It moves when it's first changed, and
from then on older builds can't see it or change it.

## Its rules and limits

- **People are counted where they live.** Villages that attend together have to be entered as one
  place, or the lower bound can be too high.
- **A register counts each person once.** Sessions that were counted separately are separate
  activities.
- **A person has one age, in whole years, for the whole quarter.** A child who is 4 on one register
  and 5 on another can be counted twice in the lower bound.
- **A register that's larger than its village gives no range,** and the page says what to put right.
  It does the same for a missing population, and for facts that it finds to be impossible.
- **With three or more activities, the range may be wider than it need be,** and some contradictions
  may go unnoticed. "Where the proofs stop" says which. A headline can then be called "Safe to
  publish" though the facts are impossible.
- **A suggested question allows for just its two registers,** so an answer within its range can still
  be ruled out by the population, and leave the form with no range.
- **Spelling isn't guessed at.** Two names are the same village if they differ only in capitals, in
  how an accent was typed, or in runs of spaces, including no-break spaces. So "OldFerry" and
  "Old-Ferry" aren't "Old Ferry", and each is counted as another village. A form that was saved with two
  names that differ only in their spaces keeps them as two villages. A name then goes to the one that's
  spaced the same way, or else to the first.
- **Escape throws away a half-filled register** without asking, as Cancel does.
- **New bands in one tab erase the counts that are being typed** for that activity in another, with no
  warning.
- **A frozen tab can drop a fact without a word,** if another tab has removed its village or activity.
- **Bands that all cross fit only "0+",** as when 15–24 is used beside 0–17 and 18+. Type the donor's
  bands to get a breakdown, with the counts that cross them in a row of their own.
- **The browser has about 5 MB of room.** Moving an older build's form takes room for a second copy,
  and without that it stays as it was, and the page says that changes couldn't be saved. Save it to a
  file, start a blank form and open the file. A change that a kill took also needs room to come back.
- **After a save has failed,** a change in a second tab can stop the first from saving again, with no
  new notice, though the browser still asks before the page is left.
- **The lower bound's last rows** are "Unknown or not settled" and "Other, unknown or not settled".
  They also hold people whose age and sex were recorded, if the form shows that they exist but not
  which row they're in.

### The year

- **A form holds one year's quarters,** each with its own number. The next quarter follows the latest.
  After Q4 it starts a new year, and the page first asks, and says which quarters would go.
- **Each quarter has its own** villages, populations, activities, bands, counts, facts, headline and
  field officer. The project, the district and the year are those of the whole form.
- **A village is known by its name.** One that's added under a name that another quarter has is that
  village. A new name goes to every quarter, and is refused if any quarter has it for another village.
- **A file's quarters can be added** if it's for the same year, and has none that the form holds. Its
  villages match by name, and the page asks about the rest. No two of them can be the same village.
  The form keeps its own names, project, district and year's headline, and takes the file's only where
  it has none.
- **Quarters that are added to the example join its made-up people,** under its project's name, and
  the printed report doesn't say that they're made up. Start your own form first.
- **A fact across quarters affects only the year.** It goes with either of its activities, or with its
  village in either quarter, and is counted in the question that's asked first.
- **People keep their village and their sex.** Between quarters they may turn one year older, once in
  the year, and they never get younger.
- **A village's population for the year is its largest** among the quarters in which it was served.
  That's taken to include everyone who lived there during the year.
- **The year's range adds up its villages' ranges.** A village's lower bound is never below any
  quarter's, and adds up groups who can't be the same people. Its upper bound is never above its
  population, nor above its quarters' upper bounds added up, less the repeats that any one fact across
  quarters gives.
- **The year's table by sex can have fewer women or men than one quarter's,** in a tangle of facts,
  though the report says that each sex has as many as the registers prove.
- **The year has no range** while a quarter has none, or a village's quarters are found not to fit
  together, as when they need more people than live there. The page names the village and the quarters
  to put right.
- **A fact about one village needs it in both quarters.** One about every village also holds where a
  quarter lacks the village, and there nobody came.
- **A quarter can't be removed,** other than by Undo. After a reload, the latest is open.
- **A village that was misspelled in one quarter** can't be merged with the right one. It has to be
  removed there and entered again. Until then it's another village, whose people all count as new.

### New people

- **A person is new** in the earliest of the form's quarters in which they came to anything. Earlier
  years, and quarters that aren't on the form, aren't taken into account.
- **The year's report gives them beside each quarter's own range,** as in "Q2 2027: 150 (new: 0 to
  150)", on the page, in print, in the download and in the copied summary. A quarter's own report doesn't.
- **Everyone in the earliest quarter is new,** so its two ranges are the same. That also goes for a
  village's part of the first quarter in which it was served.
- **They rest on the whole year,** with the year's population for each village. So a later quarter's
  counts or facts can narrow an earlier one's new people, and its larger population can widen them,
  even after the figure has gone to a donor.
- **Their range can differ from one found by hand,** by taking one year to date from the next. It's
  often narrower, since doubt about how many came earlier needn't be doubt about who is new.
- **If their bounds cross in a village,** its figures hold a contradiction that the year's checks
  missed. The year keeps its range and its report. After that village's first quarter, its new people
  are then from 0 to each quarter's own upper bound, with no warning.
- **They don't narrow the year's range,** so its report can pass a headline that its own new people,
  added up, rule out.

### How long it takes

These times are for 40 villages. The page is frozen while it works.

- **With 12 activities in a few broad bands,** and four quarters, saving a register takes about 0.1 s,
  and opening the year about 0.4 s. The year is worked out only while it's shown.
- **Unknown ages and many facts slow the year.** Opening it takes 2 s or more if every register has
  unknown ages and sexes, or if there are a hundred facts that each keep two activities apart in every
  village, and over 10 s with three hundred. New people are worked out only for the year's report, and
  make it take up to twice as long as that to open.
- **With fine age bands, opening the year can take over a minute.** It took 68 s when one of three
  activities had single years of age, and 78 s with 12 activities in five-year bands and a chain of facts.
- **Fine bands can slow a single quarter too.** With four activities in single years and six facts that
  keep them apart, each saved count or headline takes about 25 s, and a reload 48 s. With six such
  activities and no facts, Repeats takes 22 s to open.
- **So can dozens of activities.** With 52 in five-year bands, Repeats takes about 20 s to open, and as
  long again to add each fact.

## The rules, and what's proved

A form *could be true* if some real people fit its populations, its counts and its facts, with each
person in just one village, and of one age all quarter. census.stet and crowd.stet say just what that
means. These rules are proved for every form that the page can hold. They're about what has been
saved, and not what's still being typed.

| Rule | In site/src/rules |
|-|-|
| The upper bound never exceeds the population of the villages where anyone attended. | reach.stet |
| The lower bound is never below any one activity's attendance, in one village or over them all. | reach.stet |
| **The true number is in the range.** A form that could be true gets a range, and any real people who fit it are of a number between the bounds. | reach.stet |
| A village's bounds are worked out from just what the form says, with no count or fact lost or made up. Its upper bound is never above its attendances, less the repeats that any one fact gives. | reach.stet |
| A form has either a range or a problem in one of its villages. A village whose figures could be true never has one. | reach.stet |
| A headline is challenged exactly when it's outside the range. | headline.stet |
| Each column of a report's table adds up to its total. The villages add up to both bounds, and the ages and the sexes each add up to the lower bound. | tables.stet |
| Attendances by village, by activity, and by age and sex each add up to all that was entered. | tables.stet |
| Each attendance is under its own sex, and in the row for the band that holds its ages. If none does it's "In no single band", and if they weren't recorded it's "Age unknown". | tables.stet |
| In the lower bound by age or by sex, no band or sex has more people than really are of it and were recorded as such. So an unknown age is in no band, not even "0+". Each has at least as many as any one activity recorded. | tables.stet |
| When an activity's bands change, each count keeps its sex, and goes to the band that holds its ages, or else to unknown. An unknown age stays unknown, and no other count changes. | changes.stet |
| Saving a count in a box changes that box, and no other. That it's the box where the count was typed is only tested. | changes.stet |
| Removing a village or an activity, or changing an activity's bands, loses no saved fact and takes no saved count out of its box, unless the page asked and got a yes. | losses.stet, with the claims in ../app.stet |

A year could be true if some real people fit every quarter and every fact, and age as the rules above
allow. year_census.stet and lives.stet say just what that means.

| Rule for the year | In site/src/rules |
|-|-|
| **The true number is in the year's range.** A year that could be true gets a range, and any real people who fit it are of a number between the bounds. | year_reach.stet |
| If a quarter has no range, the year has none. | year_reach.stet |
| A village's lower bound is never below its lower bound in any quarter. Its upper bound is never above its largest population while it was served, nor above its quarters' upper bounds added up, less the repeats that any one fact across quarters gives. | year_bounds.stet, year_reach.stet |
| Each column of the year's tables adds up to its total. The villages add up to both bounds, the sexes to the lower bound, and the quarters to all the attendances that were entered. | year_tables.stet |
| **The true number of new people is in each quarter's range for them,** for any real people who fit the year. | year_newcomers.stet |
| A quarter's range of new people is never backward, below 0 or above that quarter's upper bound. In the earliest quarter, it's the same as the quarter's range. | year_newcomers.stet |
| The females and the males that are counted in each village are never more than really came. That the year's table by sex shows those counts, in the right rows, is only tested. | year_bounds.stet |
| A change within one quarter, such as adding or removing a village, leaves the other quarters as they were. Starting the year's next quarter, or adding or removing a fact across quarters, changes none that's already there. | year_changes.stet, losses.stet |
| A year that takes another's place, as a file or a blank form does, has a different id, and none of its quarters has the id of one that went. Undo never lowers the count from which a quarter's villages, activities and facts get their ids. That the page takes these steps, and goes by these ids, is only tested. | year_changes.stet |
| Removing a fact across quarters takes just one, and none that says anything else. That it's the one whose button was pressed is only tested. | year_changes.stet |
| In the quarters, renaming a village changes only names, and renumbering a quarter changes only its number. | year_changes.stet |
| Removing a village or an activity takes no fact across quarters, and no new year starts, unless the page asked and got a yes. | losses.stet, with the claims in ../app.stet |

### Where the proofs stop

- A proof says nothing of a call that panics or never ends, or of what a view draws.
- Which quarter, village and activity a change is made to is the page's choice, and isn't proved. It goes
  by ids, and a new form or quarter gets its own from one of four billion random starts. An id can be
  used again by a tab that still runs an older build, or in a hand-made file whose ids have run out.
- It isn't proved that renaming, renumbering or starting the next quarter keeps the facts across
  quarters and the year's headline.
- Several rules need the form to hold together: no id is used twice, and every count and fact belongs
  to an activity. That's proved of a blank form, of any that's read, and of each function in
  changes.stet. The example is tested, and state.stet checks it at run time after every change. A year
  also needs each of its quarters, and each quarter's villages, to be there just once. That's proved of
  any year that's read, and checked at run time after every change.
- Some contradictions go unnoticed: those that take four activities and aren't a chain of facts, such
  as three separate groups that can't all fit in a fourth, and some among three that turn on ages, sexes
  or the population. The same goes for facts across quarters. Such a form gets a range though no real
  people fit it, and then the rules about real people say nothing.
- That a removal or new bands lose no more than was agreed to is checked on every call, and the
  change is refused if they would. What's proved is that the check misses nothing, and can't be skipped.
- That the lower bound isn't above the upper is checked on every call. If it is, there's no range. The
  same is checked of new people. If their bounds cross, that village's later quarters get 0 to their
  own upper bound, with no warning.
- The proofs about new people take the quarters in the order that the form holds them. That it's the
  order of their numbers is checked when a year is read, and after every change.
- That the bands, or the sexes, don't add up to more than the lower bound is checked on every call
  too. Only a bug in the search could make them, and the report would then stop with an error.

### What's only tested

Many of these are tried on honest forms that are filled in from generated people, in three villages
with eight activities.

- That the range is narrow, beyond the rules above. Each fact raises the lower bound at least as far
  as it would alone. With every sex recorded and no facts, the lower bound matches the smallest crowd
  that a separate model can build. With two activities the range is exact, and figures that nobody
  fits are refused. With more, facts or missing sexes can leave it wider than it need be.
- That figures which can't be true are noticed, beyond what the bounds' own rules force, and that each
  problem is explained rightly. Facts about three activities are compared with a model that tries
  every way in which they could overlap.
- That real people do fit an honest form in the proofs' sense, so that those aren't about nothing.
- That the other changes do what they say, and that new bands are accepted unless a box would
  overflow, with a true warning of how many ages they'd lose.
- That the question before a loss has the right numbers, isn't asked needlessly, and has its yes
  carried out. Also that the page asks before it replaces the form, or starts the next quarter.
- That each village's row has its own population and attendances, and its working matches its bounds.
- That the year's range is narrow. With every sex recorded and no facts, its lower bound matches the
  smallest crowd that a separate model can build, and each fact raises it at least as far as it would
  alone. Its search follows only short chains of facts, so in a tangle of them a sex may have fewer
  people in the year's table than in a quarter's.
- That the year's report has each quarter's own range and the same attendances in both its tables, that
  its working matches its bounds, and that its problems name the right village and quarters.
- That the ranges of new people are narrow. While the populations stay the same, they're no wider than
  one year to date taken from the next. With every sex recorded, no facts, ample populations and one
  register in the quarter, the lower bound matches a model that pairs its people with earlier
  attendances. Otherwise a range may be wider than it need be.
- That the page, the download and the copied summary give the same figures for new people.
- That villages are matched and renamed rightly, however their names are spaced, and that a file's
  quarters are added whole.
- That each kind of entry is saved for just what it was typed for, when another tab renames, removes,
  undoes or replaces things meanwhile.
- That every register can be seen and tapped on a phone, however long the names are.
- That a form whose ids have run out can still be added to.
- Reading and naming age bands, and finding the finest that fit.
- All that's drawn, saved, opened, copied and downloaded, and Undo. Page tests compare the figures
  and drawings with answers that were worked out by hand. What's printed is tested, but not where
  the sheets break.
- That a save outlasts a kill, for which a script kills a real Chromium, and that an older build's
  form is moved safely.
- That a register saves just the boxes that were changed, and that no tab erases another's work. Two
  saves within a few milliseconds of each other can still lose one.

## How the bounds are found

The lower bound adds up groups who must be different people, such as infants at a clinic and adults
at a training, less any who could be in two groups (Bonferroni's inequality). An unproved search
picks the groups, and proved code counts them. The upper bound adds up the registers, takes off the
known repeats without taking anyone off twice (Hunter's bound), and stops at the population. Facts are
checked in pairs of activities, along with the repeats that follow from any chain of them.

For the year, a person's age is how many quarters old they are in Q4. That one number gives their age
in every quarter, so all the year's registers can be treated as one quarter's are, with a quicker
search. The result is then narrowed to what the quarters' own bounds allow.

A quarter's new people are at least some groups on its registers, less all at earlier registers who
could be in them, and at most its registers added up, less the known repeats. The year to date is
bounded in the same way as each quarter begins, and since new people are how much that grows, each
of these ranges narrows the others.

The rules are in site/src/rules, the open form is in site/src/state.stet, and the views are in
site/src/views. To check it all, run `stet prove --thorough` and `stet test --thorough --scripts`.

## Stet's parts

The page uses the look, icons, uploads, extra/data_table, extra/undo, and the dialog, toasts, tabs,
menus and tooltips widgets. It leaves out these.

- **data_table's grid.** A register has a dozen or so boxes, and plain fields in a data table bring
  up a phone's number pad at the first tap.
- **combobox.** A fact names one village and two activities from short lists, which suits a select. So
  does matching a file's village.
- **tabs, for the quarters.** The parts of the form are tabs already, so the quarters are the look's
  segmented buttons.
- **shortcuts.** The focus is nearly always in a field, which keeps its own keys for undoing.
