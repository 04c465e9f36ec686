# People Reached Report

Adding up attendance can make an aid project seem to reach more people than live in its district.
This page is a quarterly form that gives a lower and an upper bound on the number of *different*
people, challenges a headline that's outside them, and writes a report that explains the overlap.

It runs in the browser, with no server. It's written in Stet, whose pages are experimental, and it
has been tried only in Chromium.

    stet run --watch    # serves it, and prints its address
    stet release        # writes the site to site/dist

## Using it

It opens on a made-up example. Change that, or press **Start your own form**.

1. **Villages.** Enter each one and its population.
2. **Attendance.** Add each activity with its own age bands, then its counts in each village.
3. **Repeats.** Add what you know, such as "exactly 300 came to both". The page suggests which
   registers are worth comparing.
4. **Age bands.** Type your donor's bands, or let the page find the finest that fit every count.
5. **Report.** Print it, download its tables or copy its summary. It shows each village's working.

The form is kept in this browser as you go. The **Form** menu saves it to a file, or starts the next
quarter with the same villages and activities.

## Open questions

The brief doesn't settle these, so this is what the page does.

- **People who attend outside their own village.** Everyone is taken to be counted where they live.
  Villages that attend together have to be entered as one place, or the lower bound can be too high.
- **A register that's larger than its village.** No range could keep both of the brief's rules then,
  so the page gives none, and says what to put right. It does the same for a missing population, and
  for facts that it finds to be impossible.
- **Sessions.** A register counts each person once. Sessions that were counted separately are
  separate activities.
- **Birthdays.** A person is taken to have one age, in whole years, for the whole quarter.

## The rules, and what's proved

These are proved for every input. A proof says nothing of a call that panics or never ends.

| Rule | In site/src/rules |
|-|-|
| The upper bound never exceeds the population of the villages where anyone attended. | reach.stet |
| The lower bound is never below any one activity's attendance, in one village or over them all. | reach.stet |
| **The true number is in the range.** Every list of real people that agrees with each village's registers, population and limits on repeats is of a size between the bounds. | crowd.stet says what "agrees" means, and lower.stet, upper.stet and reach.stet prove it |
| A headline is challenged exactly when it's outside the range. | headline.stet |
| Each column of a report's table adds up to its total. The villages add up to both bounds, the ages and the sexes each add up to the lower bound, and attendances by age and sex add up to all that was entered. | tables.stet |
| The last row of attendances by age has every count of unknown age, and no other. A band never has more people than are known to be of its ages. | breakdown.stet |
| Moving a register's counts to new bands keeps its total. | changes.stet |

That the lower bound isn't above the upper is checked on every call, and if it is, there's no range.

These are only tested.

- Gathering each village's registers from the form, and turning a fact, such as "everyone also
  came", into limits on repeats.
- That honest figures get a range and aren't refused. This is tried on generated crowds.
- That the range is narrow. With every sex recorded and no facts, the lower bound matches the
  smallest crowd that a separate model can build. Facts that tie three or more activities together
  can leave the range wider than it need be, and a contradiction among them can go unnoticed.
- That each age and sex gets its right share of the lower bound, that each row has the right label,
  and that attendances by activity and each village's working match the totals.
- Reading age bands, and finding the finest that fit.
- All that's drawn, saved, opened, copied and downloaded, and Undo. Page tests compare the figures
  and drawings with answers that were worked out by hand. The printed layout has no test.

## How the bounds are found

The lower bound adds up groups who must be different people, such as infants at a clinic and adults
at a training, less any who could be in two groups (Bonferroni's inequality). An unproved search
picks the groups, and proved code counts them. The upper bound adds up the registers, takes off the
known repeats without taking anyone off twice (Hunter's bound), and stops at the population.

The rules are in site/src/rules, the open form is in site/src/state.stet, and the views are in
site/src/views. To check it all, run `stet prove --thorough` and `stet test --thorough --scripts`.

## Stet's parts

The page uses the look, icons, uploads, extra/data_table, extra/undo, and the dialog, toasts, tabs,
menus and tooltips widgets. It leaves out these.

- **data_table's grid.** A register has a dozen or so boxes, and plain fields in a data table bring
  up a phone's number pad at the first tap.
- **combobox.** A fact names one village and two activities from short lists, which suits a select.
- **shortcuts.** The focus is nearly always in a field, which keeps its own keys for undoing.
