# Reviews

## 2027-01-09, at commit 6519a58

I read the rules and the views, and drove the built page in a real Chromium. I found five bugs. None
is in the bounds themselves.

### What I tried, and found no fault in

- About 5,500 honest years from generated people, with crossing bands, birthdays, unknown ages and
  sexes, and up to 20 facts across quarters. Every true number was in its range, for the quarters, the
  year and the new people, and every table and every sum of working added up.
- About 6,000 pairs of registers, in one quarter or in two, against a separate matching of their
  people. The ranges, the new people and the refusals were all exact.
- Odd numbers ("1.200", "1,5", Arabic digits), odd names and bands, and 1,200 villages.
- Opening a file twice and undoing it, adding the same quarters twice, a file or a save that's cut
  short, a frozen tab, Back, a removal while another tab adds counts, and full storage in one tab.
- Typing and then at once downloading or changing quarter, and the print styles at a sheet's width.
  I didn't look at where real sheets break, or at another browser.

### Bugs, worst first

"Women" and "men" are 18–59, and the bands are 0–4, 5–17, 18–59, 60+ unless others are given.

**1. Counts that were typed for one form's register are saved in another form.**
- Input: from a blank form, make a Q3 with the village Hill (500 people), the activity Seeds and 10
  women, and save it to a file. Start another blank form, for Q1, with Ridge (500), Clinic and 200
  women. Open Clinic in Ridge, and type 77 men. In a second tab, open the file and agree to replace
  the form. Go back to the first tab, and press Save counts.
- Right: Hill keeps its 10 people, and the officer is told that Ridge's form has gone. README.md says
  that the page makes each change in the quarter where it was typed.
- Seen: the register stays open with Ridge's 200 women and 77 men, and "277 people on this register".
  Only its title changes, to "Seeds in Hill". The men are saved there with no warning, and Hill's Q3
  report says "exactly 87 people".

**2. A half-filled fact turns into one about another village when another quarter is opened.**
- Input, in one tab: from a blank form, make a Q2 with the villages Lake and Ridge (500 each) and the
  activities Seeds and Clinic, in those orders. Lake has 200 women at Seeds and 100 at Clinic. Save it
  to a file. From another blank form, make a Q1 with Ridge and Lake, and Clinic and Cash, and add the
  file's quarter. In Q1's Repeats, fill in Ridge, exactly 80, Clinic, Cash. Press Q2, and Add fact.
- Right: the fact stays with Q1, or at least still names what was chosen. Q2 stays at 200 to 300. The
  same sentence of README.md rules this out.
- Seen: in Q2 the boxes read Lake, exactly 80, Seeds, Clinic, which nobody chose. The page saves "In
  Lake, exactly 80 people at Seeds also came to Clinic", and Q2's range becomes 220. Q1 has neither
  the fact nor its draft.

**3. New bands in one tab erase the counts that are being typed in another.**
- Input: with Ridge and Clinic and no counts, open the register and type 200 women and 77 men. In a
  second tab, change Clinic's bands to "0-1, 2-4, 5-17, 18-59, 60+". Go back to the first.
- Right: both counts are still there, since their band hasn't changed, or else the officer is told.
  README.md says that no tab erases another's work.
- Seen: the register is open and blank, with "0 people on this register". Neither tab says anything,
  and a reload doesn't ask. Starting a new year in a second tab also drops a half-typed register
  without a word.

**4. With finer age bands, opening the year freezes the page for over a minute.**
- Input: four quarters of 40 villages (5,000 people each), with 1 to 9 people in each female and male
  box of a known age.
  - (a) Three activities and no facts. One has single years of age, "0, 1, 2, … 79, 80+".
  - (b) Twelve activities with five-year bands, "0-4, 5-9, … 80+", and the same counts on all of a
    village's registers. In every village, everyone at each activity came to the one before it. That's
    11 facts in each quarter, and 3 across quarters.
- Right: a few seconds. README.md gives 0.4 s for this many villages, and warns only of unknown ages
  and sexes, and of hundreds of facts that keep activities apart. Both forms fit in the browser's room.
- Seen: Year to date takes 68 s for (a), and 46 s the next time. It takes 78 s for (b). A quarter's
  own report takes under 1 s in both. With just 10 villages, (a) takes 17 s.

**5. A double click on Remove takes two facts across quarters.**
- Input: Ridge has 200 women at Clinic in Q1 and 150 in Q2. Under Year to date, say that at least 50,
  at most 120 and at most 130 of Q2's also came in Q1. Double-click the first fact's Remove.
- Right: only that fact goes, as when I did the same in a quarter's own list.
- Seen: "at most 120" goes too, and nothing says so.

### For the owner to decide

Each of these looks deliberate or is a known limit, but could hurt someone. I saw them all on the page.

- **Impossible facts can be called "Safe to publish".** A has 100 women. B, C and D have 50 each, all
  of whom came to A, and none of whom came to two of B, C and D. The report says "exactly 100 people",
  and passes a headline of 100. Should it say that such contradictions can go unnoticed?
- **The page can find a contradiction and keep it to itself.** Q1 has two activities of 100 women. Q2
  has 100 people of unknown age and sex. Q3 has three activities of 50 males, aged 0–4, 18–59 and 60+,
  all of whom also came in Q2. That can't be, and the bounds on new people cross. The report gives "Q3
  2027: 150 (new: 0 to 150)" with no warning, beside facts which say that nobody was new.
- **A second spelling counts a village twice, even one that can't be seen.** "Old Ferry" in Q1 and
  the same with two spaces in Q2, each with 200 women of 300 people, give "exactly 400 people". The
  report's two rows look alike. Should a name that's nearly another's be asked about?
- **A birthday within a quarter raises the lower bound.** Ten girls who are 4 on one register and 5 on
  another give 20, which is "Safe to publish".
- **A figure that's been sent to a donor can change.** With 400 women in Q1 and 150 in Q2, of 500
  people, Q2's new people are 0 to 100. Once Q3 has counts and a population of 900, they're 0 to 150.
- **A quarter that's started by mistake can become permanent without a reload.** Undo keeps only the
  last 100 changes, which README.md doesn't say.
- **After a save fails, a second tab can stop the first from saving again.** With the storage full,
  add a village and dismiss the notice. Change a population in a second tab, and then make room. The
  first tab's later changes show but aren't saved, with no new notice. The browser does ask before the
  page is left.

## 2027-01-09, second review, at commit 5ca7f4e

I looked where the review above didn't, again in a real Chromium. I found three more bugs, numbered on
from its five. None is in the bounds themselves. The code hasn't changed, so those five still stand.

### What I tried, and found no fault in

- Real A4 sheets, as PDFs: the example, dark mode, 60 villages with 50 facts, and the year's report.
  On the sheets that I looked at, no row was cut, headings repeated, and no notice was printed.
- About 11,000 random forms that needn't be true, half of them with no range, and most with a donor's
  bands. None panicked, and each had either a report or a problem. No added fact widened a range, and
  no added quarter lowered the year's lower bound.
- About 34,000 random clicks and entries, with odd names, bands and populations, and files added among
  them. Nothing panicked, and the form came back the same after each reload.
- Killing the browser three times running, after an Undo, after two tabs' saves and after a first save,
  and then opening several tabs at once. Also a browser that blocks storage.
- Real keystrokes in every kind of field, a double click on a village's or an activity's Remove, and
  names that look like formulas in the downloads.

I didn't try another browser, or a real phone. Bug 6 is from Chromium's emulation of one.

### Bugs, worst first

**6. On a phone, one long village name hides every register.**
- Input: on a screen 360 pixels wide, have Ridge and three activities. Add a place called "Kalemba,
  Mwanda, Tessero, Old Ferry, Lakeside and Upper Ridge", and open Attendance.
- Right: each register can be seen and opened. The page itself says to enter villages that attend
  together as one place, so such a name is to be expected.
- Seen: the table shows only the names. They stay put as it's scrolled sideways, and no part of any
  register ever shows, not even Ridge's. So no count can be entered or corrected by touch, and nothing
  says why. The names also fill a screen of 390 pixels. At 360, "Kalemba, Mwanda, Tessero, Old Ferry
  and Lakeside" leaves only a sliver of one register.

**7. Within one quarter, entering a count or a fact can freeze the page for 20 s or more each time.**
- Input: one quarter of 40 villages (5,000 people each), with 1 to 9 people in each female and male box
  of a known age. Unlike bug 4, this needs no year.
  - (a) Four activities with single years of age, "0, 1, 2, … 79, 80+". For each pair of them, in every
    village, nobody came to both. That's six facts.
  - (b) Four weekly activities whose sessions were counted separately, so 52 activities, with five-year
    bands, "0-4, 5-9, … 80+", and no facts.
- Right: a second or so, since a change to one register concerns one village, and a headline none.
  README.md gives 0.1 s to save a register with this many villages, and warns of waits only for the
  year. Both forms fit in the browser's room.
- Seen: in (a), saving one count takes 26 s, checking a headline 25 s, and a reload 48 s. Going once
  through its 160 registers would take over an hour of waiting. In (b), saving a count takes 0.6 s, but
  Repeats takes about 20 s to open, and 20 s more to add a fact. With six single-year activities and no
  facts, it takes 22 s to open.

**8. A half-filled fact across quarters outlasts its form, and changes to other activities.**
- Input, in one tab: make two forms, each from a blank one, with Ridge (500) in Q1 and Q2. The first
  has the activities Seeds and Clinic, in that order, and is saved to a file. The second has Clinic and
  Cash. In each quarter, the first activity has 200 women and the other 100. In the second form, under
  Year to date, fill in Ridge, exactly 80, Clinic in Q2, Clinic in Q1. Open the file and agree to
  replace the form. Go back to Year to date, and press Add fact.
- Right: the fact goes with the form that it was typed for, or at least still names Clinic.
- Seen: the page saves "In Ridge, exactly 80 people at Seeds in Q2 also came to Seeds in Q1", which
  nobody chose. This is like bug 2, but in the year's own list, and with no change of quarter.

### For the owner to decide

- **The year's report can pass a headline that its own new people rule out.** Ridge has 300 people in
  Q1, with 250 women at Clinic and 250 at Cash. In Q2 and Q3 it has 400 people, and 200 women at Clinic,
  all of whom came to Clinic in Q1. The new people are "250 to 300", "0" and "0", so at most 300 came.
  Yet the year is "250 to 400", and a headline of 400 is "In range, but not proven". A donor who adds
  up the new people will see the difference. About 80 of my random forms had such a gap, at one end or
  the other. The ticket keeps the year's figures as they were. Should new people narrow them?
- **Escape throws away a half-filled register, and doesn't ask.** It does so even straight after Save
  counts has been refused for one mistyped box, when it's natural to press it to clear the message.
- **The example's made-up people can end up in a real report.** While the example is open, choose Add
  quarters from a file, with a real Q3 of 2026 that has 200 people. The year's report says that "Lower
  River Recovery reached at least 2,180", and drops the file's own project. Only the banner says that
  the project is made up, and that isn't printed.
- **A suggested question can offer answers that are then refused.** Ridge has 500 people, with 400 women
  at Clinic and 400 at Cash. The page says "Those two registers allow 0 to 400", but the population
  allows only 300 to 400, and an answer of 100 leaves the form with no range.
- **The year's table by sex can have fewer women than one quarter's,** as README.md says. The report
  still says "Each sex has as many people as the registers prove". I saw 440 beside Q1's 510, but in only
  8 of 7,700 forms with many activities that facts kept apart.
