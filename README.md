# Benefits Change Form

A form for changing workplace insurance after a birth, a marriage, a move or another life event. It
works out what can change, for whom, from when and at what price. The employer, Larkspur Instruments,
is made up, and so are its rules. There's no server: the form is saved in the browser, and nothing is
sent anywhere. It's written in Stet, whose pages are experimental, and has been tried only in Chromium.

    stet run --watch    # serves it at http://127.0.0.1:8080 (needs Node 22.15 or later)
    stet test           # runs the tests, some of them in Chromium
    stet prove          # proves the claims
    stet release        # writes the site to site/dist

Try an example on the first screen, or start your own form. Enter your **family**, your current
**coverage** and your **life events**, and then pick among the **changes** that they open. The
**review** has a timeline to drag across, and a dated before-and-after statement for each person, to
sign and print with your paychecks. After signing, you can still change how you pay a back premium there. The
**handbook** lists every event's rules and every price. Once you've handed the form in, **Start my next form**
carries it forward.

## Questions that the brief leaves open

- **Is aging out a change that needs an event?** Here the 26th birthday is its event. Nobody has to
  enter it, and it has no deadline.
- **When does a deadline stop mattering?** When the form is signed. A draft loses a change the day after
  its deadline, and says so. "Today" is the device's date, which the page has to trust.

## Decided rules and limits

- **For a late divorce or a late move out, the deadline wins.** The form changes nothing, and says to call the
  benefits office. Until then the former spouse stays in the tier, and follows the family to any new plan.
- **A move out ends the HMO, even if the family moves back.** If the form puts them on the PPO unasked and leaves
  them there, though a move back that's in time opens the HMO, it warns them and gives the last day to choose it.
  They can still sign. A choice of the PPO under the move out, or under a later event that opens it, counts as asking.
- **Current coverage has no start dates,** whether it's typed or carried forward. So a newcomer who's ticked there
  counts in the "Before" price and along the whole timeline. A stepchild or an adopted child also counts in any
  change before they arrived, since they may really have been covered. The form warns while their event is in time,
  unless an earlier form added them.
- **Payroll is assumed to have been charging for the current coverage,** on every payday before the form reaches
  it. The form can't see what was really taken.
- **An adoption that names nobody within the age limit on its day opens nothing,** not even a place for the spouse.
  The page says why, once on each screen, as it does for lost coverage that names nobody who's eligible.
- **A signed statement is worked out afresh** each time that it's shown, with its paychecks, so a release with other
  rules or prices would change it. The printed copy is the record.
- **A killed browser may lose its last minute's edits.**

## Paychecks

For a signed form, "today" is its signing day in all of these.

- A month's premium is the average of its days' monthly totals, rounded once to the nearest cent, halves up. The
  15th and the month's last day each take half, even on a weekend, and the 15th takes any odd cent.
- A form reaches payroll on the first payday at least five days after today. Earlier paydays take the old amount,
  which is what the current coverage costs with no entered event. 26th birthdays count in it.
- The balance is what those paydays should have taken, less their old amounts. A refund is given whole on the payday
  that the form reaches. A back premium is taken from then on at $100 a paycheck, or all at once if the employee
  chooses that in step 4. There the choice is an edit, and is kept even while nothing is owed.
- Signing takes a tick that names the back premium. The tick goes if the amount changes, even if it changes back.
- The review has the balance, the earlier paydays whose amounts differ, and each payday from today on. That list
  ends with next month, or the month after the last adjustment if that's later.
- A form that was saved before there were paychecks opens with $100 a paycheck chosen, and stays signed if it was.

## Changing how to pay after signing

- The review of a signed form with a back premium offers the two ways to pay, under the balance. Step 4 stays shut,
  and points there. A draft's review doesn't offer them, and nor does one with a refund or no balance.
- Choosing the other way keeps the signature and its day, and takes no name or tick. The choice is saved. The
  coverage, the balance, its working and an earlier form's adjustments stay as they were.
- Each change reaches only the paydays that are five or more days after it, by the device's date, and shares out
  what's left by then. Once those paydays have none of the back premium, the choice isn't offered, though the line
  below stays. A change that was saved before this rule keeps the figures that it had.
- The review then says "Way of paying changed on", with the device's date at the latest change, even if that went
  back to the way that was signed for. That line prints. The two choices, and a reminder to print the form again for
  the benefits office, are only on the screen.
- Reopening keeps the latest choice, and the next form carries the paychecks as they then stand. Either removes the line.
- Any other edit to a signed form still removes the signature.

## Reopening a signed form

- The question names each person who'd go without a benefit that the signed form gives them, and the benefit. That
  goes for any day, past or future, in the draft as it would be today. So it takes in a gap of a few days, and an
  event that was only planned at signing and has happened since.
- Reopening works the balance out afresh, as if payroll had never had the form. So from the payday that the form
  reaches, the question also warns that if it was handed in, signing again can count the same days twice.
- These are only warnings, and a yes still reopens the form. If they change while the question is open, as they can
  at midnight, it's asked again.

## Starting the next form

A signed form offers this beside reopening. It asks whether the form was handed in, and says to print it first.
While a signed change under an entered event has yet to start, it's refused, and names the first day on which it
can be done. Otherwise it gives an unsigned draft:

- The current coverage is what the signed statement has in force today. Its plans and ticks can't be changed in step 2,
  though the address can. If the cards differ, the only way on is to start over, which forgets the earlier forms.
- Nobody whom an earlier form added is warned of as "covered already". Any other advice to untick someone in step 2 is
  advice to start over. Unticking a child in a divorce is still done there.
- Events dated up to the signing day go, with their choices, and the address follows the moves among them. Later
  events stay, with theirs.
- A divorce that was late on the signing day stays, with its people and its warning, while anyone whom it made
  ineligible is covered. It stops naming a child whose adoption goes, so that they stay eligible.
- Those named by a divorce that goes leave the family, unless they have an adoption on the form or are still
  covered today. The latter is a stepchild whose coverage is about to end for their 26th birthday.
- A later event stops naming those who left, and goes if it named nobody else.
- Each payday from today on keeps the signed form's total, so a balance needn't be settled first. What differs from
  the new form's old amount is an adjustment "From an earlier form". Those stay fixed whatever is entered, and pass
  on to later forms. They're outside the balance, its tick and the $100 limit, and go if the form is erased.
- $100 a paycheck is chosen again.

A next form can't be signed while a change under an entered event starts before the latest change that was carried
forward from any earlier form. Starting that same day is fine. A 26th birthday counts if its change had started when
the next form was begun. The warning comes ahead of other conflicts. It names the event and that day, and says to call
the benefits office by the event's deadline. Of several such events, it names the one whose deadline comes first.

Each later form remembers who's a stepchild and who was born or adopted, so a divorce has to name the same children
as it would on one form. A child whom one divorce has taken isn't a stepchild in the next marriage.

A next form has these limits:

- It doesn't know when the wedding was. An event from before it can add the spouse from that day, if no earlier form
  changed anything later.
- An earlier form's events open nothing. One that's entered again opens its choices again, from the coverage that was
  carried forward. That's also how to keep a stepchild who was adopted, on an earlier form, after a divorce's changes start.
- If it was started in an older version of the page, it keeps its figures, but doesn't know the earlier forms' latest
  change or who's a stepchild. So it can still reach back, and its divorce can take the wrong children. Its step 2 is
  shut only if it was left an adjustment or a child who had joined the family, and only such a child counts as added.
  The forms that follow it know what it had, and nothing from before.

## The rules, and what's proved

The numbered rules are proved for every family, every set of choices and every day. For a signed form, "today" is
its signing day.

**A first form takes its current coverage on trust.** It assumes that the family has always had what's ticked in
step 2, and that payroll has charged just for that. A next form assumes that the last one was handed in as it stood.
So these rules hold for what the forms work out, which can differ from what really happened:
- Unticking someone in a first form's step 2 can take coverage away with no listed loss.
- Reopening a form that was handed in, or starting over, can charge for the same days again. The page only warns.
- A next form from an older version of the page has the limits that are given above.

### Coverage

1. **Every change names a life event that permits it, and whose deadline hasn't passed.** A 26th birthday counts as
   an event, and has no deadline. If anyone's plan differs between two days, the statement has a change for them
   in between.
2. **The price tier matches the people covered.** The price table's rows are in order, and every day up to the
   end of the tables falls in one. That row has the day's plans, each at the price of the tier that fits
   those who are on it, and its total is their sum.
3. **Nobody loses coverage without being listed.** If the form gives someone a benefit on one day and not on a
   later one, the review lists that loss, with a date in between.
4. **Coverage ends with eligibility.** No child is covered after the month of their 26th birthday. If a divorce is
   reported in time, nobody whom it names is covered after its month, except a stepchild whom the employee has
   adopted since.
5. **The statement holds what was asked for, and no more.**
   - Each event that's in time opens just the choices that the handbook gives it, and grants those that were asked for.
   - Unasked, an event only drops those whose eligibility it ends, or moves a family that has left the county from
     the HMO to the PPO.
   - Nobody is added before they're born or join the family.
   - A baby who's asked for within 60 days is covered on the day of birth, unless a divorce by then names the baby.
     An adopted child within the age limit is covered on the day of placement in the same way, even after a divorce.
     Both assume that the employee already has a plan, and doesn't cancel it.
6. **Someone who's ticked in step 2 can't be removed in step 1.**
7. **A form can be signed just when all of these hold:**
   - The statement and the paychecks that were shown are today's, and there's a change to sign for.
   - Each loss up to a year ahead has been ticked, and so has any back premium's exact amount.
   - The name is the employee's, and no entries conflict (see "Other rules" below).

   What's signed is then the same on every later day, unless the way of paying is changed as in 19. **Any other edit
   that changes the form removes the signature.** From its first change under an entered event, a signed form covers
   no dependent before they're born. Nor does it cover a spouse before their wedding, if that's on this form, and is
   in time or still to come.
8. **Each listed change and loss is real, and is listed once.** A change goes from the person's plan on the
   day before to a different one on its own day, and whoever is told of a loss is without that benefit on
   its day. The exception is when two events change one person's benefit on the same day. Both are then listed, even
   if they cancel out.
9. **The review's tables leave out nothing but distant birthdays.** They have every change that starts by
   their end, and each event behind those, once. Any later change or loss is a child turning 26.
10. **Nobody joins a plan on an event that's only planned.** Someone who comes into the family by a birth, an adoption
    or a wedding on this form isn't added until it has happened. No event puts a family on the HMO if it lives outside
    the county today, and such a family is warned if the form leaves it on the HMO.
11. **A correction to a person or an event is refused if another tab has changed that entry meanwhile.**
12. **Lost coverage that names only people who aren't eligible changes nothing,** whatever was chosen under it. It
    opens its choices just when it names the employee, or someone who's eligible on the day that its changes start.
    Nor does an adoption change anything if it names nobody within the age limit on its day.
13. **Starting the next form changes nobody's coverage or price,** on that day or any later one, until an event on
    the new form does.
    - It's refused just while the form is unsigned, or a signed change under an entered event has yet to start. The
      refusal names the day on which the last such change starts.
    - Only someone whom a divorce names leaves the family, and never one who's covered or has an adoption.
    - No event dated up to the signing day stays, except a late divorce.
    - No edit of the new form, short of erasing it, changes its current coverage, its adjustments or what it
      remembers of earlier forms.
14. **A next form that can be signed starts from what the last one gave.** From its first change under an entered event
    until the day that it was started, its current coverage is each person's plan on the last form. Anyone who's in its
    family, and whom the last form covered from that change on, is covered still or is listed among its losses.
15. **The question before reopening is given just those who'd lose something.** That's each person and benefit that the
    signed form covers on some day when the reopened draft wouldn't.

### Money

16. **A form's paychecks add up to their months' premiums,** to the cent. That counts the listed paychecks and the
    past ones at their old amounts, and leaves out an earlier form's adjustments.
    - A month's premium is the average of its days' totals, rounded halves up.
    - The balance is what the paydays before the form reaches payroll should have taken, less their old amounts. The
      working adds up to it.
    - Apart from those adjustments, a paycheck keeps its old amount unless an entered event has changed something by
      the end of its month.
17. **No paycheck takes over $100 of this form's back premium, unless the employee chose that.** An earlier form's
    adjustment comes on top.
    - From the payday that the form reaches, each takes $100 or what's left. A refund falls whole on that payday. So
      does a back premium that's paid at once, unless that was chosen too late, when a later payday takes the rest.
    - Paydays less than five days after signing take the old amount, and none of the balance.
18. **Starting the next form changes no paycheck's total,** from that day on, unless an event on the new form has
    changed something by the end of that paycheck's month. That includes what earlier forms left. The new form has
    $100 a paycheck chosen.
19. **Changing how a signed form is paid never changes anyone's coverage, the back premium or the signing day,**
    however much later the form is opened.
    - No paycheck that's past or under five days away changes. The others keep their premiums and any earlier form's
      adjustments. With 16, that means that the back premium is taken exactly once, however often the way changes.
    - The choice is offered just while the form is signed, and a payday five or more days away has some of the back
      premium. It's recorded, with its day, just when it's offered and the form was being paid the other way. Otherwise
      nothing changes. A draft never has such a day, and nor does a form that has just been signed.

### Where the claims are, and where they stop

The claims are in site/src/rules, on the functions and types that they're about, and in these files:

| File | What it has |
|-|-|
| [handbook.stet](site/src/rules/handbook.stet) | What each event permits and grants, and who's eligible, written apart from the code |
| [guarantees.stet](site/src/rules/guarantees.stet) | The whole statement, set beside each day's coverage |
| [review.stet](site/src/rules/review.stet) | The same, from the saved form to the shorter lists that the review draws |
| [continuity.stet](site/src/rules/continuity.stet) | The next form's plans, prices and losses, set beside the signed form's |
| [accounts.stet](site/src/rules/accounts.stet) | The paychecks, set beside their months' premiums and the next form's paychecks |
| [harms.stet](site/src/rules/harms.stet) | No baby or adopted child is turned away, and nobody is added or dropped unasked, whatever the handbook says |

The proofs begin with a form and a date, and end with the lists and prices that a view is given. They cover calls
that return, and don't rule out a panic. The sums in 16 and 18 are for a form that has its employee, as any with a
review does.

**Only tested:**
- All that the page draws. The review is read back on 120 invented forms, both drafts and signed, and its
  names, dates, tiers and prices are compared with [a plain model](site/src/rules/model.tests) that has its
  own rules and prices. The statement itself is compared with that model on many more. The balance, its working
  and the paychecks are compared in both ways with [a plain model of payroll](site/src/rules/payroll_model.tests).
- The rows of the working, that they're the same either way of paying, and that the list of paychecks ends no later
  than it should. That erasing removes an earlier form's adjustments, and that the tick for a back premium goes when
  its amount changes. That old saved forms still open.
- That a change in the way of paying takes effect on the very first payday that it can. Runs of changes are compared
  with the model of payroll.
- That a series of forms pays for each day's coverage once, give or take half a cent for each month that a form
  prorates, and names every loss. [Series of up to four](site/src/rules/series.tests) are invented for this. Rule 14
  is about one form and the next.
- That a next form is told the right children: who was added, who's a stepchild and who's the employee's own. Given
  those, it's proved that a divorce that takes the wrong ones can't be signed.
- Which event the warning about reaching back names, and that it comes first. That the question before reopening is
  about today's draft, and when it warns of counting days twice.
- That the page passes the rules the right date, ticks and name, and that each click is saved as the right
  choice under the right event.
- That each plan's tile has the price of choosing it, and that a divorce has to name the spouse.
- That a yes to erasing, removing, reopening or starting the next form does nothing if another tab has changed the
  form meanwhile.
- That the next form has the right address, keeps the later events, their choices and a late divorce, remembers which
  children have already joined the family, and leaves out a former spouse. Invented forms are carried forward to test this.
- The amounts in the price list, the order of the changes and losses, and the remarks that a change is
  replaced or a loss restored that day.
- The timeline, the other cautions (the one about moving back too), the checks on what's typed, how names are
  compared, that a valid person or event is accepted, and saving.

**Checked at run time:** a saved form is checked each time that it's read. If its ids clash, it has an entered
26th birthday, its family doesn't begin with its one employee, or it's a draft with a day on which the way of paying
changed, the page says that it couldn't be read. It's proved that the form's own edits never make such a form.

## Other rules that a user would notice

- A birth or an adoption counts from its own day. Other changes start on the first of the next month, even
  if that's already past. An event in the future opens nothing until it happens, even under another event.
  It can shut a choice, though: a family that plans to leave the county can't pick the HMO.
- Events apply in the order that their changes start. On one day, those that end eligibility go first. If
  one event drops someone and another adds them back that day, both are listed. So is the loss, which says
  that it's restored.
- A form can't be signed while its entries conflict, and it says how to mend them. There are five kinds:
  - A next form's change starts before an earlier form's, as above.
  - A divorce names a child whose birth or adoption is on this form or an earlier one, or leaves out any other child
    whom the marriage brought. An adoption counts once it has happened, if that's before the divorce's changes start.
  - A baby of up to 60 days is on the current coverage, but was born after one of the changes starts.
  - A spouse whose marriage is in time is on the current coverage, but one of the changes starts before the wedding.
  - A spouse is on the current coverage, and the wedding is still to come.
- A baby isn't added automatically. For the first 60 days, the form warns until they're on a medical plan. A tick
  in step 2 isn't enough, unless their arrival was on an earlier form.
- Each edit is saved at once. What's typed in a dialog isn't kept until it's saved.
- The tables go to the end of this month next year. A child who ages out later is still named among the losses.
- Prices are monthly rates, which don't change with the year. Only the paychecks prorate them.
- A form has one spouse, one marriage and one divorce at most, so a divorce and a remarriage take two
  forms. Twins are two births. No two people can share a name. There and in the signature, case, extra spaces
  and invisible characters are ignored.

## The code

In site/src, rules/ has the rules, with no vars or views. state.stet has the saved form, screens/ has a file
for each screen, and parts/ has the views that they're made of. saved/ records the layout of the saved form.

The page uses Stet's look, data_table, dialog, toasts, tabs, avatar and icons. It leaves out tooltips,
since the reason for a locked choice should show without hovering, and menus and combobox, since each
list of choices is short enough to show whole. Stet has no part for charts here, so the timeline is drawn by hand.
