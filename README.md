# Benefits Change Form

This form lets an employee change their workplace insurance after a birth, a marriage, a move or another life event.
It works out what can change, for whom, from when and at what price, and ends with a dated before-and-after
statement to sign and print. The employer, Larkspur Instruments, is made up, and so are its rules. There's no
server, so the form is saved in the browser and nothing is sent anywhere.

## Run it

The page is written in Stet, and needs Node 22.15 or later.

    stet run --watch    # serves it at http://127.0.0.1:8080
    stet test           # runs the tests, some of them in Chromium
    stet prove          # proves the claims
    stet release        # writes the site to site/dist

## Add a baby

Dan is alone on the Open PPO, and his daughter Mia was born today. These steps and figures hold on any day. If the
browser already has a form, click **Start over** and **Erase it** in place of **Start your form**.

1. Click **Start your form**. Enter Dan, born on May 14, 1979, and click **Save**.
2. Click **Add a child**. Enter Mia, with today's date as her date of birth, and click **Save**.
3. Click **Next: Coverage**, and choose **Open PPO**. Leave Mia unticked, since she isn't on his cards yet. He pays
   $148.00 a month.
4. Click **Next: Life events** and **Birth**. Choose Mia, and click **Save event**.
5. Click **Next: Changes**, and tick Mia under Medical. The price goes from $148.00 to $281.00, starting today.
6. Click **Next: Review**. Mia goes from "Not covered" to "Open PPO" today, and each of next month's paychecks has a
   premium of $140.50.
7. On some days Dan also owes a back premium for this month, so tick that if it's shown. Type Dan, and click **Sign
   the statement**. He can now print it for the benefits office.

The review also has a timeline to drag across. The first screen has three more examples, and the **Handbook** gives
every event's rules and every price.

## Questions that the brief leaves open

- **Is aging out a change that needs an event?** Here the 26th birthday is its event. Nobody enters it, and it has
  no deadline. Every other event is called an *entered event*.
- **When does a deadline stop mattering?** Here it stops when the form is signed, so in all the rules below a signed
  form's "today" is its signing day. A draft loses a change on the day after its deadline, and says so.

## The rules

**The numbered rules are proved** for every family, every set of choices and every day. **The rules under "Only
tested" are not.** The *current coverage* is what step 2 shows, and the *next form* is the one that's started after
a signed form has been handed in.

### Events and coverage

1. **Every change names a life event that permits it, and whose deadline hasn't passed.** A birth or an adoption
   counts from its own day. Other changes start on the first of the next month, even if that's already past. Events
   apply in the order that their changes start, and on one day those that end eligibility go first.
2. **The statement holds what was asked for, and no more.** An event that's in time opens just the choices that the
   handbook gives it. Unasked, it only drops those whose eligibility it ends, or moves a family that has left the
   county from the HMO to the PPO, even if they move back. So a baby isn't added automatically.
3. **A new child isn't turned away.** A baby who's asked for within 60 days is covered on the day of birth, unless a
   divorce by then names the baby. An adopted child within the age limit is likewise covered on the day of
   placement, even after a divorce. Both assume that the employee has a plan, and doesn't cancel it.
4. **Nobody is added before they're born or join the family.** A future event opens nothing, and someone whom it
   brings isn't added under another event. It can still shut a choice, since no event puts a family on the HMO if it
   lives outside the county today or plans to leave. A family outside the county is warned if it's left on the HMO.
5. **Coverage ends with eligibility.** No child is covered after the month of their 26th birthday. If a divorce is
   reported in time, nobody whom it names is covered after its month, except a stepchild who has been adopted since.
6. **An event that names nobody eligible changes nothing.** Lost coverage opens its choices just when it names the
   employee, or someone who's eligible on the day that its changes start. An adoption has to name someone within the
   age limit on its day, or it doesn't even open a place for the spouse.

Only tested:
- The page says once on each screen why an event under rule 6 opens nothing.
- For a divorce or a move out that's past its deadline, the form says to call the benefits office. Until then the
  former spouse stays in the tier, and follows the family to any new plan.
- If a move out leaves the family on the PPO unasked, though a move back that's in time opens the HMO, the form
  warns them and gives the last day to choose it. They can still sign. Choosing the PPO under the move out, or under
  a later event that opens it, counts as asking.
- For a baby's first 60 days, the form warns until they're on a medical plan. A tick in step 2 isn't enough, unless
  their arrival was on an earlier form.
- The form warns of a newcomer who's ticked in step 2 while their event is in time, unless an earlier form added
  them.
- Prices are monthly rates that don't change with the year, and only the paychecks prorate them. Each plan's tile
  has the price of choosing it.

### The review

7. **The price tier matches the people covered.** The price table's rows are in order, and every day up to the
   tables' end falls in one. That row has the day's plans, each at the price of the tier that fits those who are on
   it, and its total is their sum.
8. **Nobody loses coverage without being listed.** If someone's plan differs between two days, the statement has a
   change for them in between. If they lose a benefit, the review also lists that loss.
9. **Each listed change and loss is real, and is listed once.** A change goes from the person's plan on the day
   before to a different one, and whoever is told of a loss is without that benefit on its day. The exception is
   when two events change one person's benefit on the same day. Both are then listed, even if they cancel out.
10. **The tables leave out nothing but distant birthdays.** They go to the end of this month next year, and have
    every change that starts by then, and each event behind those, once. Any later change is a child turning 26, who
    is still named among the losses.

Only tested:
- The changes and losses are in order, and the review says when one is replaced or restored on the same day.

### Editing and signing

11. **Someone who's ticked in step 2 can't be removed in step 1.**
12. **A correction to a person or an event is refused if another tab has changed that entry meanwhile.**
13. **A form can be signed just when it's complete.** The statement and paychecks that were shown are today's, and
    there's a change to sign for. Each loss in the tables is ticked, and so is any back premium's exact amount. The
    name is the employee's, and no entries conflict.
14. **Entries conflict in just these five ways.**
    - On a next form, a change under an entered event starts before the latest change that was carried forward from
      any earlier form. The same day is fine. A 26th birthday counts if its change had started when the next form
      was begun.
    - A divorce names a child whose birth or adoption is on this form or an earlier one, or leaves out any other
      child whom the marriage brought. An adoption counts once it has happened, if that's before the divorce's
      changes start.
    - A baby of up to 60 days is on the current coverage, but was born after one of the changes starts.
    - A spouse whose marriage is in time is on the current coverage, but one of the changes starts before the
      wedding.
    - A spouse is on the current coverage, and the wedding is still to come.
15. **A signed form covers nobody too early.** From its first change under an entered event, it covers no dependent
    before they're born. Nor does it cover a spouse before a wedding on this form that's in time or still to come.
16. **What's signed is the same on every later day.** Any edit that changes the form removes the signature, except a
    change in the way of paying under rule 21.
17. **The question before reopening a signed form is given just those who'd lose something.** That's each person and
    benefit that the signed form covers on any day, past or future, when the reopened draft wouldn't. So it takes in
    a gap of a few days, and an event that was only planned at signing and has happened since.

Only tested:
- A form has one spouse, one marriage and one divorce at most, so a divorce and a remarriage take two forms. A
  divorce has to name the spouse, and twins are two births.
- No two people can share a name. There and in the signature, case, extra spaces and invisible characters are
  ignored.
- Each edit is saved at once, but what's typed in a dialog isn't kept until it's saved.
- The form says how to mend a conflict. One that reaches back before an earlier form comes first. Its warning names
  the event and that day, and says to call the benefits office by the event's deadline. Of several such events, it
  names the one whose deadline comes first.
- The tick for a back premium goes if the amount changes, even if it changes back.
- The question before reopening names those people and benefits, from the draft as it would be on the device's date.
  From the payday that the form reaches, it also warns that signing again can count the same days twice. A yes still
  reopens the form, but if the warnings have changed meanwhile, as they can at midnight, the question is asked
  again.
- A yes to erasing, removing, reopening or starting the next form does nothing if another tab has changed the form.

### Paychecks

18. **A form's paychecks add up to their months' premiums,** to the cent. That counts the past ones at their old
    amounts, and leaves out an earlier form's adjustments. A month's premium is the average of its days' monthly
    totals, rounded once to the nearest cent, halves up. The 15th and the month's last day each take half, even on a
    weekend, and the 15th takes any odd cent.
19. **A form reaches payroll on the first payday at least five days after today.** Earlier paydays take the *old
    amount*, which is what the current coverage costs with 26th birthdays and no entered event. The *balance* is
    what they should have taken, less their old amounts, and its working adds up to it. Apart from an earlier form's
    adjustments, a paycheck keeps its old amount unless an entered event has changed something by the end of its
    month.
20. **No paycheck takes over $100 of this form's back premium, unless the employee chose all at once.** From the
    payday that the form reaches, each takes $100 or what's left. A refund falls whole on that payday. So does a
    back premium that's paid at once, unless that was chosen too late, when a later payday takes the rest.
21. **Changing the way of paying after signing changes no coverage, back premium or signing day.** No paycheck
    that's past or under five days from the device's date changes. The others keep their premiums and adjustments,
    and share out what's left, so the back premium is taken exactly once. The choice is offered just while the form
    is signed and such a later payday has some of it. Only choosing the other way counts as a change, and its day is
    recorded. A draft never has such a day, and nor does a form that has just been signed.

Only tested:
- The review has the balance, the earlier paydays whose amounts differ, and each payday from today on. That list
  ends with next month, or with the month after the last adjustment if that's later.
- A draft's way of paying is chosen in step 4. That's an edit, and it's kept even while nothing is owed.
- Once the form is signed, step 4 is shut and points to the review, where the two ways are under the balance. A
  change there takes no name or tick, is saved, leaves the working alone, and reaches the very first payday that it
  can.
- The review then says "Way of paying changed on", with the day of the latest change, even if that went back to the
  way that was signed for, or the choice is no longer offered. That line prints. The two choices, and a reminder to
  print the form again, don't. Reopening removes the line, and keeps the latest choice.

### The next form

22. **The next form waits for the signed changes.** It's refused just while the form is unsigned, or a change under
    an entered event has yet to start, and the refusal names the first day on which it can be started. Otherwise
    it's an unsigned draft, with $100 a paycheck chosen.
23. **Starting it changes nobody's coverage or price,** on that day or later, until an event on the new form does.
    Its current coverage is what the signed form has in force that day. Only someone whom a divorce names leaves the
    family, and never one who has an adoption on the form or is still covered, as a stepchild who's about to age out
    can be. No event dated up to the signing day stays, except a late divorce.
24. **Starting it changes no paycheck's total** from that day on, unless an event on the new form has changed
    something by the end of that paycheck's month. So a balance needn't be settled first. What differs from the new
    form's old amount is an *adjustment*, which passes on to later forms.
25. **No edit, short of erasing the form, changes what it was left.** That's its current plans and ticks, its
    adjustments and what it remembers of earlier forms.
26. **If it can be signed, it starts from what the last form gave.** From its first change under an entered event
    until the day that it was started, its current coverage is each person's plan on the last form. Anyone in its
    family whom the last form covered from that change on is covered still, or is listed among its losses.

Only tested:
- **Start my next form** is beside reopening. It asks whether the form was handed in, and says to print it first.
- The address follows the moves that go, and can still be changed in step 2. If the cards differ from step 2, the
  only way on is to start over, so advice to untick someone there becomes advice to start over. A child can still be
  unticked in a divorce.
- An event that goes takes its choices with it, and a divorce takes those whom rule 23 lets leave. A later event
  stays with its choices. It stops naming those who left, and goes if it named nobody else.
- A late divorce stays, with its people and its warning, while anyone whom it made ineligible is covered. It stops
  naming a child whose adoption goes, so that they stay eligible.
- An adjustment is marked "From an earlier form". It's outside the new form's balance, tick and $100 limit, and goes
  if the form is erased.
- Each later form remembers who has joined the family, who was added, who's a stepchild and who's the employee's
  own, so a divorce has to name the same children as it would on one form. Rule 14 relies on this. A child whom one
  divorce has taken isn't a stepchild in the next marriage.
- A whole series of forms pays for each day's coverage once, give or take half a cent for each month that a form
  prorates, and names every loss.

## Limits

The rules hold for what the forms work out, which can differ from what really happened.

**The page takes some things on trust.**
- It trusts the device's date.
- A first form assumes that the family has always had what's ticked in step 2, and that payroll has charged just for
  that. So unticking someone there can take coverage away with no listed loss.
- The current coverage has no start dates, even on a next form. A newcomer who's ticked counts in the "Before" price
  and along the whole timeline. A stepchild or an adopted child also counts in any change before they arrived, since
  they may really have been covered.
- A ticked spouse whose wedding is past its deadline counts in a change before the wedding.
- A next form assumes that the last one was handed in as it stood.

**The same days can be charged for twice.**
- Reopening works the balance out afresh, as if payroll had never had the form. The page only warns of that.
- Starting over forgets the earlier forms, and its question doesn't mention what they still take from the paychecks.

**A next form doesn't have the earlier forms' events.**
- It doesn't know when the wedding was. An event from before it can add the spouse from that day, if no earlier form
  changed anything later.
- An earlier event opens nothing unless it's entered again, when it opens its choices from the coverage that was
  carried forward. That's also how to keep a stepchild who was adopted, on an earlier form, after a divorce's
  changes start.

**The review can mislead.**
- Someone who's added and dropped on one day is listed as losing coverage that never began.
- A loss's tick outlasts another tab's change to its remark about restored coverage.
- A pasted name can show as blank, or turn its line backwards.
- A signed statement and its paychecks are worked out afresh each time, so a release with other rules or prices
  would change them. The printed copy is the record.

**Forms that older versions of the page saved still open, but know less.**
- One from before there were paychecks opens with $100 a paycheck chosen, and stays signed if it was. A change in
  the way of paying from before the five-day rule keeps the figures that it had.
- An older next form keeps its figures, but doesn't know the earlier forms' latest change or who's a stepchild. So
  it can reach back, and its divorce can take the wrong children. Its step 2 is shut only if it was left an
  adjustment or a child who had joined the family, and only such a child counts as added. The forms after it know
  only what it had.
- An older version can't read a form that this one has saved, so reload any tab that was open before a release.

**The browser has limits too.**
- A killed browser may lose its last minute's edits.
- Stet's pages are experimental, and this one has been tried only in Chromium.

## What the proofs and tests cover

The proofs begin with a form and a date, and end with the lists and prices that a view is given. They cover calls
that return, and don't rule out a panic. The sums in rules 18 and 24 are for a form that has its employee, as any
with a review does. The claims are in site/src/rules, on the functions and types that they're about, and in these
files:

| File | What it proves |
|-|-|
| [handbook.stet](site/src/rules/handbook.stet) | It says what each event permits and who's eligible, apart from the code, which is held to it. |
| [guarantees.stet](site/src/rules/guarantees.stet) | The whole statement agrees with each day's coverage. |
| [review.stet](site/src/rules/review.stet) | So do the shorter lists that the review draws. |
| [continuity.stet](site/src/rules/continuity.stet) | The next form's plans, prices and losses follow from the signed form's. |
| [accounts.stet](site/src/rules/accounts.stet) | The paychecks add up, and the next form keeps them. |
| [harms.stet](site/src/rules/harms.stet) | No new child is turned away, and nobody is added or dropped unasked, whatever the handbook says. |

**Everything outside those proofs is only tested.** That includes all that the page draws, and that it passes the
rules the right date, ticks, name and choices. It also includes the amounts in the price list, the rows of the
working, the timeline, the checks on what's typed, saving, and converting an older saved form. The review is read
back on 120 invented forms, and compared with [a plain model](site/src/rules/model.tests) that has its own rules and
prices, and with [a plain model of payroll](site/src/rules/payroll_model.tests). The rules meet those models on many
more forms, and on [series of up to four](site/src/rules/series.tests). [A test](site/src/readme.tests) also follows
the steps for adding a baby.

**A saved form is checked each time that it's read.** The page says that it couldn't be read if its ids clash, it
has an entered 26th birthday, or its family doesn't begin with its one employee. The same goes for an older draft
that has a day on which the way of paying changed. It's proved that the form's own edits never make such a form.

## The code

In site/src, rules/ has the rules, with no vars or views. state.stet has the saved form, screens/ has a file for
each screen, and parts/ has the views that they're made of. A message is in the file that shows it, unless several
share it in wording.stet or event_wording.stet. The page tests share their steps in screens/steps.tests.

[earlier_forms.stet](site/src/rules/earlier_forms.stet) has all that a next form knows, and
[repayment.stet](site/src/rules/repayment.stet) has the ways of paying. Only
[upgrades.stet](site/src/rules/upgrades.stet) knows how older forms were saved. After changing a saved type, run
`stet accept`, which records its layout in saved/.

The page uses Stet's look, data_table, dialog, toasts, tabs, avatar and icons. It leaves out tooltips, since the
reason for a locked choice should show without hovering, and menus and combobox, since each list of choices is short
enough to show whole. Stet has no part for charts here, so the timeline is drawn by hand.
