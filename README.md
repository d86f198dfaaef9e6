# Benefits Change Form

A form for changing workplace insurance after a birth, a marriage, a move or another life event. It
works out what can change, for whom, from when and at what price. The employer, Larkspur Instruments,
is made up, and so are its rules. There's no server: the form is saved in the browser, and nothing is
sent anywhere. It's written in Stet, whose pages are experimental, and has been tried only in Chromium.

    stet run --watch    # serves it at http://127.0.0.1:8080 (needs Node 22.15 or later)
    stet test           # runs the tests, some of them in Chromium
    stet prove          # proves the claims
    stet release        # writes the site to site/dist

Try an example on the first screen, or start your own form. Enter your **family**, your current
**coverage** and your **life events**, and then pick among the **changes** that they open. The
**review** has a timeline to drag across, and a dated before-and-after statement for each person, to
sign and print. The **handbook** lists every event's rules and every price.

## Questions that the brief leaves open

- **Is aging out a change that needs an event?** Here the 26th birthday is its event. Nobody has to
  enter it, and it has no deadline.
- **What if a divorce, or a move out of the HMO's area, is reported late?** The deadline wins. The form
  changes nothing, and says to call the benefits office.
- **When does a deadline stop mattering?** When the form is signed. A draft loses a change the day after
  its deadline, and says so. "Today" is the device's date, which the page has to trust.

## The rules, and what's proved

These are proved for every family, every set of choices and every day. The first four are in
[guarantees.stet](site/src/rules/guarantees.stet).

1. **Every change names a life event that permits it, and whose deadline hasn't passed.** If anyone's plan
   differs between two days, the statement has a change for them in between. What each event permits is
   written out apart from the code, in [handbook.stet](site/src/rules/handbook.stet).
2. **The price tier matches the people covered,** on every day of each period that the statement prices.
3. **Nobody loses coverage without being listed.** Whoever has a benefit on one day and not on a later
   one is among the statement's losses, with that benefit and a date in between.
4. No child is covered after the month of their 26th birthday. No former spouse is covered after the
   month of a divorce that's reported in time.
5. An event adds a dependent only if that was asked for, and drops someone only if that was asked for,
   the plan was canceled, or the event ends their eligibility. A choice that's open and asked for is granted.
6. Someone on the current coverage can't be deleted from the family.
7. Signing succeeds only if the statement that it's given is the form's statement for that day, and each
   loss up to a year ahead has been acknowledged. Any edit removes the signature.

The proofs cover the rules in site/src/rules, for calls that return. They don't rule out a panic.

**Only tested:** all that the page draws, including that the review shows the proved lists, and that the
page passes the rules the right date and ticks. Also that an event opens every choice that it should,
that each choice reaches its own event, that nobody is added before they're born or join the family, the
HMO's area, the prices and their totals, the order of the price periods, the timeline, the cautions, the
checks on what's typed, and saving.

## Other rules that a user would notice

- A birth or an adoption counts from its own day. Other changes start on the first of the next month, even
  if that's already past. An event in the future opens nothing until it happens.
- Events apply in the order that their changes start. On one day, those that end eligibility go first. If
  one event drops someone and another adds them back that day, both are listed, and so is the loss.
- A baby isn't added automatically. The form warns until they're on a medical plan.
- The tables go to the end of this month next year. A child who ages out later is still named among the losses.
- Prices are monthly rates, which aren't prorated and don't change with the year.
- A form has one spouse, one marriage and one divorce at most, so a divorce and a remarriage take two
  forms. Twins are two births. No two people can share a name.

## The code

In site/src, rules/ has the rules, with no vars or views. state.stet has the saved form, screens/ has a file
for each screen, and parts/ has the views that they're made of. saved/ records the layout of the saved form.

The page uses Stet's look, data_table, dialog, toasts, tabs, avatar and icons. It leaves out tooltips,
since the reason for a locked choice should show without hovering, and menus and combobox, since each
list of choices is short enough to show whole. Stet has no part for charts here, so the timeline is drawn by hand.
