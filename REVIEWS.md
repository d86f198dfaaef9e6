# Reviews

## January 8, 2027, at d849250

**One bug, and five gaps for the owner to decide.** Each was seen on the page as it's committed.

I read the rules, the claims and the screens, and then drove the page. I tried a second form whose events reach back
before the first form's changes, an event entered twice, changing the way of paying just before and after a payday,
reopening, two events that start on one day, two tabs, full storage, another time zone and 24 random sessions. In
Chromium I also typed partial and impossible dates, double-clicked Save, changed the way of paying by keyboard, and
printed to PDF a $1,016.60 back premium and a family of 15. Nothing else went wrong.

Dates below are in 2027 unless a year is given. Dan and his spouse Pia are on the Open PPO, unless a case says otherwise.

### Bug: the next form won't be signed until the baby is entered again, and then charges for her twice

**Input.**
1. Mia is born on Feb 1. Dan adds her to medical, and signs on Mar 1 for a back premium of $155.00, which is February's.
2. On Mar 5 he starts his next form. He enters Leo, born on Jun 1, 2020, and adopted on Jan 10, and adds him to medical.
3. Signing is refused: "Mia is marked as covered already, but wasn't born when these changes start, so the prices would
   be wrong. Before you sign, untick them in step 2, and add them under their birth."
4. He does just that, ticks the back premium and signs.

**Right answer.** He owes $265.00 over the two forms: $110.00 for Jan 10 to 31, and $155.00 for February. One form
with both children gives that figure. The first form already takes the $155.00, so only $110.00 is new.

**What it did.** It takes $420.00, with no warning. The second form has a back premium of $265.00, and keeps the
$155.00 "From an earlier form" too. Mar 15 takes $448.50, Mar 31 takes $403.50 and Apr 15 takes $313.50, on a premium
of $248.50. So February's rise is paid twice.

README.md says that a next form can't tell if an event is entered again, but here the page itself demands it. Dan
can't wait it out either, since Leo's deadline is Mar 11, and Mia is within her 60 days until Apr 2.

**A warning leads to the same double charge.** After step 1, he starts his next form on Mar 5, and enters Mia's birth
again to enroll in ClearSight, for $5.25. The page says to untick her in step 2 if she isn't on his cards yet. If he
does, and adds her under the birth, he signs for $160.25, and still pays the earlier $155.00.

### For the owner to decide

README.md names each of these gaps, and each can hurt someone. The worst is first.

1. **A next form can reach back before the last form's changes, and then gets the money and the losses wrong, with no
   warning.** Should it warn, refuse, or remember the earlier coverage? In each case both forms are dated Mar 1.
   - Dan alone is on the PPO, marries Pia on Feb 20, and signs to add her from Mar 1. On the next form he gains other
     coverage on Jan 31, and cancels. He's refunded $342.00 for February, for which he paid $148.00.
   - He signs for a divorce on Feb 5, which leaves Pia covered through Feb 28. On the next form he cancels as above.
     **Pia loses February's coverage, and neither review says so,** though SPEC.md has every loss listed by name. He's
     refunded $148.00 of the $342.00 that he paid.
   - Maya, born on Feb 10, 2001, is on the plan too, and he signs for her aging out. On the next form he adds Mia, born
     on Jan 1. It asks for $310.00, though he was already paying the family price in January and February.
2. **The way of paying can be changed after payroll has acted.** Dan signs on Mar 1 for $315.00, for Mia born on
   Dec 31, 2026. If Mar 15 took it all and he chooses $100 a paycheck on Mar 20, the review and the next form take
   $215.00 more. The other way round, they drop $215.00 that he owes. A change on Mar 14 rewrites the next day's
   paycheck, though payroll needs five days. Only the handbook says to call first. The review says to print the form
   again and hand it in. Should there be a cutoff, or a warning beside the two choices?
3. **Reopening a form that was handed in forgets what it did.** The dialog does point to "Start my next form".
   - Dan signs on Mar 1 to pay $155.00 at once for Mia, born on Feb 1, and Mar 15 takes it. He reopens on Mar 20, and
     signs again with no edit. He's asked for $232.50, all of which he has paid.
   - If Mia was born on Dec 31, 2026, reopening on Mar 2 takes away her coverage. The review warns that the birth is
     left out, but doesn't list her among the losses, and the signed form can't be got back.
4. **On a next form, a divorce can end the coverage of the employee's own baby.** Dan adds Mia under her birth, starts
   his next form, and ticks her in a divorce on Mar 3. He can sign, and she loses medical after Mar 31. She's listed
   by name, but on one form the same tick stops the signing.
5. **A loss can be listed for coverage that never began.** Dan alone is on the PPO. Pia loses other coverage on Feb 5
   and is added, and then gains some on Feb 20 and is dropped. Both start on Mar 1. The signed review says "Pia loses
   medical coverage after Feb 28, 2027", though she never has it.

## January 8, 2027, at c3b1ec9, a second look

**No new bug, and six more gaps for the owner to decide.** The code hasn't changed since the review above, so its bug
and its five gaps still stand.

I drove the released site in Chromium, looking where that review didn't. These all came out right:
- 400 random drafts, many dated near a leap day, a year's end or payroll's five-day limit. Their changes, losses, totals,
  balances and paychecks matched a model that I wrote for the purpose.
- Forms signed in three older builds and opened in this one, a saved form cut short, going offline, the Back button
  after another tab's change, and signing just after a deadline's midnight.
- Double-clicking Remove and holding Enter on it, printing in dark mode, five other browser languages, and long,
  Hebrew or HTML-like names on a phone. With 32 people and 28 events, step 4 and the review each open in under 3 seconds.

### For the owner to decide

README.md names each of these gaps. The worst is first. Dates are in 2027, and Dan and Pia are on the Open PPO, unless a
case says otherwise.

1. **Two clicks in step 2 take the family off a next form, with no listed loss.** Dan signs on Mar 1 to add Mia, born
   on Dec 31, 2026, and starts his next form on Mar 5. In step 2 he clicks "No medical plan", and then "Open PPO" again.
   That unticks Pia and Mia, and so does passing over it with the arrow keys. He then signs for the Saver HDHP, under a
   move out on Mar 2. The review says "Nobody loses coverage in the next year", has both of them as not covered, and
   drops his premium from $248.50 a paycheck to $74.00 before the change starts. Should the next form warn when step 2
   no longer matches what was signed?
2. **The page's own wait leads into gap 1 above, with events entered in their right order.** Dan and Pia are on the HMO,
   and move out on Mar 2. He signs on Mar 3, for the PPO from Apr 1. Mia is born on Mar 10, and the page won't start his
   next form until Apr 1. That form puts her on the PPO from Mar 10, while her parents were on the HMO, and takes
   $110.00 with no warning. One form with both events gives her the HMO for March, for $75.23.
3. **A divorce on a next form leaves a stepchild covered.** Dan, alone on the PPO, marries Pia on Feb 10 and adds her and
   her daughter Wren. On his next form he signs for a divorce on Sep 5, in which only Pia is ticked to begin with. Wren
   stays covered, and he pays $281.00 a month in place of $148.00, with no warning. One form with both events won't be signed.
4. **A spouse can be covered before the wedding.** Dan, alone on the PPO, marries Pia on Feb 10 and signs on Mar 1 to add
   her. On his next form he enters Mia's birth on Jan 10, and signs for Dental Basic for Pia from that day. On one form
   she's "Not yet family". It can also happen on one form, if she's ticked in step 2 and the wedding is past its deadline.
   With a wedding on Jan 20 and a birth on Jan 5, he signs on Mar 1 to move her to the Saver HDHP from Jan 5.
5. **"Start over" forgets what an earlier form still takes, and doesn't say so.** The next form in gap 1 here carries
   $315.00. The question names only "the family, the events and the choices". If Dan erases the form and enters the same
   family, Mar 15 shows $248.50, though payroll will take $348.50.
6. **A signed statement can say more than really happened.** If the device's date is set back from Mar 20 to Mar 1, a
   birth on Dec 31, 2026 can be signed for, and shows no sign of being late. And a form that was signed for that birth
   before there were paychecks now shows a back premium of $315.00, above a signature that never agreed to it.

### Too small to call bugs

- **A tick outlasts its sentence.** Dan ticks "Pia loses medical coverage after Feb 28, 2027, but another event restores
  medical with no gap". In another tab he unticks her under that other event. The first tab now shows a real loss,
  already ticked, and signs.
- **Two forms can differ from one by a cent.** On the HMO, Mia is born on Mar 4, and Leo is adopted on Mar 8 with a switch
  to the PPO. Signed on Mar 10, March takes $449.93 over two forms, and $449.94 on one.
- **A pasted name can spoil its line among the losses.** One that begins with U+202E turns the whole sentence backwards,
  and U+2800 alone is accepted and shows as no name.
