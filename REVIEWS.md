# Reviews

## 2027-01-07, after late numbers
I read the code, and called the built server on Postgres. There is one bug, and no code was changed.

Unless it says otherwise, each case has a year from 2026-07-01 with the default rules. PPO costs 100 a
month alone and 200 with children. Ann and Bo are unmarried coworkers on PPO. Both list and attach
Tim Lee, 2015-04-02, with no number, Ann first.

### Bug: a decision that staff overturned comes back into force
1. The window closes. Staff resolve the conflict with `cover_with` Bo.
2. Staff change their minds, and resolve it with `cover_with` Ann. Ann covers Tim, and her `year_total`
   is 2,400. Bo's is 1,200.
3. Ann sends `PATCH /family/1` with `{"ssn": "219-09-3333"}`.

**Right answer:** Ann still covers Tim, and neither price changes. By NOTES.md, the latest decision by
staff comes first, and then whoever covered him before the change. The latest decision was for Ann, and
though the correction ends it, she is also the one who covered him. Staff had replaced the decision for
Bo. If step 1's decision is left out, the program does leave Tim with her.

**What it did:** it replied 200, and moved Tim to Bo for the whole year, including the seven months
already charged. Ann's `year_total` fell to 1,200, and Bo's rose to 2,400. Both were told, and the
conflict reopened. The same happens when both entries have one number, and step 3 is staff mending a typo
in the name on Ann's.

### For the owner to decide
I saw each of these. They follow README.md or NOTES.md, but could hurt someone.

1. **A death doesn't reach next year's form.** Ann's husband is covered, and gets 100% of her life plan,
   on this year's form and on next year's. She reports his death. Next year's form still charges for him
   and pays him, with no flag or conflict. Reporting it there gets 400, since the date isn't in that year.
2. **A dead child moves to a coworker's plan.** Ann reports Tim's death on 2026-12-20. Bo's waiting
   attachment takes over the next day, and his `year_total` rises from 1,200 to 1,800.
3. **A late number ends staff's choice.** Ann and Bo are married, under `earlier_birthday`, and hers is
   earlier. Staff choose Bo. He gives Tim's number, and Tim moves to Ann for the whole year. So an employee
   can undo a decision by staff while the window is closed, just by doing what README.md says.
4. **A wrong late number takes away a child's cover, and the parent can't undo it.** Bo gives his own child
   the number of a different child whom Ann covers. His child is off PPO for the whole year, and his
   `year_total` falls from 2,400 to 1,200. Staff are shown a conflict.
5. **Nobody can report a marriage to someone who is already listed.** Ann named her fiancé as an `other`.
   Her `marriage` gets 409 `already_listed`, and so does staff's.
6. **Taking back a mistaken leave doesn't give the child back.** Staff report that Ann left on 2026-09-15,
   and take it back. Bo keeps Tim from the next day, and pays 2,100 in place of 1,200.
7. **A coworker can displace a child who has no number,** by attaching two entries with that name and birth
   date and made-up numbers. Staff are shown both conflicts.
8. **One child can be covered twice, with no conflict,** as Tim on Ann's form and Timothy on Bo's.
9. **Dates can give away a coworker's event.** Staff report that Ann will leave on 2027-03-15, and then Bo
   attaches Tim. He is told that someone else covers Tim through that very day.
10. **Choosing a form that hasn't attached the child moves nobody.** If Bo only lists Tim, `cover_with` Bo
    gets 200 and the conflict is `resolved`, but Ann still covers him and pays.
11. **A newborn whom staff add by `POST /family` is charged for from the year's start,** months before the
    birth. Only `new_child` gives a date.

### What I tried that held
- About 8,800 random edits, events and decisions on groups of three tangled forms, of which 5,100 were
  accepted, checked on nine days against a separate model. Nobody was covered twice or left out, prices fit
  the people covered, shares totaled 100, everyone who lost a plan was in a conflict, and no event but a hire
  reached back. It didn't check which form wins.
- Late numbers with odd bodies, repeated keys, and other content types and paths. Of 500 wrong guesses sent
  16 at a time, exactly 100 were answered. Of 12 parents who gave one number at once, one covered the child.
- Reading statements during changes, a stalled request body, a stranger, an unknown token and a restart.
- Names in several scripts, the age limit's edge, the calendar's ends, odd percents and README.md's example.
- 6,000 employees in one year, which stayed at about 200 changes a second. I didn't run slow/.

## 2027-01-07, a second look
I looked where the review above didn't: at which form wins, the list of conflicts, the history, staff's
routes, crashes and the upgrade. There is one small new bug, and no code was changed, so the bug above is
still there. The year and PPO are as above, and PPO costs 300 a month with a spouse.

### Bug: an event that adds nobody uses a try, if it's sent with `"member": null`
1. Bo lists a spouse as member 2. He sends `POST /events` with
   `{"kind": "divorce", "date": "2026-12-20", "member_id": 2, "member": null}`, and gets 201. A client that
   writes out its empty fields would send this.
2. He sends it 101 more times, as a client that's stuck retrying would.
3. He reports a `new_child`.

**Right answer:** each repeat gets 409 `bad_event`, and the child gets 201. NOTES.md says that an event that
adds nobody uses no try, and these have no number to guess with. Without `"member": null`, 105 refused
divorces in a row all got 409.

**What it did:** the first 100 repeats got 409, and the next got 429. So did the `new_child`. With no tries
left, a valid divorce also gets 429 if it has the null, and 201 if it doesn't.

### For the owner to decide
I saw each of these. They follow README.md or NOTES.md, but could hurt someone.

1. **Any staff member can work out a whole number.** Tries are counted by account, and staff can add staff.
   Ann lists a spouse and Tim. Staff post a second spouse to her form, with a guess that ends in Tim's last
   four digits. A wrong guess gets `second_partner`, and the right one `already_listed`. With a new account
   for each 100 guesses, I had his number in 23 seconds and 22,000 guesses. Her history shows nothing. The
   new accounts and the server's log are the only trace.
2. **Changing an employee's name can cover her twice, and remove the conflict.** Ann Lee has PPO. Bo attaches
   her to it as his spouse, with no number, so she's `covered_elsewhere`. She doesn't list him. Staff change
   her name to Ann Ray. Now he covers her too, for the whole year, and his `year_total` rises from 1,200 to
   3,600. He is told, but staff's list of conflicts is empty.
3. **Someone who has left can enroll for next year.** Staff report that Ann left on 2026-12-31. Her token
   still takes PPO and a life plan for the year from 2027-07-01, and that keeps her off her husband's PPO,
   with a conflict. Her leave gets 400 in that year, and staff get 403 for dropping her life plan. The best
   that they can do is a leave on its first day, which still charges her for July.
4. **A divorce between coworkers reaches only one form, and staff see no conflict.** Bo covers Ann on PPO,
   and his life plan pays her 100%. She reports their divorce. He still covers her and pays for it, and
   his plan still pays her, with no flag.
5. **A rehire in the same year can't be recorded.** Ann leaves on 2026-09-15, and her `hire` on 2027-01-04
   gets 409 `bad_event`. Taking the leave back charges her for the months away. Reporting the hire after
   that erases her cover and charges for July to September.
6. **Twins whose names differ only by an accent can't both be listed at birth.** After Nguyễn An, who has no
   number, a `new_child` for Nguyễn Ân gets 409 `already_listed`, even with a number.
7. **Mending a mistyped birth date doesn't give a child's cover back.** After the window, staff type 1915 for
   Tim's 2015, which takes him off PPO, and then put it right. He stays off, and the second reply says only
   that the entry was corrected. Ann can't attach him again herself.
8. **Mending an event's date costs the person their share.** To move Ann's marriage by a day, staff have to
   take it back and report it again. Her husband's 100% goes to her estate, with a flag, and staff can't
   restore it.

### What I tried that held
- About 12,400 accepted random edits, events and decisions on groups of four forms, under each rule for shared
  children and for shares, checked on nine days against a separate model. They agreed on which form wins, on
  each conflict's kind, plans and status, and on each share and flag. The history had each change in cover
  on just its days, and a removal's preview equaled the removal. The model had no chains of matches or
  possible duplicates. It let an overturned decision come back, as the program does, to look past that bug.
- Two servers under 12 callers for a minute, while I killed one or cut every database connection each two
  seconds. No accepted edit was lost or half saved, and each child ended up covered once.
- Deleting a plan while it's being chosen, 150 times. Exactly one of the two succeeded each time.
- A real upgrade from the build before life events. Cover, prices, shares, histories and 26 conflicts stayed
  the same, also after `PATCH /employees/:id` with `{}`, and the old build wouldn't start again.
- One employee who links 50 coworkers' forms and sends 64 changes at once. Others waited under a second.
- Getting a number out by a JSON Patch, an error or the log. Odd prices, windows, rules and pages.
- Both scripts in slow/ pass.
