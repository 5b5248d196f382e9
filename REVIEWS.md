# Reviews

## 2027-01-07, after late numbers
I read the code, and called the built server on Postgres. There is one bug, and no code was changed.

Unless it says otherwise, each case has a year from 2026-07-01 with the default rules. PPO costs 100 a
month alone and 200 with children. Ann and Bo are unmarried coworkers on PPO. Both list and attach
Tim Lee, 2015-04-02, with no number, Ann first.

### Bug: a decision that staff overturned comes back into force
1. The window closes. Staff resolve the conflict with `cover_with` Bo.
2. Staff change their minds, and resolve it with `cover_with` Ann. Ann covers Tim, and her `year_total`
   is 2,400. Bo's is 1,200.
3. Ann sends `PATCH /family/1` with `{"ssn": "219-09-3333"}`.

**Right answer:** Ann still covers Tim, and neither price changes. By NOTES.md, the latest decision by
staff comes first, and then whoever covered him before the change. The latest decision was for Ann, and
though the correction ends it, she is also the one who covered him. Staff had replaced the decision for
Bo. If step 1's decision is left out, the program does leave Tim with her.

**What it did:** it replied 200, and moved Tim to Bo for the whole year, including the seven months
already charged. Ann's `year_total` fell to 1,200, and Bo's rose to 2,400. Both were told, and the
conflict reopened. The same happens when both entries have one number, and step 3 is staff mending a typo
in the name on Ann's.

### For the owner to decide
I saw each of these. They follow README.md or NOTES.md, but could hurt someone.

1. **A death doesn't reach next year's form.** Ann's husband is covered, and gets 100% of her life plan,
   on this year's form and on next year's. She reports his death. Next year's form still charges for him
   and pays him, with no flag or conflict. Reporting it there gets 400, since the date isn't in that year.
2. **A dead child moves to a coworker's plan.** Ann reports Tim's death on 2026-12-20. Bo's waiting
   attachment takes over the next day, and his `year_total` rises from 1,200 to 1,800.
3. **A late number ends staff's choice.** Ann and Bo are married, under `earlier_birthday`, and hers is
   earlier. Staff choose Bo. He gives Tim's number, and Tim moves to Ann for the whole year. So an employee
   can undo a decision by staff while the window is closed, just by doing what README.md says.
4. **A wrong late number takes away a child's cover, and the parent can't undo it.** Bo gives his own child
   the number of a different child whom Ann covers. His child is off PPO for the whole year, and his
   `year_total` falls from 2,400 to 1,200. Staff are shown a conflict.
5. **Nobody can report a marriage to someone who is already listed.** Ann named her fiancé as an `other`.
   Her `marriage` gets 409 `already_listed`, and so does staff's.
6. **Taking back a mistaken leave doesn't give the child back.** Staff report that Ann left on 2026-09-15,
   and take it back. Bo keeps Tim from the next day, and pays 2,100 in place of 1,200.
7. **A coworker can displace a child who has no number,** by attaching two entries with that name and birth
   date and made-up numbers. Staff are shown both conflicts.
8. **One child can be covered twice, with no conflict,** as Tim on Ann's form and Timothy on Bo's.
9. **Dates can give away a coworker's event.** Staff report that Ann will leave on 2027-03-15, and then Bo
   attaches Tim. He is told that someone else covers Tim through that very day.
10. **Choosing a form that hasn't attached the child moves nobody.** If Bo only lists Tim, `cover_with` Bo
    gets 200 and the conflict is `resolved`, but Ann still covers him and pays.
11. **A newborn whom staff add by `POST /family` is charged for from the year's start,** months before the
    birth. Only `new_child` gives a date.

### What I tried that held
- About 8,800 random edits, events and decisions on groups of three tangled forms, of which 5,100 were
  accepted, checked on nine days against a separate model. Nobody was covered twice or left out, prices fit
  the people covered, shares totaled 100, everyone who lost a plan was in a conflict, and no event but a hire
  reached back. It didn't check which form wins.
- Late numbers with odd bodies, repeated keys, and other content types and paths. Of 500 wrong guesses sent
  16 at a time, exactly 100 were answered. Of 12 parents who gave one number at once, one covered the child.
- Reading statements during changes, a stalled request body, a stranger, an unknown token and a restart.
- Names in several scripts, the age limit's edge, the calendar's ends, odd percents and README.md's example.
- 6,000 employees in one year, which stayed at about 200 changes a second. I didn't run slow/.
