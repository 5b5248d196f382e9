# Notes

## Open questions
None.

## Rules that must always hold
1. On no day is anyone covered twice under the same plan, whether as an employee or as a dependent.
2. On no day that their entry and its form count is someone left without a plan that they're attached to.
3. On each day, my coverage level, and so my price, matches the people who are actually covered on my
   form. They are all eligible, and I have at most one partner and one health plan of each kind.
4. My beneficiaries' shares total exactly one hundred percent.
5. If the service moves my shares, that's flagged until I confirm it or set them myself.
6. Only I and the benefits staff can see or edit my form.
7. No reply or history has more of a number than its last four digits, or tells an employee which
   coworker covers someone.
8. Whom a coworker lists as an `other` never changes my cover, my price or whether I can enroll.
9. Nobody can rule out a guess at a hidden number without using a try or leaving a saved edit.
10. Reporting any event but a hire never changes anyone's cover or charge for a day before its date.
11. Each month's charge matches the people covered on its first day.
12. While the window is closed to me, I can't replace or erase a number, or correct anything else in an entry.
13. Giving a number late leads to the same cover, prices and conflicts as giving it during the window.
14. Reporting a death or a divorce leaves that person on no health plan, and with no unflagged share, on
    my forms for later years.
15. Adding accounts gains nobody more unrecorded guesses at someone else's number.
16. A choice that staff have replaced never decides cover again.

## Other rules that a user would notice
People and entries:
- "Tim" on one form and "Timothy" on another, with a number on at most one, are two people until an entry
  is corrected, or a third has the name of one and the number of the other. Staff are shown such a pair as
  a `possible_duplicate` if the parents are married coworkers. Any such conflict counts as two people, and
  both can be covered.
- A wrong number can displace someone. Entries with one number are one person, whatever their names and
  birth dates, so only one is covered. An entry with no number that matches two people counts as each, and
  is only covered if neither has the plan, whatever staff chose. The employee is told, and staff are shown
  the entries. They can correct one, but have no way to say "these are two people".
- A dependent on no plan still ties entries together, and so does an employee's own record. If the two
  are on one form, one is covered and the other is `covered_elsewhere`. Staff see a conflict, but can't
  choose a side.
- An `other` makes no entry a match for two people, and its number is kept and hidden like any other.
  Correcting an entry to or from `other` repairs every form that it affects at once.
- A form can't have the same person twice, even as an `other` or on different days.
- A domestic partner counts as a spouse, for levels and for marriage between coworkers, which needs a
  direct match. Two partners may overlap on days when the form doesn't count, and taking back that `hire`
  or `leave` then gets `second_partner`.
- Numbers that look like placeholders, such as 123-45-6789 and 999-99-9999, are refused, and so is a
  birth date in the future or in the year 0.
- Adding an employee, or correcting their details, repairs every plan year, including past ones.
  `still_listed` comes after `ssn_taken`, and is for any entry of a dependent, even one that's on no plan
  or whose days have ended.

Health plans and conflicts:
- Attaching someone who is ineligible is refused. Eligibility goes by `starts_on`, even for someone who
  counts from a later day.
- A person can be covered under two different plans, even of the same kind. Choosing a health plan drops
  the employee's own other plan of that kind.
- When several forms want one person on a plan, their own enrollment as an employee comes first, then
  staff's latest choice, and then whoever covered them on that day before the change. The birthday rule
  only decides between the two spouses, on days when each lists the other. Among forms that are all
  waiting, the lowest employee id wins, except that the form being edited goes last.
- An attachment that loses is kept, and shown as `covered_elsewhere` at no charge, so an employee can learn
  that some coworker covers that person. It takes over when the other form lets go. The price then rises,
  and the employee is told in their history.
- Staff's choice of who covers a dependent applies to every plan. It ends if that entry's name, birth date
  or number is changed. It also ends, for all of its days, when staff choose another entry that's the same
  person on any day that both count. Accepting a conflict as it is ends no choice.
- A conflict is listed if it holds on any day, as it stands on the last such day. It goes away when its
  cause does, and a resolved one reopens if anything in it changes, including a side's days.

Life plans:
- Attaching someone to life insurance names them as a beneficiary. There is no life insurance on
  dependents, and there are no contingent beneficiaries.
- Shares have two decimal places. A hundredth that's left over goes to whoever lost the most to rounding,
  or else to the earlier beneficiary. The last beneficiary's share goes to the estate.
- Shares have no dates. A death redistributes them at once, whatever its date, and they're in force while
  they wait to be confirmed.

Dates and events:
- Only an event has a date, and it dates only its own form. Any other change, including a late number and
  staff's choice, applies to all of an entry's or a form's days, so it can change past charges.
- An entry counts on the days that both it and its form do, and its dates needn't be within its form's. On
  other days it's on no plan and in no conflict. The same goes for the employee's own record.
- A start and an end may be on the same day. Since an entry has only one of each, a former spouse's death
  can't be reported, nor a remarriage to them that year.
- A report is refused first for who sent it, then for a bad field or a date outside the year, then for
  being early or late, and last for anything about the person, such as a date before their birth. A later
  correction that no longer fits the event is accepted, and the event stays.
- Taking back a `new_child` or a `marriage` is a removal, so it redistributes that person's shares. Taking
  back any other event moves no share. Removing an entry removes its events.
- On a later year's form, a death or a divorce reaches each entry that matches the person directly, even an
  `other`, and follows no chain. The history shows it as an edit by whoever reported it. An employee's
  counts toward that form's limit on edits, but is never refused for it.
- A new year starts with a blank form. One that starts on February 29 runs through February 28, and one
  that starts after the first of a month has its first charge in the next month.
- `declined` lists the plans that weren't chosen, even on a day when the form doesn't count.

The window and tokens:
- While the window is closed to an employee, even before it opens, they can only change and confirm their
  beneficiaries, give any entry a missing number, and report an event. They can't take or drop a plan, even
  by an event. Staff can correct family and health plans at any time.
- A new hire's window opens when the hire is reported, though the statement's `window` is still the year's.
- Staff hand out tokens, so they could sign in as an employee, which ends the employee's own token. The
  admin's only token is `ADMIN_TOKEN`, and no route replaces or revokes it.

Limits:
- A form has at most 50 people, and a year at most 50 plans. An amount is at most a billion dollars.
- An employee can make 500 edits to a form in 24 hours, and past that can still repeat a late number.
  Staff's saved edits have no limit, since they're recorded.
- Adding or correcting a person, including by an event, needs a try, and a refusal uses it. With none left, it
  gets 429. The admin and each employee have 100, and get 100 more over each day. Other staff share one such
  allowance, so one of them can use it up for the rest. A request holds a try while it runs, so staff's
  imports have to send fewer than 100 at once between them. Each copy of the server counts for itself, and
  starts again when it's restarted.
- These refusals use no try, and are the same whether or not the number matches anyone: a 400, a 404,
  `not_enrolled`, `not_eligible`, `too_many_members`, and a closed window unless it's for a late number that
  isn't the entry's own. A repeated addition uses none either. An event that adds nobody doesn't even need a
  try, however it's written, unless its body isn't JSON or repeats a field.
