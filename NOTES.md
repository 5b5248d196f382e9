# Notes

## Open questions
None.

## Rules that must always hold
1. On no day is anyone covered twice under the same plan, whether as an employee or as a dependent.
2. On no day that their entry and its form count is someone left without a plan that they're attached to.
3. On each day, my coverage level, and so my price, matches the people who are actually covered on my
   form. They are all eligible, and I have at most one partner and one health plan of each kind.
4. My beneficiaries' shares total exactly one hundred percent.
5. If the service moves my shares, that's flagged until I confirm it or set them myself.
6. Only I and the benefits staff can see or edit my form.
7. No reply or history has more of a number than its last four digits, or tells an employee which
   coworker covers someone.
8. Whom a coworker lists as an `other` never changes my cover, my price or whether I can enroll.
9. Nobody can rule out a guess at a hidden number without using a try or leaving a saved edit.
10. Reporting any event but a hire never changes anyone's cover or charge for a day before its date.
11. Each month's charge matches the people covered on its first day.
12. While the window is closed to me, I can't replace or erase a number, or correct anything else in an entry.
13. Giving a number late leads to the same cover, prices and conflicts as giving it during the window.
14. Reporting a death or a divorce leaves that person on no health plan, and with no unflagged share, on
    my forms for later years.
15. Adding accounts gains nobody more unrecorded guesses at someone else's number.
16. A choice that staff have replaced never decides cover again.

## Other rules that a user would notice
- A dependent needs no number, since a newborn has none. So a child who is "Tim" on one form and
  "Timothy" on another, with a number on at most one, is two people until someone corrects an entry,
  or a third entry has the name of one and the number of the other. Staff are shown such a pair if the
  parents are married coworkers.
- Entries with one number are one person, even if it's mistyped and their names and birth dates differ,
  so only one of them is covered. A coworker who lists my child under my number takes the child off my
  plan. I'm told, and staff are shown those entries.
- A name with no number that matches two people counts as each of them. It waits, and is only covered
  if neither has the plan, whatever staff decided. So a coworker who makes up two numbers can displace
  a child who has none.
- Staff mend either of those by correcting an entry. They have no way to say "these are two people".
- The employer's rules are the four that staff set for each plan year, which README.md lists.
- Attaching someone to life insurance names them as a beneficiary. There is no life insurance on
  dependents, and there are no contingent beneficiaries.
- After the window closes, staff can correct family and health plans, and employees can still decide
  their beneficiaries. Only an event has a date. Any other change, and staff's choice of who covers,
  applies to all of an entry's or a form's days.
- An event dates only its own form, even if a coworker lists the same person. A new year starts with a
  blank form.
- A death or a divorce reaches every entry on a later form that matches the person directly, even an
  `other`, and doesn't follow a chain. That form's history shows it as an edit by whoever reported it.
  An employee's counts toward that form's limit on edits, but is never refused for it.
- An entry counts on the days that both it and its form do. On other days it's on no plan, ties no
  entries together and is in no conflict. The same goes for the employee's own record.
- An entry or a form has at most one start and one end, which may be on the same day. An entry's dates
  needn't be within its form's. So a former spouse's death can't be reported, nor a remarriage to them
  that year.
- A correction that no longer fits an event, such as a birth date after it, is accepted, and the event stays.
- A divorce moves no share, but flags each life plan that pays them. A death redistributes their shares
  at once, whatever its date, and they can't be named again. Shares have no dates.
- Taking back a `new_child` or a `marriage` is a removal, so it redistributes that person's shares.
  Taking back any other event clears its date, and moves no share. Removing an entry removes its events.
- A report is refused first for who sent it, then for a bad field or a date outside the year, then for
  being early or late, and last for anything about the person, such as a date before their birth.
- Eligibility goes by `starts_on`, even for someone who counts from a later day.
- A year that starts on February 29 runs through February 28. One that starts after the first of a month
  has its first charge in the next month.
- `declined` lists the plans that weren't chosen, even on a day when the form doesn't count.
- When several forms want one person on a plan, their own enrollment as an employee comes first, then
  the latest decision by staff, and then whoever covered them on that day before the change. The birthday
  rule only decides between the two spouses, on days when each lists the other. Among forms that are all
  waiting, the lowest employee id wins, except that the form being edited goes last.
- An attachment that loses is kept, and shown as `covered_elsewhere` at no charge. It takes over, and
  the price rises, when the other form lets go. The employee is told in their history.
- An employee can learn that some coworker covers a person, by attaching that person.
- A dependent, even one on no plan, can tie two entries in the year together on the days that it
  counts, and so can an employee's own record. If the two are on one form, one of them is covered,
  and the other is shown as `covered_elsewhere`. Staff see that as a conflict, but can't choose a side.
- A marriage between coworkers needs a direct match.
- An `other`, which may be an organization, ties no entries together, makes no entry a match for two
  people, and is in no conflict. Its number is kept and hidden like any other. Correcting an entry to or
  from `other` repairs cover, prices and conflicts at once, on every form that it affects.
- A person can be covered under two different plans, even of the same kind. Choosing a health plan
  drops the employee's own other plan of that kind.
- A domestic partner counts as a spouse, for levels and for marriage between coworkers. A form can
  have only one of either on a day that it counts. They may overlap on other days, and taking back that
  `hire` or `leave` then gets `second_partner`. A form can't have the same person twice, even as an
  `other` or on different days.
- Attaching someone who is ineligible is refused. A correction that makes them ineligible takes them
  off every health plan.
- Staff's choice of who covers a dependent applies to every plan, and ends if that entry's name, birth
  date or number is changed. It also ends, for all of its days, when staff choose another entry that's
  the same person on any day that both count. Accepting a conflict as it is ends no choice.
- A conflict is listed if it holds on any day, as it stands on the last such day. It goes away when its
  cause does, and a resolved one reopens if anything in it changes, including a side's days. A
  `possible_duplicate` counts as two people, and both can be covered, until an entry is corrected.
- Shares have two decimal places. A hundredth that's left over goes to whoever lost the most to
  rounding, or else to the earlier beneficiary. The last beneficiary's share goes to the estate.
- Redistributed shares are in force while they wait to be confirmed. Shares are also flagged if staff
  change a beneficiary's name, birth date or number.
- Once the window has closed, an employee can't take or drop a life plan, and can only list someone new
  by an event. An event doesn't let them choose another plan. A new hire's window is open from when the
  hire is reported through 30 days after its date, though the statement's `window` is still the year's.
- While the window is closed to an employee, even before it opens, they can give a number to any entry
  that has none. Like any correction, that applies to all of the entry's days, so it can change past
  charges. Sending an entry's own number again repairs nothing, and works even past the limit on edits.
- Staff hand out tokens, so they could sign in as an employee. That ends the employee's own token.
- The admin's only token is `ADMIN_TOKEN`. No route replaces or revokes it.
- Adding an employee, or correcting their details, repairs every plan year, including past ones.
- `still_listed` comes after `ssn_taken`, and uses a try. It's for any entry of a dependent, even one
  that's on no plan or whose days have ended.
- A year's rules and a plan's prices can't be edited.
- A form has at most 50 people, and a year at most 50 plans. An employee can make 500 edits to a form
  in 24 hours. Staff's saved edits have no limit, since they're recorded. An amount is at most a
  billion dollars.
- A caller can be refused 100 times when adding or correcting a person, including by an event, and gets
  100 more tries over each day. Past that, those requests get 429. All staff accounts share one such
  allowance, so one of them can use it up for the rest. The admin and each employee have their own.
  A request counts while it runs, so staff's imports have to send fewer than 100 at once between them.
  Each copy of the server counts for itself, and starts again when it's restarted.
- These refusals use no try: a 400, a 404, `not_enrolled`, `not_eligible`, `too_many_members` and a
  closed window. A request with one of those faults gets the same refusal whether or not its number
  matches anyone. A repeated addition uses none either. The exception is the `window_closed` for giving
  an entry another number than it has, which uses one.
- An event that adds nobody uses no try and needs none, however it's written. A body that isn't JSON, or
  that repeats a field, can't be read as an event, so it needs a try to get its 400, but uses none.
- Numbers that look like placeholders, such as 123-45-6789 and 999-99-9999, are refused, and so is a
  birth date in the future or in the year 0.
