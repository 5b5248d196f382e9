# Notes

## Open questions
None.

## Rules that must always hold
1. Nobody is covered twice under the same plan, whether as an employee or as a dependent.
2. Repairing a double listing never leaves someone without a plan that they were attached to.
3. My coverage level, and so my price, matches the people who are actually covered on my form. They
   are all eligible, and I have at most one partner and one health plan of each kind.
4. My beneficiaries' shares total exactly one hundred percent.
5. If the service moves my shares, that's flagged until I confirm it or set them myself.
6. Only I and the benefits staff can see or edit my form.
7. No reply or history has more of a number than its last four digits, or tells an employee which
   coworker covers someone.
8. Whom a coworker lists as an `other` never changes my cover, my price or whether I can enroll.
9. Nobody can rule out a guess at a hidden number without using a try or leaving a saved edit.

## Other rules that a user would notice
- A dependent needs no number, since a newborn has none. So a child who is "Tim" on one form and
  "Timothy" on another, with a number on at most one, is two people until someone corrects an entry,
  or a third entry has the name of one and the number of the other. Staff are shown such a pair if the
  parents are married coworkers.
- Entries with one number are one person, even if it's mistyped and their names and birth dates differ,
  so only one of them is covered. A coworker who lists my child under my number takes the child off my
  plan. I'm told, and staff are shown those entries.
- A name with no number that matches two people counts as each of them. It waits, and is only covered
  if neither has the plan, whatever staff decided. So a coworker who makes up two numbers can displace
  a child who has none.
- Staff mend either of those by correcting an entry. They have no way to say "these are two people".
- The employer's rules are the four that staff set for each plan year, which README.md lists.
- Attaching someone to life insurance names them as a beneficiary. There is no life insurance on
  dependents, and there are no contingent beneficiaries.
- After the window closes, staff can correct family and health plans, and employees can still decide
  their beneficiaries. A change applies to the whole plan year, since there are no effective dates for
  a birth or a divorce in the middle of one.
- A new year starts with a blank form.
- When several forms want one person on a plan, their own enrollment as an employee comes first, then
  the latest decision by staff, and then whoever covers them already. The birthday rule only decides
  between the two spouses. Among forms that are all waiting, the lowest employee id wins, except that
  the form being edited goes last.
- An attachment that loses is kept, and shown as `covered_elsewhere` at no charge. It takes over, and
  the price rises, when the other form lets go. The employee is told in their history.
- An employee can learn that some coworker covers a person, by attaching that person.
- A dependent, even one on no plan, can tie two entries in the year together for as long as it's
  listed, and so can an employee's own record. If the two are on one form, one of them is covered,
  and the other is shown as `covered_elsewhere`. Staff see that as a conflict, but can't choose a side.
- A marriage between coworkers needs a direct match.
- An `other`, which may be an organization, ties no entries together, makes no entry a match for two
  people, and is in no conflict. Its number is kept and hidden like any other. Correcting an entry to or
  from `other` repairs cover, prices and conflicts at once, on every form that it affects.
- A person can be covered under two different plans, even of the same kind. Choosing a health plan
  drops the employee's own other plan of that kind.
- A domestic partner counts as a spouse, for levels and for marriage between coworkers. A form can
  have only one of either, and can't have the same person twice, even as an `other`.
- Attaching someone who is ineligible is refused. A correction that makes them ineligible takes them
  off every health plan.
- Staff's choice of who covers a dependent applies to every plan, and ends if that entry's name, birth
  date or number is changed.
- A conflict goes away when its cause does, and a resolved one reopens if anything in it changes. A
  `possible_duplicate` counts as two people, and both can be covered, until an entry is corrected.
- Shares have two decimal places. A hundredth that's left over goes to whoever lost the most to
  rounding, or else to the earlier beneficiary. The last beneficiary's share goes to the estate.
- Redistributed shares are in force while they wait to be confirmed. Shares are also flagged if staff
  change a beneficiary's name, birth date or number.
- Once the window has closed, an employee can't take or drop a life plan, or list anyone new.
- Staff hand out tokens, so they could sign in as an employee. That ends the employee's own token.
- The admin's only token is `ADMIN_TOKEN`. No route replaces or revokes it.
- Adding an employee, or correcting their details, repairs every plan year, including past ones.
- A year's rules and a plan's prices can't be edited.
- A form has at most 50 people, and a year at most 50 plans. An employee can make 500 edits to a form
  in 24 hours. Staff's saved edits have no limit, since they're recorded. An amount is at most a
  billion dollars.
- A caller can be refused 100 times when adding or correcting a person, and gets 100 more tries over
  each day. Past that, those routes answer 429. A request counts while it runs, so an import has to
  send fewer than 100 at once. Each copy of the server counts for itself, and starts again when it's
  restarted.
- These refusals use no try: a 400, a 404, `not_enrolled`, `not_eligible`, `too_many_members` and a
  closed window. A request with one of those faults gets the same refusal whether or not its number
  matches anyone. A repeated addition uses none either.
- Numbers that look like placeholders, such as 123-45-6789 and 999-99-9999, are refused, and so is a
  birth date in the future or in the year 0.
