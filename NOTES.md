# Notes

## Open questions
The spec is a short brief. Each of these was decided without the owner.

- **When are two entries the same person?** If both have a Social Security number, the numbers
  decide. Otherwise the name and the birth date do. So a child who is "Tim" on one form and "Timothy"
  on another, with a number on at most one, is two people until someone corrects an entry. Staff are
  shown such a pair if the parents are married coworkers. Should a number be required of everyone?
- **Which are "the employer's rules"?** Staff set four for each plan year: the age limit for
  children, whether domestic partners can be covered, which married coworker covers a child, and how
  a removed beneficiary's share is divided.
- **What is attaching someone to life insurance?** Naming them as a beneficiary. There is no life
  insurance on dependents, and there are no contingent beneficiaries.
- **Can anything change after the window closes?** Staff can correct family and health plans, and
  employees can still decide their beneficiaries. A change applies to the whole plan year, since
  there are no effective dates for a birth or a divorce in the middle of one.
- **Should a new year start from the last one's choices?** It starts with a blank form.

## Rules that must always hold
1. Nobody is covered twice under the same plan, whether as an employee or as a dependent.
2. Repairing a double listing never leaves someone without a plan that they were attached to.
3. My coverage level, and so my price, matches the people who are actually covered on my form.
4. My beneficiaries' shares total exactly one hundred percent.
5. If the service moves my shares, that's flagged until I confirm it or set them myself.
6. Only I and the benefits staff can see or edit my form.
