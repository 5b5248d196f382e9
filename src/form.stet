// One employee's form for one plan year, and the edits that can be made to it.
import error
import json { Json }
import sql { Row }
import time
import ./days { Day, Days }
import ./form_rules {
  flags_rewritten_entries, has_one_partner_at_most, has_rising_ids, is_eligible, is_in_cover,
  is_valid, keeps_days_before, keeps_flag,
}
import ./life_events { Dates, Event, Parting }
import ./offer { Offer, Redistribution, Window, Year }
import ./person { Employee, Person }
import ./shares { Payee, Share, Shares }

// `other` is anyone else who may be a beneficiary, such as a parent.
pub type Relationship = spouse | domestic_partner | child | other
pub Relationship is Json
pub Relationship is Row

pub fn Relationship.is_partner(self) -> Bool { self is :spouse | :domestic_partner }

// An unbroken run of days on a health plan.
pub data Cover { plan_id: Int, days: Days } where not @days.is_empty()

pub data Member {
  id: Int,  // It's unique within the form, and is never used again.
  person: Person,
  relationship: Relationship,
  attached: Set<Int> = Set(),   // The health plans that the employee wants them on.
  covered: Set<Cover> = Set(),  // When this form covers them under those (settle_year.stet).
  chosen_at: Moment? = none,    // When staff chose this entry to cover them (staff_choice.stet).
  dates: Dates = Dates {},
}

pub fn Member.is_covered(self, plan_id: Int, day: Day) -> Bool {
  claim result == is_in_cover(self, plan_id, day)

  @covered.any(cover => cover.plan_id == plan_id and cover.days.has(day))
}

// Runs are added in order, and joined where they meet, so the same cover is always stored alike.
pub fn Member.add_cover(edit self, plan_id: Int, days: Days) {
  require not days.is_empty()
  claim every id: Int, day: Day {
    is_in_cover(self, id, day)
      == (is_in_cover(old self, id, day) or (id == plan_id and days.has(day)))
  }

  claim every cover in @covered { cover.plan_id == plan_id or (old @covered).has(cover) }

  var joined = days
  if days.from is some(from)
      and @covered.keys()
          .first_where(cover => cover.plan_id == plan_id and cover.days.until == from - 1)
        is some(previous) {
    joined.from = previous.days.from
    @covered.swap_remove(previous)
  }

  @covered.add(Cover { plan_id, days: joined })
}

pub fn Member.why_ineligible(self, terms: Year) -> Literal? {
  claim (result is none) == is_eligible(self, terms)

  match @relationship {
    :spouse => none
    :domestic_partner if terms.rules.covers_domestic_partners => none
    :domestic_partner => "The employer's health plans don't cover domestic partners."
    :child if @person.birth_date.months_until(terms.starts_on) < terms.rules.child_age_limit * 12 =>
      none
    :child => "A child has to be under the age limit on the day that the plan year starts."
    :other => "Health plans cover only a spouse, a partner or a child."
  }
}

fn Member.detach(edit self, plan_id: Int) { _ = @attached.swap_remove(plan_id) }

pub data Form {
  employee: Employee,
  revision: Int = 0,  // Goes up with each edit.
  last_member_id: Int = 0,
  family: List<Member> = [],
  health_plans: Set<Int> = Set(),  // Those that the employee is enrolled in.
  life_plans: Map<Int, Shares> = Map(),
  dates: Dates = Dates {},
}

// A new hire has a window of their own.
pub fn Form.is_window_open(self, window: Window, now: Moment) -> Bool {
  window.is_open(now) or @dates.is_new_hire(time.date(now).day_number())
}

// ## Family

pub const max_members = 50

fn Form.position_of(self, member_id: Int) -> Size {
  @family.find_where(member => member.id == member_id)
    else fail error.not_found("That person isn't on this form.")
}

pub fn Form.member(self, member_id: Int) -> edit Member fails error.Error {
  @family[@position_of(member_id)]
}

// Their number is compared last, since the refusals before that use no try (guesses.stet).
pub fn Form.add_member(
  edit self,
  person: Person,
  relationship: Relationship,
  plan_ids: [Int],
  terms: Year,
  start: Event? = none,
) {
  claim every offered: Offer {
    if succeeds and identical(offered.terms, terms) and is_valid(old self, offered) {
      is_valid(self, offered)
    }
  }

  if @family.size >= max_members {
    fail error.conflict("This form has as many people as it can.", code: "too_many_members")
  }

  member = Member {
    id: @last_member_id + 1,
    person,
    relationship,
    attached: Set.of(plan_ids),
    dates: Dates { start },
  }

  for done, plan_id in plan_ids {
    invariant every id in plan_ids[..done] { @health_plans.has(id) and is_eligible(member, terms) }

    @check_attachable(member, plan_id, terms)
  }

  @check_fits(member)
  @last_member_id = member.id
  @family.push(member)
}

// Someone who is no longer eligible is taken off every health plan. A choice by staff was about
// the person as they were entered, so it ends if that changes.
pub fn Form.correct_member(
  edit self,
  member_id: Int,
  person: Person,
  relationship: Relationship,
  terms: Year,
) {
  claim every offered: Offer {
    if succeeds and identical(offered.terms, terms) and is_valid(old self, offered) {
      is_valid(self, offered)
    }
  }

  claim @family.size == (old @family).size and every m, member in @family {
    member.id == (old @family)[m].id
      and (identical(member, (old @family)[m])
        or @family.find_where(other => other.id == member_id) == m)
  }

  at = @position_of(member_id)
  var corrected = Member { ..@family[at], person, relationship }
  @check_fits(corrected)
  if person != @family[at].person { corrected.chosen_at = none }
  if corrected.why_ineligible(terms) is not none { corrected.attached = Set() }

  @family[at] = corrected
}

pub fn Form.remove_member(edit self, member_id: Int, rule: Redistribution) {
  // They get no payout, no life plan is lost, and any shares that moved are flagged.
  claim if succeeds {
    every plan_id, was in old @life_plans {
      @life_plans.get(plan_id) is some(now)
        and not now.pays(:member(member_id))
        and (now == was or now.needs_confirmation)
    }
  }

  _ = @family.remove(@position_of(member_id))
  @remove_shares_of(member_id, rule)
}

pub fn Form.correct_employee(edit self, corrected: Person) {
  if @family.any(member => person.is_same(member.person, corrected)) {
    fail error.conflict("That person is on this form already.", code: "already_listed")
  }

  @employee.person = corrected
}

// An `other` can't be covered, so they play no part in who is the same person across forms.
pub fn Form.dependents(self) -> List<Member> {
  @family.filter(member => member.relationship is not :other)
}

// Everyone who may link this form to another, on any day.
pub fn Form.household(self) -> List<Person> {
  [@employee.person] + @dependents().map(member => member.person)
}

fn Form.check_fits(self, new: Member) {
  if person.is_same(new.person, @employee.person)
      or @family.any(other => other.id != new.id and person.is_same(other.person, new.person)) {
    fail error.conflict("That person is on this form already.", code: "already_listed")
  }

  @check_only_partner(new)
}

fn Form.check_partners(self) {
  claim if succeeds and has_rising_ids(self) { has_one_partner_at_most(self) }

  for member in @family { @check_only_partner(member) }
}

fn Form.check_only_partner(self, member: Member) {
  if not member.relationship.is_partner() { return }
  days = member.dates.days().shared_with(@dates.days())
  if @family.any(
    other => other.id != member.id
      and other.relationship.is_partner()
      and not other.dates.days().shared_with(days).is_empty()
  ) {
    fail error.conflict("This form has a spouse or a partner already.", code: "second_partner")
  }
}

// ## Life events

// Whose days an event starts or ends.
pub type Subject =
  | newcomer(person: Person, relationship: Relationship, plan_ids: List<Int>)
  | member(Int)
  | employee

pub spec fn Subject.fits(self, kind: life_events.Kind) -> Bool {
  match self {
    :newcomer(_, _, _) => kind is :new_child | :marriage
    :member(_) => kind is :divorce | :death
    :employee => kind is :hire | :leave
  }
}

pub fn Form.report(edit self, event: Event, subject: Subject, terms: Year) {
  proved require subject.fits(event.kind)
  claim if succeeds and event.kind is not :hire { keeps_days_before(old self, self, event.day) }
  claim every offered: Offer {
    if succeeds and identical(offered.terms, terms) and is_valid(old self, offered) {
      is_valid(self, offered)
    }
  }

  claim if succeeds {
    @employee.id == (old @employee).id
      and @revision == old @revision
      and (every plan_id: Int { keeps_flag(old self, self, plan_id) })
      and flags_rewritten_entries(old self, self)
  }

  match subject {
    :newcomer(person, relationship, plan_ids) => {
      check_born(person, event)
      @add_member(person, relationship, plan_ids, terms, event)
    }
    :member(member_id) => @end_member(member_id, event, terms.rules.redistribution)
    :employee => {
      check_born(@employee.person, event)
      @dates.add(event)
    }
  }
}

fn Form.end_member(edit self, member_id: Int, event: Event, rule: Redistribution) {
  // The dead get no payout, and a divorce moves no share, but is flagged wherever they have one.
  claim if succeeds {
    every plan_id, was in old @life_plans {
      @life_plans.get(plan_id) is some(now)
        and if event.kind is :death {
          not now.pays(:member(member_id))
        } else {
          now.list == was.list and (now.needs_confirmation or not now.pays(:member(member_id)))
        }
    }
  }

  at = @position_of(member_id)
  check_born(@family[at].person, event)
  if event.kind is :divorce and not @family[at].relationship.is_partner() {
    fail life_events.bad_event("Only a spouse or a partner can be divorced.")
  }

  @family[at].dates.add(event)
  if event.kind is :death { @remove_shares_of(member_id, rule) } else { @flag_shares_of(member_id) }
}

// What a death or a divorce before this form's year does to it. More than one entry may match.
pub fn Form.part_with(edit self, gone: Person, parting: Parting, rule: Redistribution) {
  claim if succeeds and has_rising_ids(old self) { form_rules.is_parted_with(self, gone) }

  // A divorce removes nobody, and moves no share.
  claim if succeeds and parting is :divorce {
    @family.size == (old @family).size and every plan_id, was in old @life_plans {
      @life_plans.get(plan_id) is some(now) and now.list == was.list
    }
  }

  for done, member in copy @family {
    invariant if has_rising_ids(old self) {
      has_rising_ids(self) and every now in @family {
        if person.is_same_person(now.person, gone) {
          form_rules.is_let_go(self, now)
            or any at in done..(old @family).size { identical((old @family)[at], now) }
        }
      }
    }

    if not person.is_same(member.person, gone) { continue }
    match parting {
      :death => @remove_member(member.id, rule)
      :divorce => {
        @member(member.id).attached = Set()
        @flag_shares_of(member.id)
      }
    }
  }
}

// Removes whom the event added, or else clears its date. No share moves back.
pub fn Form.take_back(edit self, event_id: Int, rule: Redistribution) {
  claim every offered: Offer {
    if succeeds and is_valid(old self, offered) { is_valid(self, offered) }
  }

  claim if succeeds {
    (every plan_id: Int { keeps_flag(old self, self, plan_id) })
      and flags_rewritten_entries(old self, self)
  }

  if @family.first_where(member => member.dates.start?.id == event_id)?.id is some(member_id) {
    return @remove_member(member_id, rule)
  }

  if @family.find_where(member => member.dates.end?.id == event_id) is some(at) {
    @family[at].dates.end = none
  } else if @dates.start?.id == event_id {
    @dates.start = none
  } else if @dates.end?.id == event_id {
    @dates.end = none
  } else {
    fail error.not_found("This form has no such event.")
  }

  @check_partners()
}

fn check_born(person: Person, event: Event) {
  if event.day < person.birth_date.day_number() {
    fail error.with_field(error.bad_request("That date is before their birth."), "date")
  }
}

// ## Health plans

// Enrolls the employee with exactly these dependents, in place of any other plan of the same kind.
pub fn Form.choose_health(edit self, offered: Offer, plan_id: Int, dependents: [Int]) {
  claim if succeeds and is_valid(old self, offered) { is_valid(self, offered) }

  kind = offered.health_plan(plan_id).kind
  for at, other in offered.health_plans {
    invariant if is_valid(old self, offered) { is_valid(self, offered) }
    invariant every earlier in offered.health_plans[..at] {
      if earlier.kind == kind and earlier.id != plan_id { not @health_plans.has(earlier.id) }
    }

    if other.kind == kind and other.id != plan_id { @drop_health(other.id) }
  }

  @health_plans.add(plan_id)
  prove if is_valid(old self, offered) { is_valid(self, offered) }
  for edit member in @family {
    if not dependents.has(member.id) { member.detach(plan_id) }
  }

  for member_id in dependents {
    invariant if is_valid(old self, offered) { is_valid(self, offered) }

    @attach(member_id, plan_id, offered.terms)
  }
}

fn Form.attach(edit self, member_id: Int, plan_id: Int, terms: Year) {
  at = @position_of(member_id)
  @check_attachable(@family[at], plan_id, terms)
  @family[at].attached.add(plan_id)
}

fn Form.check_attachable(self, member: Member, plan_id: Int, terms: Year) {
  if not @health_plans.has(plan_id) {
    fail error.conflict("The employee isn't enrolled in that health plan.", code: "not_enrolled")
  }

  if member.why_ineligible(terms) is some(reason) {
    fail error.conflict("Member {member.id} can't be covered. {reason}", code: "not_eligible")
  }
}

pub fn Form.drop_health(edit self, plan_id: Int) {
  claim every id: Int {
    @health_plans.has(id) == (id != plan_id and (old @health_plans).has(id))
  }

  claim @family.size == (old @family).size and every at, member in @family {
    identical(member, Member { ..(old @family)[at], attached: member.attached }) and every id: Int {
      member.attached.has(id) == (id != plan_id and (old @family)[at].attached.has(id))
    }
  }

  _ = @health_plans.swap_remove(plan_id)
  for edit member in @family { member.detach(plan_id) }
}

// ## Life plans

// Enrolls the employee, or replaces their beneficiaries.
pub fn Form.choose_life(edit self, plan_id: Int, list: [Share]) {
  for share in list { @check_payee(share.payee) }
  @life_plans[plan_id] = Shares(list)
}

pub fn Form.drop_life(edit self, plan_id: Int) { _ = @life_plans.swap_remove(plan_id) }

pub fn Form.add_beneficiary(edit self, plan_id: Int, new: Share) {
  @check_payee(new.payee)
  @shares(plan_id).add(new)
}

// `revision` is that of the statement that the employee read, so that they can't confirm shares
// which they haven't seen.
pub fn Form.confirm_shares(edit self, plan_id: Int, revision: Int) {
  claim if revision != old @revision { @life_plans == old @life_plans }

  // Confirming moves no share, and it does lower the flag.
  claim every id, was in old @life_plans {
    @life_plans.get(id) is some(now) and now.list == was.list
  }

  claim if revision == old @revision and (old @life_plans).has(plan_id) {
    succeeds and @life_plans.get(plan_id) is some(now) and not now.needs_confirmation
  }

  if not @shares(plan_id).needs_confirmation { return }
  if revision != @revision {
    fail error.conflict("The form has changed. Read the statement again.", code: "stale_revision")
  }

  @shares(plan_id).confirm()
}

pub fn Form.flag_shares_of(edit self, member_id: Int) {
  claim every plan_id: Int { keeps_flag(old self, self, plan_id) }
  claim every _, now in @life_plans { now.needs_confirmation or not now.pays(:member(member_id)) }

  for _, edit designation in @life_plans {
    if designation.pays(:member(member_id)) { designation.flag() }
  }
}

fn Form.remove_shares_of(edit self, member_id: Int, rule: Redistribution) {
  for _, edit designation in @life_plans { designation.remove(member_id, rule) }
}

fn Form.shares(self, plan_id: Int) -> edit Shares fails error.Error {
  @life_plans.get(plan_id)
    else fail error.conflict("The employee isn't enrolled in that life plan.", code: "not_enrolled")
}

pub fn Form.name_of(self, payee: Payee) -> Text {
  :member(member_id) = payee else return "the estate of {@employee.person.name}"
  member = @family.first_where(member => member.id == member_id)
    else panic("a member's shares are removed with them")
  member.person.name
}

fn Form.check_payee(self, payee: Payee) {
  if payee is :member(member_id) and @member(member_id).dates.end?.kind == :death {
    fail error.conflict("That person has died, so they can't be a beneficiary.", code: "deceased")
  }
}
