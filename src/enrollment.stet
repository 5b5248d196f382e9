// The routes for an employee's form.
import error
import format
import json { Json }
import time { Date }
import server/db { Page, Tx }
import server/http { Created }
import server/owned
import server/verbs { Verbs }
import ./access { Corrector, Editor, FormAccess, Overseer, Owner, Reader, Reporter }
import ./consequences { Consequence }
import ./form { Form, Member, Relationship, Subject }
import ./form_rows
import ./form_rules
import ./forms
import ./guesses
import ./history
import ./life_events
import ./offer
import ./person { Details, Name, Person, Ssn }
import ./shares { Share }
import ./statement { Statement }

pub fn add_routes(edit router: http.Router<Text>) {
  router.query("GET /years/:year/forms/:employee_id/statement", show_statement)
  router.query("GET /years/:year/forms/:employee_id/history", show_history)
  router.change("POST /years/:year/forms/:employee_id/family", add_member)
  router.change("PATCH /years/:year/forms/:employee_id/family/:member_id", correct_member)
  router.change("DELETE /years/:year/forms/:employee_id/family/:member_id", remove_member)
  router.query("GET /years/:year/forms/:employee_id/family/:member_id/removal", preview_removal)
  router.change("PUT /years/:year/forms/:employee_id/health/:plan_id", choose_health)
  router.change("DELETE /years/:year/forms/:employee_id/health/:plan_id", drop_health)
  router.change("PUT /years/:year/forms/:employee_id/life/:plan_id", choose_life)
  router.change("DELETE /years/:year/forms/:employee_id/life/:plan_id", drop_life)
  router.change("POST /years/:year/forms/:employee_id/life/:plan_id/beneficiaries", add_beneficiary)
  router.change("POST /years/:year/forms/:employee_id/life/:plan_id/confirm", confirm_shares)
  router.change("POST /years/:year/forms/:employee_id/events", report_event)
  router.change("DELETE /years/:year/forms/:employee_id/events/:id", take_back_event)
}

// The reply to every change.
data Outcome is Json { consequences: List<Consequence>, statement: Statement }

fn Outcome.of(changed: forms.Changed, to: FormAccess) -> Outcome {
  Outcome { consequences: changed.consequences, statement: statement_of(changed.form, to, none) }
}

fn statement_of(form: Form, to: FormAccess, on: Date?) -> Statement {
  terms = to.offered.terms
  day = if on is some(date) {
    terms.day_of(date)
  } else {
    statement.default_day(form, terms, time.date(Clock.now()))
  }

  statement.of(form, to.offered, day)
}

fn change(
  edit tx: Tx,
  to: FormAccess,
  edit_form: fn(edit Form, FormAccess) fails error.Error,
) -> Outcome {
  Outcome.of(forms.change(edit tx, to, edit_form), to)
}

fn decide(
  edit tx: Tx,
  owner: Owner,
  plan_id: Int,
  edit_plan: fn(edit Form, Int) fails error.Error,
) -> Outcome {
  Outcome.of(forms.decide(edit tx, owner, plan_id, edit_plan), owner.form)
}

data StatementQuery { on: Date? = none }
StatementQuery is http.Query { null_is_none = false }

fn show_statement(reader: Reader, edit tx: Tx, query: StatementQuery) -> Statement {
  statement_of(forms.read(edit tx, reader.form), reader.form, query.on)
}

fn show_history(reader: Reader, edit tx: Tx, paging: owned.Wanted<100>) -> Page<history.Entry> {
  history.newest_first(edit tx, reader.form, paging.page())
}

data Listing is Json { name: Name, birth_date: Date, ssn: Ssn? = none, relationship: Relationship }

fn Listing.of(person: Person, relationship: Relationship) -> Listing {
  Listing {
    name: person.name,
    birth_date: person.birth_date,
    ssn: person.whole_ssn(),
    relationship,
  }
}

fn Listing.person(self, today: Date) -> Person {
  Person(Details { name: @name, birth_date: @birth_date, ssn: @ssn }, today)
}

data NewMember is Json { listing: format.Flat<Listing>, health_plans: List<Int> = [] }

// The new member is the last of the statement's family.
fn add_member(editor: Editor, edit tx: Tx, new: NewMember) -> Created<Outcome> {
  listing = new.listing.value
  person = listing.person(time.date(Clock.now()))
  Created(change(edit tx, editor.form, (form, to) => {
    form.add_member(person, listing.relationship, new.health_plans, to.offered.terms)
  }))
}

fn correct_member(
  corrector: Corrector,
  edit tx: Tx,
  member_id: Int,
  body: http.Later<json.Doc>,
  late_number: http.Later<http.Patch<LateNumber>>,
  patch: http.Patch<Listing>,
) -> Outcome {
  // Rule 12.
  claim before form_rows.save(_, _, before, after, _, _) {
    if corrector.is_late {
      every at, form in after { form_rules.keeps_entries(before[at], form) }
    }
  }

  if corrector.is_late {
    if not has_only_a_number(body) { fail offer.window_closed() }
    return give_late_number(edit tx, corrector.form, member_id, late_number.read())
  }

  today = time.date(Clock.now())
  change(edit tx, corrector.form, (form, to) => {
    Member { person, relationship, .. } = copy form.member(member_id)
    corrected = patch.applied_to(Listing.of(person, relationship))
    correct(edit form, to, member_id, corrected.person(today), corrected.relationship)
  })
}

// A late number goes through this like any other correction, which is rule 13.
fn correct(
  edit form: Form,
  to: FormAccess,
  member_id: Int,
  person: Person,
  relationship: Relationship,
) {
  was = copy form.member(member_id).person
  form.correct_member(member_id, person, relationship, to.offered.terms)

  // Otherwise staff could send a payout to someone else by rewriting a beneficiary's entry.
  if to.is_staff and person != was { form.flag_shares_of(member_id) }
}

data OnlyNumber is Json { ssn: json.RawJson }

// It needn't be a good number, since a bad one gets the same 400 as it does during the window.
fn has_only_a_number(body: http.Later<json.Doc>) -> Bool {
  only = body.read().root().decode_strict<OnlyNumber>() catch _ { return false }
  only.ssn.text() != "null"
}

// It's read as a patch, like any correction, so that a bad one is refused in the same words.
data LateNumber is Json { ssn: Ssn? = none }

fn give_late_number(
  edit tx: Tx,
  own: FormAccess,
  member_id: Int,
  patch: http.Patch<LateNumber>,
) -> Outcome {
  stored = forms.read(edit tx, own)
  person = stored.member(member_id).person
  ssn = patch.applied_to(LateNumber {}).ssn else fail offer.window_closed()
  if person.has_ssn() {
    if not person.has_this_ssn(ssn) { fail guesses.wrong_late_number() }

    // A repeat saves nothing, since that could move a child (settle_year.stet, "Settling again").
    return Outcome { consequences: [], statement: statement_of(stored, own, none) }
  }

  change(edit tx, own, (form, to) => {
    member = copy form.member(member_id)
    correct(edit form, to, member_id, member.person.with_late_ssn(ssn), member.relationship)
  })
}

fn remove_member(editor: Editor, edit tx: Tx, member_id: Int) -> Outcome {
  rule = editor.form.offered.terms.rules.redistribution
  change(edit tx, editor.form, (form, _) => form.remove_member(member_id, rule))
}

fn preview_removal(reader: Reader, edit tx: Tx, member_id: Int) -> Outcome {
  rule = reader.form.offered.terms.rules.redistribution
  Outcome.of(
    forms.preview(edit tx, reader.form, (form, _) => form.remove_member(member_id, rule)),
    reader.form,
  )
}

data HealthChoice is Json { dependents: List<Int> }

fn choose_health(editor: Editor, edit tx: Tx, plan_id: Int, choice: HealthChoice) -> Outcome {
  change(
    edit tx,
    editor.form,
    (form, to) => form.choose_health(to.offered, plan_id, choice.dependents),
  )
}

fn drop_health(editor: Editor, edit tx: Tx, plan_id: Int) -> Outcome {
  plan = editor.form.offered.health_plan(plan_id)
  change(edit tx, editor.form, (form, _) => form.drop_health(plan.id))
}

data LifeChoice is Json { beneficiaries: List<Share> }

fn choose_life(owner: Owner, edit tx: Tx, plan_id: Int, choice: LifeChoice) -> Outcome {
  (plan, now) = (owner.form.offered.life_plan(plan_id), Clock.now())
  window = owner.form.offered.terms.window
  decide(edit tx, owner, plan.id, (form, id) => {
    if not form.life_plans.has(id) and not form.is_window_open(window, now) {
      fail offer.window_closed()
    }

    form.choose_life(id, choice.beneficiaries)
  })
}

fn drop_life(owner: Owner, edit tx: Tx, plan_id: Int) -> Outcome {
  if not forms.is_window_open(edit tx, owner.form) { fail offer.window_closed() }
  plan = owner.form.offered.life_plan(plan_id)
  decide(edit tx, owner, plan.id, (form, id) => form.drop_life(id))
}

fn add_beneficiary(owner: Owner, edit tx: Tx, plan_id: Int, new: Share) -> Outcome {
  change(edit tx, owner.form, (form, _) => form.add_beneficiary(plan_id, new))
}

data Confirmation is Json { revision: Int }

fn confirm_shares(owner: Owner, edit tx: Tx, plan_id: Int, seen: Confirmation) -> Outcome {
  decide(edit tx, owner, plan_id, (form, id) => form.confirm_shares(id, seen.revision))
}

data NewEvent is Json {
  kind: life_events.Kind,
  date: Date,
  member: NewMember? = none,
  member_id: Int? = none,
}

fn NewEvent.subject(self, today: Date) -> Subject {
  match (@kind, @member, @member_id) {
    (_, some(new), none) if @kind.adds_member => {
      listing = new.listing.value
      fits = if @kind is :marriage {
        listing.relationship.is_partner()
      } else {
        listing.relationship is :child
      }

      if not fits {
        fail error.bad_request("That relationship doesn't fit the event.")
      }

      :newcomer(listing.person(today), listing.relationship, new.health_plans)
    }
    (:divorce | :death, none, some(member_id)) => :member(member_id)
    (:hire | :leave, none, none) => :employee
    else => fail error.bad_request(
      "A new child or a marriage takes just a `member`, a divorce or a death just a `member_id`, and the rest neither."
    )
  }
}

fn report_event(reporter: Reporter, edit tx: Tx, new: NewEvent) -> Created<Outcome> {
  (to, today) = (reporter.form, time.date(Clock.now()))
  if new.kind is :hire | :leave and not to.is_staff {
    fail error.forbidden("Only the benefits staff can report that.")
  }

  (day, subject) = (to.offered.terms.day_of(new.date), new.subject(today))
  if not to.is_staff { life_events.check_on_time(day, today.day_number()) }
  Created(Outcome.of(forms.report(edit tx, to, new.kind, day, subject), to))
}

fn take_back_event(overseer: Overseer, edit tx: Tx, id: Int) -> Outcome {
  rule = overseer.form.offered.terms.rules.redistribution
  change(edit tx, overseer.form, (form, _) => form.take_back(id, rule))
}
