// The tables. Every statement in the program is checked against them.
import server/db
import server/db_rules

pub type Migrations {}

// At startup the server runs any of these that it hasn't run before. To change a table, add a step
// at the end, and never edit one that has run.
//
// No index on the forms' tables begins with `year`. Most rows have the same one, and the planner
// would read them all through it.
pub Migrations is db.Schema {
  steps = [
    db.app_id("46f42d8ebe5e58be"),
    db.step(
      "create_account",
      """
        create table account (
          id bigserial primary key,
          name text not null,
          role text not null check (role in ('employee', 'staff')),
          token_hash bytea unique);
        insert into account (name, role) values ('admin', 'staff')
        """,
    ),
    db.step(
      "create_employee",
      """
        create table employee (
          id bigint primary key references account,
          name text not null,
          name_key text not null,
          birth_date date not null,
          ssn text not null unique);
        create index employee_by_name on employee (name_key, birth_date)
        """,
    ),
    db.step(
      "create_plans",
      """
        create table plan_year (
          year bigint primary key,
          starts_on date not null,
          opens_at timestamptz not null,
          closes_at timestamptz not null,
          child_age_limit bigint not null,
          covers_domestic_partners boolean not null,
          shared_child text not null,
          redistribution text not null);
        create sequence plan_ids;
        create table health_plan (
          id bigint primary key default nextval('plan_ids'),
          year bigint not null references plan_year,
          name text not null,
          kind text not null,
          employee_only numeric(12, 2) not null,
          employee_and_spouse numeric(12, 2) not null,
          employee_and_children numeric(12, 2) not null,
          family numeric(12, 2) not null,
          unique (year, id));
        create table life_plan (
          id bigint primary key default nextval('plan_ids'),
          year bigint not null references plan_year,
          name text not null,
          payout numeric(12, 2) not null,
          monthly_price numeric(12, 2) not null,
          unique (year, id))
        """,
    ),
    db.step(
      "create_form",
      """
        create table form (
          year bigint not null references plan_year,
          employee_id bigint not null references employee,
          revision bigint not null,
          last_member_id bigint not null,
          primary key (employee_id, year));
        create table member (
          year bigint not null,
          employee_id bigint not null,
          id bigint not null,
          name text not null,
          name_key text not null,
          birth_date date not null,
          ssn text,
          relationship text not null,
          primary key (employee_id, year, id),
          foreign key (employee_id, year) references form on delete cascade)
        """,
    ),
    db.step(
      "create_health_choice",
      """
        create table health_choice (
          year bigint not null,
          employee_id bigint not null,
          plan_id bigint not null,
          primary key (employee_id, year, plan_id),
          foreign key (employee_id, year) references form on delete cascade,
          foreign key (year, plan_id) references health_plan (year, id));
        create table attachment (
          year bigint not null,
          employee_id bigint not null,
          member_id bigint not null,
          plan_id bigint not null,
          primary key (employee_id, year, member_id, plan_id),
          foreign key (employee_id, year, member_id) references member on delete cascade,
          foreign key (employee_id, year, plan_id) references health_choice on delete cascade)
        """,
    ),
    // Who is covered, with the employee as member 0. It repeats what identifies each person, so
    // that the database itself can refuse to cover one twice.
    db.step(
      "create_coverage",
      """
        create table coverage (
          year bigint not null,
          employee_id bigint not null,
          plan_id bigint not null,
          member_id bigint not null,
          name_key text not null,
          birth_date date not null,
          ssn text,
          primary key (employee_id, year, plan_id, member_id),
          foreign key (employee_id, year, plan_id) references health_choice on delete cascade,
          unique (ssn, plan_id));
        create index coverage_by_name on coverage (name_key, birth_date, plan_id);
        create index member_by_name on member (name_key, birth_date, year);
        create index member_by_ssn on member (ssn, year)
        """,
    ),
    db_rules.always(
      "unnumbered_person_covered_once",
      "coverage",
      """
        ssn is not null or 1 = (
          select count(*) from coverage namesake
          where namesake.name_key = coverage.name_key and namesake.birth_date = coverage.birth_date
            and namesake.plan_id = coverage.plan_id)
        """,
    ),
    // A share with no member is the estate's.
    db.step(
      "create_life_choice",
      """
        create table life_choice (
          year bigint not null,
          employee_id bigint not null,
          plan_id bigint not null,
          needs_confirmation boolean not null,
          primary key (employee_id, year, plan_id),
          foreign key (employee_id, year) references form on delete cascade,
          foreign key (year, plan_id) references life_plan (year, id));
        create table share (
          year bigint not null,
          employee_id bigint not null,
          plan_id bigint not null,
          position bigint not null,
          member_id bigint,
          percent numeric(5, 2) not null check (percent > 0),
          primary key (employee_id, year, plan_id, position),
          foreign key (employee_id, year, plan_id) references life_choice on delete cascade,
          foreign key (employee_id, year, member_id) references member on delete cascade)
        """,
    ),
    db_rules.always(
      "shares_total_100",
      "life_choice",
      """
        100 = (
          select sum(percent) from share
          where share.year = life_choice.year and share.employee_id = life_choice.employee_id
            and share.plan_id = life_choice.plan_id)
        """,
    ),
    db.step(
      "create_history",
      """
        create table history (
          id bigserial primary key,
          year bigint not null references plan_year,
          employee_id bigint not null references employee,
          at timestamptz not null,
          cause text not null,
          consequences jsonb not null);
        create index history_by_form on history (employee_id, year, id)
        """,
    ),
    // `employee_id` is that of the conflict's first side.
    db.step(
      "create_conflict",
      """
        create table conflict (
          id bigserial primary key,
          year bigint not null references plan_year,
          employee_id bigint not null references employee,
          status text not null,
          conflict jsonb not null);
        create index conflict_by_form on conflict (employee_id, year);
        create index conflict_by_status on conflict (status, year, id)
        """,
    ),
    db.step("add_assigned_at", "alter table member add column assigned_at timestamptz"),
    db.step(
      "create_write_turn",
      "create table write_turn (id bigint primary key); insert into write_turn values (1)",
    ),
    // `coverage` is left to each form's next save. If two of its rows turned out to be one person,
    // its rule would refuse this step.
    db.step(
      "compose_name_keys",
      """
        update employee set name_key = normalize(name_key) where name_key <> normalize(name_key);
        update member set name_key = normalize(name_key) where name_key <> normalize(name_key)
        """,
    ),
    // A row is now a run of days, and a null date is the year's own, so the stored rows stay as
    // they are. The number and the plan are compared as ranges, since that needs no extension. An
    // older build would take every row for the whole year.
    db.step(
      "date_coverage",
      """
        alter table coverage
          add column from_date date,
          add column until_date date,
          drop constraint coverage_pkey,
          drop constraint coverage_ssn_plan_id_key,
          add constraint coverage_ssn_plan_id_key exclude using gist (
            int8range(ssn::bigint, ssn::bigint, '[]') with =,
            int8range(plan_id, plan_id, '[]') with =,
            daterange(from_date, until_date, '[]') with &&) where (ssn is not null);
        create unique index coverage_pkey on coverage
          (employee_id, year, plan_id, member_id, coalesce(from_date, '-infinity'))
        """,
    ).block_rollback(),
    db_rules.always(
      "unnumbered_person_covered_once_a_day",
      "coverage",
      """
        ssn is not null or 1 = (
          select count(*) from coverage namesake
          where namesake.name_key = coverage.name_key and namesake.birth_date = coverage.birth_date
            and namesake.plan_id = coverage.plan_id
            and daterange(namesake.from_date, namesake.until_date, '[]')
              && daterange(coverage.from_date, coverage.until_date, '[]'))
        """,
    ),
    db_rules.drop("unnumbered_person_covered_once"),
    // An event with no member dates the form itself. An older build would lose it at its next save.
    db.step(
      "create_event",
      """
        create table event (
          id bigint primary key,
          year bigint not null,
          employee_id bigint not null,
          member_id bigint,
          kind text not null,
          date date not null,
          foreign key (employee_id, year) references form on delete cascade,
          foreign key (employee_id, year, member_id) references member on delete cascade);
        create index event_by_form on event (employee_id, year, member_id);
        create sequence event_ids
        """,
    ).block_rollback(),
    // Staff's choice used to be kept after they had replaced it by a later one.
    db.step(
      "end_replaced_choices",
      """
        update member set assigned_at = null
        from conflict, (values ('first', 'second'), ('second', 'first')) sides (own, rival), member later
        where conflict.conflict ->> 'kind' in ('listed_twice', 'child_of_married_coworkers')
          and member.year = conflict.year
          and member.employee_id = (conflict.conflict -> own ->> 'employee_id')::bigint
          and member.id = (conflict.conflict -> own ->> 'member_id')::bigint
          and later.year = conflict.year
          and later.employee_id = (conflict.conflict -> rival ->> 'employee_id')::bigint
          and later.id = (conflict.conflict -> rival ->> 'member_id')::bigint
          and later.assigned_at > member.assigned_at
        """,
    ),
  ]
}
