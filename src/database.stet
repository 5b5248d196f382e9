// The tables. Every statement in the program is checked against them.
import server/db

pub type Migrations {}

// At startup the server runs any of these that it hasn't run before. To change a table, add a step
// at the end, and never edit one that has run.
pub Migrations is db.Schema {
  steps = [
    db.app_id("46f42d8ebe5e58be"),
    db.step(
      "create_account",
      """
        create table account (
          id bigserial primary key,
          name text not null,
          role text not null check (role in ('employee', 'staff')),
          token_hash bytea unique);
        insert into account (name, role) values ('admin', 'staff')
        """,
    ),
    db.step(
      "create_employee",
      """
        create table employee (
          id bigint primary key references account,
          name text not null,
          name_key text not null,
          birth_date date not null,
          ssn text not null unique);
        create index employee_by_name on employee (name_key, birth_date)
        """,
    ),
  ]
}
