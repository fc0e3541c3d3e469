// The tables, and the rules that the database keeps for every route.
import server/db
import server/idempotency_sql

pub type Migrations {}

// At startup the server runs any of these that it hasn't run before. To change a table, add a step
// at the end, and never edit one that has run.
pub Migrations is db.Schema {
  steps = [
    db.app_id("8c9c02df48dde8f0"),
    idempotency_sql.create_table,
    db.step(
      "create_account",
      """
        create table account (
          id bigserial primary key,
          name text not null,
          role text not null check (role in ('member', 'dealer', 'coordinator')),
          token_hash bytea unique);
        insert into account (name, role) values ('admin', 'coordinator')
        """,
    ),
    db.step(
      "create_contract_line",
      """
        create table contract_line (
          id bigserial primary key,
          member_id bigint not null references account,
          dealer_id bigint not null references account,
          kind text not null check (kind in ('fixed', 'capped')),
          gallons numeric(8, 1) not null check (gallons > 0),
          price numeric(8, 4) not null check (price > 0),
          starts_on date not null,
          ends_on date not null check (ends_on >= starts_on));
        create index line_by_member on contract_line (member_id, dealer_id);
        create index line_by_dealer on contract_line (dealer_id, id)
        """,
    ),
    db.step(
      "create_day_price",
      """
        create table day_price (
          dealer_id bigint not null references account,
          day date not null,
          price numeric(8, 4) not null check (price > 0),
          primary key (dealer_id, day))
        """,
    ),
    db.step(
      "create_ticket",
      """
        create table ticket (
          id bigserial primary key,
          member_id bigint not null references account,
          dealer_id bigint not null,
          number text collate "C" not null,
          delivered_on date not null,
          gallons numeric(8, 1) not null check (gallons > 0),
          foreign key (dealer_id, delivered_on) references day_price);
        create unique index ticket_number on ticket (dealer_id, number);
        create index ticket_by_member on ticket (member_id, dealer_id);
        create index ticket_by_day on ticket (dealer_id, delivered_on, id);
        
        create table portion (
          ticket_id bigint not null references ticket,
          position integer not null,
          member_id bigint not null,
          dealer_id bigint not null,
          basis text not null check (basis in ('fixed', 'capped', 'market')),
          line_id bigint references contract_line check ((line_id is null) = (basis = 'market')),
          gallons numeric(8, 1) not null check (gallons > 0),
          price numeric(8, 4) not null,
          amount numeric(14, 2) not null check (amount = round(gallons * price, 2)),
          primary key (ticket_id, position));
        create index portion_by_member on portion (member_id, dealer_id);
        create index portion_by_line on portion (line_id)
        """,
    ),
    db.step(
      "create_entry",
      """
        create table entry (
          id bigserial primary key,
          member_id bigint not null,
          dealer_id bigint not null,
          ticket_id bigint not null references ticket,
          kind text not null check ((kind = 'credit') = (amount < 0)),
          amount numeric(14, 2) not null,
          ticket_total numeric(14, 2) not null,
          reason text not null,
          cause_id bigint,
          posted_at timestamptz not null default now());
        create unique index billed_once on entry (ticket_id) where reason = 'delivery';
        create index entry_by_ticket on entry (ticket_id);
        create index entry_by_member on entry (member_id, id);
        create index entry_by_dealer on entry (dealer_id, id)
        """,
    ),
    db.step(
      "add_corrections",
      """
        alter table contract_line add column is_canceled boolean not null default false;
        alter table ticket add column is_void boolean not null default false;
        create unique index live_ticket_number on ticket (dealer_id, number) where not is_void;
        drop index ticket_number;
        create index ticket_by_number on ticket (dealer_id, number)
        """,
    ),
  ]
}
