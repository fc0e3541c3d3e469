// The tables, and the rules that the database keeps for every route.
import server/db
import server/db_rules
import server/idempotency_sql

pub type Migrations {}

// At startup the server runs any of these that it hasn't run before. To change a table, add a step
// at the end, and never edit one that has run.
pub Migrations is db.Schema {
  steps = [
    db.app_id("8c9c02df48dde8f0"),
    idempotency_sql.create_table,
    db.step(
      "create_account",
      """
        create table account (
          id bigserial primary key,
          name text not null,
          role text not null check (role in ('member', 'dealer', 'coordinator')),
          token_hash bytea unique);
        insert into account (name, role) values ('admin', 'coordinator')
        """,
    ),
    db.step(
      "create_contract_line",
      """
        create table contract_line (
          id bigserial primary key,
          member_id bigint not null references account,
          dealer_id bigint not null references account,
          kind text not null check (kind in ('fixed', 'capped')),
          gallons numeric(8, 1) not null check (gallons > 0),
          price numeric(8, 4) not null check (price > 0),
          starts_on date not null,
          ends_on date not null check (ends_on >= starts_on));
        create index line_by_member on contract_line (member_id, dealer_id);
        create index line_by_dealer on contract_line (dealer_id, id)
        """,
    ),
    db.step(
      "create_day_price",
      """
        create table day_price (
          dealer_id bigint not null references account,
          day date not null,
          price numeric(8, 4) not null check (price > 0),
          primary key (dealer_id, day))
        """,
    ),
    db.step(
      "create_ticket",
      """
        create table ticket (
          id bigserial primary key,
          member_id bigint not null references account,
          dealer_id bigint not null,
          number text collate "C" not null,
          delivered_on date not null,
          gallons numeric(8, 1) not null check (gallons > 0),
          foreign key (dealer_id, delivered_on) references day_price);
        create unique index ticket_number on ticket (dealer_id, number);
        create index ticket_by_member on ticket (member_id, dealer_id);
        create index ticket_by_day on ticket (dealer_id, delivered_on, id);
        
        create table portion (
          ticket_id bigint not null references ticket,
          position integer not null,
          member_id bigint not null,
          dealer_id bigint not null,
          basis text not null check (basis in ('fixed', 'capped', 'market')),
          line_id bigint references contract_line check ((line_id is null) = (basis = 'market')),
          gallons numeric(8, 1) not null check (gallons > 0),
          price numeric(8, 4) not null,
          amount numeric(14, 2) not null check (amount = round(gallons * price, 2)),
          primary key (ticket_id, position));
        create index portion_by_member on portion (member_id, dealer_id);
        create index portion_by_line on portion (line_id)
        """,
    ),
    db.step(
      "create_entry",
      """
        create table entry (
          id bigserial primary key,
          member_id bigint not null,
          dealer_id bigint not null,
          ticket_id bigint not null references ticket,
          kind text not null check ((kind = 'credit') = (amount < 0)),
          amount numeric(14, 2) not null,
          ticket_total numeric(14, 2) not null,
          reason text not null,
          cause_id bigint,
          posted_at timestamptz not null default now());
        create unique index billed_once on entry (ticket_id) where reason = 'delivery';
        create index entry_by_ticket on entry (ticket_id);
        create index entry_by_member on entry (member_id, id);
        create index entry_by_dealer on entry (dealer_id, id)
        """,
    ),
    db.step(
      "add_corrections",
      """
        alter table contract_line add column is_canceled boolean not null default false;
        alter table ticket add column is_void boolean not null default false;
        create unique index live_ticket_number on ticket (dealer_id, number) where not is_void;
        drop index ticket_number;
        create index ticket_by_number on ticket (dealer_id, number)
        """,
    ),

    // These refuse a change that leaves a bill wrong, as a route that forgot to rebill would.
    db_rules.always(
      "gallons_are_billed_once",
      "ticket",
      """
        case when is_void then 0 else gallons end
          = (select coalesce(sum(gallons), 0) from portion where ticket_id = ticket.id)
        """,
    ),
    db_rules.always(
      "ledger_matches_split",
      "ticket",
      """
        (select coalesce(sum(amount), 0) from entry where ticket_id = ticket.id)
          = (select coalesce(sum(amount), 0) from portion where ticket_id = ticket.id)
        """,
    ),
    db_rules.always(
      "line_is_not_overdrawn",
      "contract_line",
      """
        case when is_canceled then 0 else gallons end
          >= (select coalesce(sum(gallons), 0) from portion where line_id = contract_line.id)
        """,
    ),
    db_rules.always(
      "market_comes_last",
      "contract_line",
      """
        is_canceled
          or gallons = (select coalesce(sum(gallons), 0) from portion where line_id = contract_line.id)
          or not exists (
            select 1 from ticket join portion on portion.ticket_id = ticket.id
            where ticket.member_id = contract_line.member_id
              and ticket.dealer_id = contract_line.dealer_id
              and ticket.delivered_on between contract_line.starts_on and contract_line.ends_on
              and portion.basis = 'market')
        """,
    ),
    db_rules.always(
      "portion_has_its_price",
      "portion",
      """
        price = (
          select case portion.basis
            when 'fixed' then line.price
            when 'capped' then least(line.price, posted.price)
            else posted.price end
          from ticket
            join day_price posted on posted.dealer_id = ticket.dealer_id and posted.day = ticket.delivered_on
            left join contract_line line on line.id = portion.line_id
          where ticket.id = portion.ticket_id)
        """,
    ),
    db_rules.on_update("entry_is_not_changed", "entry", "false"),
    db_rules.on_delete("entry_is_not_deleted", "entry", "false"),
    db.step(
      "create_invoice",
      """
        create table invoice (
          id bigserial primary key,
          dealer_id bigint not null references account,
          number text not null,
          total numeric(14, 2) not null,
          status text not null check (status in ('accepted', 'disputed')),
          submitted_at timestamptz not null default now());
        create unique index accepted_once on invoice (dealer_id, number) where status = 'accepted';
        create index invoice_by_dealer on invoice (dealer_id, id);
        
        create table invoice_line (
          id bigserial primary key,
          invoice_id bigint not null references invoice,
          dealer_id bigint not null,
          ticket text collate "C" not null,
          basis text not null,
          gallons numeric(8, 1) not null,
          amount numeric(14, 2) not null);
        create index line_by_invoice on invoice_line (invoice_id);
        create index line_by_ticket on invoice_line (dealer_id, ticket);
        
        create table invoice_difference (
          id bigserial primary key,
          invoice_id bigint not null references invoice,
          dealer_id bigint not null,
          ticket text not null,
          basis text not null,
          split_gallons numeric(14, 1) not null,
          split_amount numeric(14, 2) not null,
          earlier_gallons numeric(14, 1) not null,
          earlier_amount numeric(14, 2) not null,
          billed_gallons numeric(14, 1) not null,
          billed_amount numeric(14, 2) not null);
        create index difference_by_invoice on invoice_difference (invoice_id)
        """,
    ),
    db.step(
      "create_temperature",
      """
        create table temperature (day date primary key, mean_f numeric(4, 1) not null)
        """,
    ),

    // An entry shows what its ticket has come to, and only the first is for the delivery.
    db_rules.on_insert(
      "entry_follows_the_last",
      "entry",
      """
        (select new.ticket_total = coalesce(sum(amount), 0) + new.amount
            and (new.reason = 'delivery') = (count(*) = 0)
          from entry earlier where earlier.ticket_id = new.ticket_id and earlier.id < new.id)
        """,
    ),

    // These columns decide who sees a row, so they have to be those of its ticket.
    db.step(
      "key_ticket_by_party",
      "create unique index ticket_parties on ticket (id, member_id, dealer_id)",
    ),
    db.step(
      "tie_portion_to_parties",
      """
        alter table portion drop constraint portion_ticket_id_fkey,
          add constraint portion_ticket_id_fkey foreign key (ticket_id, member_id, dealer_id)
            references ticket (id, member_id, dealer_id)
        """,
    ),
    db.step(
      "tie_entry_to_parties",
      """
        alter table entry drop constraint entry_ticket_id_fkey,
          add constraint entry_ticket_id_fkey foreign key (ticket_id, member_id, dealer_id)
            references ticket (id, member_id, dealer_id)
        """,
    ),

    // With the rules above, these two leave only one way to split a member's tickets: as if each
    // had come on time.
    db_rules.always(
      "line_covers_its_portions",
      "contract_line",
      """
        not exists (
          select 1 from portion join ticket on ticket.id = portion.ticket_id
          where portion.line_id = contract_line.id
            and not (ticket.member_id = contract_line.member_id
              and ticket.dealer_id = contract_line.dealer_id
              and ticket.delivered_on between contract_line.starts_on and contract_line.ends_on
              and portion.basis = contract_line.kind))
        """,
    ),

    // A ticket passes over a line if it uses a later one, or the market. Then the line has to be
    // used up, and by no later ticket. The order of the tables matters: if `ticket` came before
    // `portion`, a commit would read all of the member's tickets again for each one that it
    // changed.
    db_rules.always(
      "lines_are_used_in_order",
      "contract_line",
      """
        is_canceled or (
          select count(*) filter (where eligible.passes_over) = 0
            or (sum(eligible.gallons) filter (where eligible.draws) = contract_line.gallons
              and max(eligible.turn) filter (where eligible.draws)
                <= min(eligible.turn) filter (where eligible.passes_over))
          from (
            select portion.gallons, portion.line_id = contract_line.id as draws,
              portion.line_id is null or portion.line_id = any(later_lines.ids) as passes_over,
              to_char(ticket.delivered_on, 'YYYYMMDD') || ticket.number as turn
            from (
              select array_agg(later.id) as ids from contract_line later
              where later.member_id = contract_line.member_id and later.dealer_id = contract_line.dealer_id
                and (later.ends_on, later.kind = 'capped', later.price, later.id)
                  > (contract_line.ends_on, contract_line.kind = 'capped', contract_line.price, contract_line.id)
            ) later_lines, portion join ticket on ticket.id = portion.ticket_id
            where portion.member_id = contract_line.member_id and portion.dealer_id = contract_line.dealer_id
              and ticket.delivered_on between contract_line.starts_on and contract_line.ends_on
          ) eligible)
        """,
    ),

    // The last rule refuses all that this one did.
    db_rules.drop("market_comes_last"),

    // An invoice stays as it was judged. Its rows are all saved in one transaction, whose start is
    // `now()`.
    db_rules.on_update("invoice_is_not_changed", "invoice", "false"),
    db_rules.on_delete("invoice_is_not_deleted", "invoice", "false"),
    db_rules.on_update("invoice_line_is_not_changed", "invoice_line", "false"),
    db_rules.on_delete("invoice_line_is_not_deleted", "invoice_line", "false"),
    db_rules.on_update("difference_is_not_changed", "invoice_difference", "false"),
    db_rules.on_delete("difference_is_not_deleted", "invoice_difference", "false"),
    db_rules.on_insert(
      "line_comes_with_its_invoice",
      "invoice_line",
      """
        exists (select 1 from invoice
          where invoice.id = new.invoice_id and invoice.dealer_id = new.dealer_id and invoice.submitted_at = now())
        """,
    ),
    db_rules.on_insert(
      "difference_comes_with_its_invoice",
      "invoice_difference",
      """
        exists (select 1 from invoice
          where invoice.id = new.invoice_id and invoice.dealer_id = new.dealer_id and invoice.submitted_at = now())
        """,
    ),

    // For each ticket that it names, the split less this invoice and the accepted ones is nothing.
    // A split may change afterward, so this is only asked of a new invoice. Each table is tied to
    // the dealer, so that other dealers' writes don't have to take turns with it.
    db_rules.on_insert(
      "accepted_just_if_it_agrees",
      "invoice",
      """
        (new.status = 'accepted') = not exists (
          select 1 from (
            select distinct ticket from invoice_line where invoice_id = new.id and dealer_id = new.dealer_id
          ) named
          where exists (
            select 1 from (
              select portion.basis, portion.gallons, portion.amount
              from ticket join portion on portion.ticket_id = ticket.id and portion.dealer_id = new.dealer_id
              where ticket.dealer_id = new.dealer_id and ticket.number = named.ticket
              union all
              select line.basis, -line.gallons, -line.amount
              from invoice_line line join invoice sent on sent.id = line.invoice_id and sent.dealer_id = new.dealer_id
              where line.dealer_id = new.dealer_id and line.ticket = named.ticket
                and (sent.id = new.id or sent.status = 'accepted')
            ) item
            group by item.basis having sum(item.gallons) <> 0 or sum(item.amount) <> 0))
        """,
    ),
    db_rules.always(
      "invoice_adds_up",
      "invoice",
      "total = (select sum(amount) from invoice_line where invoice_id = invoice.id)",
    ),

    // The first coordinator's token is ADMIN_TOKEN. A stored one would outlive a change of that.
    db.step(
      "admin_has_no_stored_token",
      """
        update account set token_hash = null where id = 1;
        alter table account add constraint admin_has_no_stored_token check (id <> 1 or token_hash is null)
        """,
    ),

    // Tickets that were saved before this may be alike, so it's only asked of a new one.
    db.step(
      "add_second_delivery",
      "alter table ticket add column is_second_delivery boolean not null default false",
    ),
    db_rules.on_insert(
      "delivery_is_not_repeated",
      "ticket",
      """
        new.is_second_delivery or not exists (
          select 1 from ticket other
          where other.member_id = new.member_id and other.dealer_id = new.dealer_id
            and other.delivered_on = new.delivered_on and other.gallons = new.gallons
            and not other.is_void and other.id <> new.id)
        """,
    ),
    db.step(
      "index_credits",
      "create index concurrently if not exists credit_by_dealer on entry (dealer_id) where kind = 'credit'",
    ),

    // An accepted invoice gives money back on each ticket that it names, or else leaves no number
    // invoiced for more than it costs. Only one with a credit in the ledger could be.
    db_rules.on_insert(
      "charges_wait_for_credits",
      "invoice",
      """
        new.status <> 'accepted'
          or not exists (
            select 1 from invoice_line where invoice_id = new.id and dealer_id = new.dealer_id
            group by ticket having sum(amount) >= 0)
          or not exists (
            select 1 from (
              select line.ticket as number, line.amount
              from invoice_line line join invoice sent on sent.id = line.invoice_id and sent.dealer_id = new.dealer_id
              where line.dealer_id = new.dealer_id and sent.status = 'accepted'
              union all
              select ticket.number, -portion.amount
              from ticket join portion on portion.ticket_id = ticket.id and portion.dealer_id = new.dealer_id
              where ticket.dealer_id = new.dealer_id
            ) item
            where item.number = any(array(
              select ticket.number
              from entry join ticket on ticket.id = entry.ticket_id and ticket.dealer_id = new.dealer_id
              where entry.dealer_id = new.dealer_id and entry.kind = 'credit'))
            group by item.number having sum(item.amount) > 0)
        """,
    ),
    db.step("add_filled", "alter table ticket add column filled boolean not null default true"),

    // What's recorded about a tank has no ids, whose gaps would show it to other members.
    db.step(
      "create_gauge_reading",
      """
        create table gauge_reading (
          member_id bigint not null references account,
          day date not null,
          tank_gallons numeric(8, 1) not null check (tank_gallons > 0),
          percent numeric(4, 1) not null check (percent between 0 and 100),
          primary key (member_id, day))
        """,
    ),
    db.step(
      "create_outside_oil",
      """
        create table outside_oil (
          member_id bigint not null references account,
          day date not null,
          gallons numeric(8, 1) not null check (gallons > 0),
          filled boolean not null,
          primary key (member_id, day))
        """,
    ),
    db.step(
      "create_estimate",
      """
        create table estimate (
          member_id bigint primary key references account,
          yearly_gallons numeric(8, 1) not null check (yearly_gallons > 0))
        """,
    ),

    // A line may be canceled afterward, so this is only asked of a new ticket.
    db_rules.on_insert(
      "ticket_is_near_a_line",
      "ticket",
      """
        exists (
          select 1 from contract_line line
          where line.member_id = new.member_id and line.dealer_id = new.dealer_id and not line.is_canceled
            and new.delivered_on between line.starts_on - 365 and line.ends_on + 365)
        """,
    ),
  ]
}
