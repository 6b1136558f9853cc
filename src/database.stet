// The tables, and the rules that Postgres checks. `stet test` checks every statement in the program
// against them.
//
// The steps below are a history, so some make a rule that a later one drops. Besides each table's
// own keys and constraints, these are the rules in force:
//
// On block
// - block_holds_guests_and_resales: they fit its rooms, and only guaranteed rooms are resold.
//
// On booking
// - booking_is_counted: it has just the right rows in room_night.
// - new_reference_is_not_similar: a new one's reference isn't similar to another of its operator's.
//
// On invoice
// - invoice_adds_up, invoice_parts_match_its_lines: its amounts are what its lines come to.
// - invoice_is_final: it's never updated.
//
// On invoice_line
// - line_belongs_to_its_invoice: it's for that invoice's operator, and in its period.
// - uncredited_line_bills_its_block: until it's credited, it matches its block as that stands.
// - line_is_credited_once_as_billed: its only update is to be credited, once.
// - line_is_kept: it's never deleted.
//
// On credit_note
// - credit_note_matches_its_lines, credit_note_parts_add_up: its amounts are its lines' sums.
// - credit_note_is_final: it's never updated.
import server/db
import server/db_rules
import server/idempotency_sql

pub type Migrations {}

// At startup the server runs any of these that it hasn't run before. To change a table, add a step
// at the end, and never edit one that has run. For a rule that spans rows, such as a total, add a
// step from server/db_rules (`stet doc SQL-RULES.checked`). When you add or drop a rule, change the
// list above, and mark a dropped one where it was made.
pub Migrations is db.Schema {
  steps = [
    // Another app has another id, so neither starts on the other's database. Only change it if you
    // copy this project to begin a new app.
    db.app_id("16c63c628e898cff"),
    idempotency_sql.create_table,
    db.step(
      "create_room_type",
      "create table room_type (code text primary key, name text not null, rank bigint not null)",
    ),
    db.step(
      "create_tour_operator",
      """
        create table tour_operator (
          id bigserial primary key,
          name text not null unique,
          currency text not null)
        """,
    ),
    db.step(
      "create_account",
      """
        create table account (
          id bigserial primary key,
          name text not null,
          role text not null,
          operator_id bigint references tour_operator,
          token_hash bytea unique,
          check ((role = 'operator') = (operator_id is not null)));
        insert into account (name, role) values ('admin', 'manager')
        """,
    ),
    db.step(
      "create_block",
      """
        create table block (
          id bigserial primary key,
          operator_id bigint not null references tour_operator,
          room_type text not null references room_type,
          night date not null,
          price numeric(10, 2) not null check (price >= 0),
          guaranteed bigint not null check (guaranteed >= 0),
          returnable bigint not null,
          returned bigint not null default 0 check (returned between 0 and returnable),
          cutoff date not null check (cutoff <= night),
          unique (operator_id, night, room_type))
        """,
    ),
    db.step(
      "create_booking",
      """
        create table booking (
          id bigserial primary key,
          operator_id bigint not null references tour_operator,
          reference text not null,
          guests text[] not null,
          room_type text not null references room_type,
          arrival date not null,
          departure date not null check (departure > arrival),
          status text not null,
          unique (operator_id, reference));
        create index booking_by_arrival on booking (arrival, id)
        """,
    ),
    db.step(
      "create_room_night",
      """
        create table room_night (
          id bigserial primary key,
          operator_id bigint not null,
          night date not null,
          room_type text not null,
          booking_id bigint not null references booking,
          foreign key (operator_id, night, room_type) references block (operator_id, night, room_type),
          constraint night_counted_once unique (booking_id, night));
        create index room_night_by_block on room_night (night, operator_id, room_type)
        """,
    ),

    // DROPPED below. The rule in force is block_holds_guests_and_resales.
    db_rules.always(
      "block_holds_its_rooms",
      "block",
      """
        guaranteed + returnable - returned >= (
          select count(*) from room_night
          where operator_id = block.operator_id and night = block.night and room_type = block.room_type)
        """,
    ),

    db.step(
      "record_stays",
      """
        alter table booking
          add arrived_on date check (arrived_on >= arrival and arrived_on < departure),
          add left_on date check (left_on > arrived_on and left_on < departure),
          add check ((status = 'arrived') = (arrived_on is not null));
        alter table room_night add is_stay boolean not null default false
        """,
    ),
    db.step("record_upgrades", "alter table booking add upgrades jsonb not null default '[]'"),
    db.step(
      "create_resale",
      """
        create table resale (
          id bigserial primary key,
          operator_id bigint not null references tour_operator,
          reference text not null unique,
          room_type text not null references room_type,
          first_night date not null,
          last_night date not null check (last_night >= first_night));
        alter table room_night
          alter booking_id drop not null,
          add resale_id bigint references resale on delete cascade,
          add check ((booking_id is null) <> (resale_id is null)),
          add check (booking_id is not null or not is_stay);
        create unique index night_resold_once on room_night (resale_id, night)
          where resale_id is not null
        """,
    ),
    db.step(
      "create_invoice",
      """
        create table invoice (
          id bigserial primary key,
          operator_id bigint not null references tour_operator,
          first_night date not null,
          last_night date not null,
          issued_on date not null check (issued_on > last_night),
          currency text not null,
          for_stays numeric(19, 2) not null,
          for_unused_guarantees numeric(19, 2) not null,
          resale_credit numeric(19, 2) not null,
          total numeric(19, 2) not null,
          check (total = for_stays + for_unused_guarantees - resale_credit));
        create table invoice_line (
          invoice_id bigint not null references invoice,
          operator_id bigint not null,
          night date not null,
          room_type text not null,
          price numeric(10, 2) not null,
          guaranteed_stays bigint not null,
          returnable_stays bigint not null,
          unused_guarantees bigint not null,
          resold bigint not null,
          amount numeric(19, 2) not null,
          constraint billed_once primary key (operator_id, night, room_type),
          foreign key (operator_id, night, room_type) references block (operator_id, night, room_type));
        create unique index line_by_invoice on invoice_line (invoice_id, night, room_type)
        """,
    ),

    // DROPPED below. The rule in force is uncredited_line_bills_its_block.
    db_rules.always(
      "line_matches_its_block",
      "invoice_line",
      """
        guaranteed_stays + returnable_stays = (
          select count(*) from room_night
          where operator_id = invoice_line.operator_id and night = invoice_line.night
            and room_type = invoice_line.room_type and is_stay)
        and resold = least(unused_guarantees, (
          select count(resale_id) from room_night
          where operator_id = invoice_line.operator_id and night = invoice_line.night
            and room_type = invoice_line.room_type))
        and exists (
          select 1 from block
          where operator_id = invoice_line.operator_id and night = invoice_line.night
            and room_type = invoice_line.room_type and price = invoice_line.price
            and guaranteed = invoice_line.guaranteed_stays + invoice_line.unused_guarantees)
        """,
    ),

    db_rules.always(
      "invoice_adds_up",
      "invoice",
      "total = (select sum(amount) from invoice_line where invoice_id = invoice.id)",
    ),
    db_rules.on_update("invoice_is_final", "invoice", "false"),

    // DROPPED below. The rule in force is line_is_credited_once_as_billed.
    db_rules.on_update("line_is_final", "invoice_line", "false"),

    db_rules.on_delete("line_is_kept", "invoice_line", "false"),
    // Each rule that reads room_night slows the longest list by a fifth, so this one takes the
    // place of block_holds_its_rooms. It adds that only guaranteed rooms are resold.
    db_rules.always(
      "block_holds_guests_and_resales",
      "block",
      """
        (select count(*) <= block.guaranteed + block.returnable - block.returned
            and count(resale_id) <= block.guaranteed
          from room_night
          where operator_id = block.operator_id and night = block.night and room_type = block.room_type)
        """,
    ),
    db_rules.drop("block_holds_its_rooms"),
    db.step(
      "check_invoice_lines",
      """
        alter table invoice_line
          add constraint counts_are_not_negative
            check (least(guaranteed_stays, returnable_stays, unused_guarantees, resold) >= 0),
          add constraint guarantees_come_first check (returnable_stays = 0 or unused_guarantees = 0),
          add constraint amount_is_priced
            check (amount = price * (guaranteed_stays + returnable_stays + unused_guarantees - resold))
        """,
    ),
    db_rules.always(
      "invoice_parts_match_its_lines",
      "invoice",
      """
        (select invoice.for_stays = sum(price * (guaranteed_stays + returnable_stays))
            and invoice.for_unused_guarantees = sum(price * unused_guarantees)
            and invoice.resale_credit = sum(price * resold)
          from invoice_line where invoice_id = invoice.id)
        """,
    ),

    // An invoice is never updated, and crediting a line changes nothing that this reads. So it only
    // has to hold of a new line.
    db_rules.on_insert(
      "line_belongs_to_its_invoice",
      "invoice_line",
      """
        exists (
          select 1 from invoice
          where id = new.invoice_id and operator_id = new.operator_id
            and new.night between first_night and last_night)
        """,
    ),

    // A booking has a row of room_night for each night of its stay and no other, under its own
    // operator and the type that's paid for. This stops a route that doesn't call
    // `matching.recount`. It isn't from db_rules, which would also watch each write to room_night.
    db.step(
      "booking_is_counted",
      """
        create function check_booking_is_counted() returns trigger language plpgsql as $$
        begin
          if exists (
            select 1 from (
              select *, coalesce(arrived_on, arrival) as came, coalesce(left_on, departure) as went
              from booking where id = new.id) stay
            where not (
              select count(*) = case when status in ('expected', 'arrived') then went - came else 0 end
                and coalesce(bool_and(
                  room.operator_id = stay.operator_id
                  and night >= came and night < went
                  and is_stay = (status = 'arrived')
                  and room.room_type = coalesce(
                    (select upgrade ->> 'room_type'
                      from jsonb_array_elements(upgrades) with ordinality as listed (upgrade, place)
                      where upgrade ->> 'chosen_by' = 'operator'
                        and night >= (upgrade ->> 'first_night')::date
                        and night <= coalesce((upgrade ->> 'last_night')::date, night)
                      order by place desc limit 1),
                    stay.room_type)), true)
              from room_night room where booking_id = stay.id))
          then
            raise check_violation using message = 'the transaction would break booking_is_counted',
              constraint = 'booking_is_counted';
          end if;
          return null;
        end $$;
        create constraint trigger booking_is_counted after insert or update on booking
          deferrable initially deferred for each row execute function check_booking_is_counted()
        """,
    ),

    // The admin's only token is ADMIN_TOKEN, so that changing the setting shuts out whoever had it.
    db.step("end_admins_stored_token", "update account set token_hash = null where id = 1"),

    // If its statistics show just one night, Postgres scans the whole table for each block.
    db.step("expect_many_nights", "alter table room_night alter night set (n_distinct = 366)"),
    db.step(
      "create_credit_note",
      """
        create table credit_note (
          id bigserial primary key,
          invoice_id bigint not null references invoice,
          operator_id bigint not null,
          issued_on date not null,
          currency text not null,
          reason text not null,
          for_stays numeric(19, 2) not null,
          for_unused_guarantees numeric(19, 2) not null,
          resale_credit numeric(19, 2) not null,
          total numeric(19, 2) not null,
          unique (invoice_id, id, operator_id))
        """,
    ),

    // A block may have any number of credited lines, and one that isn't. The rules find a block's
    // lines whether or not they're credited, so they can't use billed_once.
    db.step(
      "credit_invoice_lines",
      """
        alter table invoice_line
          add credit_note_id bigint,
          add constraint credited_on_its_own_invoice foreign key (invoice_id, credit_note_id, operator_id)
            references credit_note (invoice_id, id, operator_id),
          drop constraint billed_once,
          add primary key using index line_by_invoice;
        create unique index billed_once on invoice_line (operator_id, night, room_type)
          where credit_note_id is null;
        create index line_by_block on invoice_line (operator_id, night, room_type);
        create unique index line_by_credit_note on invoice_line (credit_note_id, night, room_type)
          where credit_note_id is not null
        """,
    ),

    // DROPPED below. The rule in force is uncredited_line_bills_its_block.
    db_rules.always(
      "uncredited_line_matches_its_block",
      "invoice_line",
      """
        credit_note_id is not null or (
          guaranteed_stays + returnable_stays = (
            select count(*) from room_night
            where operator_id = invoice_line.operator_id and night = invoice_line.night
              and room_type = invoice_line.room_type and is_stay)
          and resold = least(unused_guarantees, (
            select count(resale_id) from room_night
            where operator_id = invoice_line.operator_id and night = invoice_line.night
              and room_type = invoice_line.room_type))
          and exists (
            select 1 from block
            where operator_id = invoice_line.operator_id and night = invoice_line.night
              and room_type = invoice_line.room_type and price = invoice_line.price
              and guaranteed = invoice_line.guaranteed_stays + invoice_line.unused_guarantees))
        """,
    ),

    db_rules.drop("line_matches_its_block"),

    // DROPPED below. The rule in force is line_is_credited_once_as_billed.
    db_rules.on_update(
      "line_is_only_credited_once",
      "invoice_line",
      """
        old.credit_note_id is null and new.credit_note_id is not null
          and (new.invoice_id, new.operator_id, new.night, new.room_type, new.price, new.amount)
            = (old.invoice_id, old.operator_id, old.night, old.room_type, old.price, old.amount)
          and (new.guaranteed_stays, new.returnable_stays, new.unused_guarantees, new.resold)
            = (old.guaranteed_stays, old.returnable_stays, old.unused_guarantees, old.resold)
        """,
    ),

    db_rules.drop("line_is_final"),

    // The sums of no lines are null, so each credit note has a line, which keeps it from being
    // deleted.
    db_rules.always(
      "credit_note_matches_its_lines",
      "credit_note",
      """
        (select credit_note.for_stays = sum(price * (guaranteed_stays + returnable_stays))
            and credit_note.for_unused_guarantees = sum(price * unused_guarantees)
            and credit_note.resale_credit = sum(price * resold)
            and credit_note.total = sum(amount)
          from invoice_line where credit_note_id = credit_note.id)
        """,
    ),
    db_rules.on_update("credit_note_is_final", "credit_note", "false"),
    db.step(
      "add_charge_no_shows",
      "alter table block add charge_no_shows boolean not null default false",
    ),
    db.step(
      "index_no_shows",
      """
        create index concurrently if not exists no_show_by_night on booking (operator_id, arrival)
          where status = 'no_show'
        """,
    ),
    db.step(
      "add_no_shows_to_lines",
      """
        alter table invoice_line
          add no_shows bigint not null default 0 check (no_shows >= 0),
          drop constraint amount_is_priced,
          add constraint amount_is_priced check (amount
            = price * (guaranteed_stays + returnable_stays + unused_guarantees + no_shows - resold))
        """,
    ),

    // The rules above tie the total and the other three parts to the lines. So if it all adds up,
    // for_no_shows matches them too.
    db.step(
      "add_no_shows_to_invoices",
      """
        alter table invoice
          add for_no_shows numeric(19, 2) not null default 0,
          drop constraint invoice_check1,
          add constraint invoice_parts_add_up
            check (total = for_stays + for_unused_guarantees + for_no_shows - resale_credit)
        """,
    ),
    db.step(
      "add_no_shows_to_credit_notes",
      "alter table credit_note add for_no_shows numeric(19, 2) not null default 0",
    ),
    db_rules.on_insert(
      "credit_note_parts_add_up",
      "credit_note",
      "new.total = new.for_stays + new.for_unused_guarantees + new.for_no_shows - new.resale_credit",
    ),

    // Each rule on invoice_line slows a long invoice, so these two take the place of earlier ones.
    // They only add the line's no-shows.
    db_rules.always(
      "uncredited_line_bills_its_block",
      "invoice_line",
      """
        credit_note_id is not null or (
          guaranteed_stays + returnable_stays = (
            select count(*) from room_night
            where operator_id = invoice_line.operator_id and night = invoice_line.night
              and room_type = invoice_line.room_type and is_stay)
          and resold = least(unused_guarantees, (
            select count(resale_id) from room_night
            where operator_id = invoice_line.operator_id and night = invoice_line.night
              and room_type = invoice_line.room_type))
          and exists (
            select 1 from block
            where operator_id = invoice_line.operator_id and night = invoice_line.night
              and room_type = invoice_line.room_type and price = invoice_line.price
              and guaranteed = invoice_line.guaranteed_stays + invoice_line.unused_guarantees
              and invoice_line.no_shows = case when not charge_no_shows then 0 else (
                select greatest(count(*) - invoice_line.unused_guarantees, 0) from booking
                where operator_id = invoice_line.operator_id and arrival = invoice_line.night
                  and status = 'no_show'
                  and invoice_line.room_type = coalesce(
                    (select listed.upgrade ->> 'room_type'
                      from jsonb_array_elements(booking.upgrades)
                        with ordinality as listed (upgrade, place)
                      where listed.upgrade ->> 'chosen_by' = 'operator'
                        and booking.arrival between (listed.upgrade ->> 'first_night')::date
                          and coalesce((listed.upgrade ->> 'last_night')::date, booking.arrival)
                      order by listed.place desc limit 1),
                    booking.room_type)) end))
        """,
    ),
    db_rules.drop("uncredited_line_matches_its_block"),
    db_rules.on_update(
      "line_is_credited_once_as_billed",
      "invoice_line",
      """
        old.credit_note_id is null and new.credit_note_id is not null
          and (new.invoice_id, new.operator_id, new.night, new.room_type, new.price, new.amount)
            = (old.invoice_id, old.operator_id, old.night, old.room_type, old.price, old.amount)
          and (new.guaranteed_stays, new.returnable_stays, new.unused_guarantees, new.resold)
            = (old.guaranteed_stays, old.returnable_stays, old.unused_guarantees, old.resold)
          and new.no_shows = old.no_shows
        """,
    ),
    db_rules.drop("line_is_only_credited_once"),

    // Under the "C" collation, lower changes only A to Z, whatever the database's locale. The index
    // can't be unique, since some references were similar before there was a rule against it.
    db.step(
      "index_similar_references",
      """
        create index concurrently if not exists booking_by_similar_reference
          on booking (lower(btrim(reference) collate "C"), operator_id)
        """,
    ),
    db_rules.on_insert(
      "new_reference_is_not_similar",
      "booking",
      """
        not exists (
          select 1 from booking
          where operator_id = new.operator_id and id <> new.id
            and lower(btrim(reference) collate "C") = lower(btrim(new.reference) collate "C"))
        """,
    ),
  ]
}
