// The tables, and the rules that the database keeps. `stet test` checks every statement in the
// program against them.
import server/db
import server/db_rules
import server/idempotency_sql

// ## Rules in force
//
// These span rows, or compare a row with what it was. Every constraint in the steps below is in
// force too.

const voter_has_seat = db_rules.always(
  "voter_has_seat",
  "ballot",
  """
    exists (
      select 1 from vote, term
      where vote.id = ballot.vote_id and term.member_id = ballot.member_id
        and vote.day between term.first_day and coalesce(term.last_day, vote.day))
    """,
  message: "A member would have voted without a seat.",
)

// Days have no hours, so a ballot on a suspension's first day may have come before it.
const voter_not_already_suspended = db_rules.always(
  "voter_not_already_suspended",
  "ballot",
  """
    not exists (
      select 1 from vote, suspension
      where vote.id = ballot.vote_id and suspension.member_id = ballot.member_id
        and vote.day > suspension.first_day
        and vote.day <= coalesce(suspension.last_day, vote.day))
    """,
  message: "A member would have voted while suspended.",
)

// A leave is weighed as it's added. If it wasn't granted then, only a whip can grant it.
const leave_granted_only_by_whip = db_rules.on_update(
  "leave_granted_only_by_whip",
  "leave",
  """
    new.status <> 'granted' or old.status = 'granted' or (
      old.status = 'pending' and exists (
        select 1 from account where account.id = new.decided_by and account.role = 'whip'))
    """,
)

// The margins on a granted leave's added days are weighed in src/leaves/ending.stet, and not here.
const leave_grows_only_while_open = db_rules.on_update(
  "leave_grows_only_while_open",
  "leave",
  """
    new.last_day <= old.last_day or new.status = 'pending' or (
      new.status = 'granted' and not exists (
        select 1 from vote
        where vote.is_held and vote.day > old.last_day and vote.day <= new.last_day))
    """,
)

const recall_fits_leave = db_rules.always(
  "recall_fits_leave",
  "recall",
  """
    exists (
      select 1 from leave, vote
      where leave.id = recall.leave_id and vote.id = recall.vote_id
        and leave.member_id = recall.member_id
        and leave.status = 'granted' and not leave.is_protected
        and vote.day between leave.first_day and leave.last_day)
    """,
)

const account_stays_closed =
  db_rules.on_update("account_stays_closed", "account", "new.is_closed or not old.is_closed")

// ## Rules that were dropped
//
// Neither is in force. They're only here because a step that has run has to stay.

// It refused a ballot even on a suspension's first day. voter_not_already_suspended replaced it.
const dropped_voter_not_suspended = db_rules.always(
  "voter_not_suspended",
  "ballot",
  """
    not exists (
      select 1 from vote, suspension
      where vote.id = ballot.vote_id and suspension.member_id = ballot.member_id
        and vote.day between suspension.first_day and coalesce(suspension.last_day, vote.day))
    """,
  message: "A member would have voted while suspended.",
)

// It kept every leave from running longer, and took a grant in any account's name.
// leave_grows_only_while_open and leave_granted_only_by_whip replaced it.
const dropped_leave_grows_only_by_whip = db_rules.on_update(
  "leave_grows_only_by_whip",
  "leave",
  """
    new.last_day <= old.last_day
      and (new.status <> 'granted' or old.status = 'granted' or new.decided_by is not null)
    """,
)

// ## Steps

// At startup the server runs any step that it hasn't run before.
pub type Migrations {}
pub Migrations is db.Schema { steps = Upgrade.all.flat_map(upgrade => steps_of(upgrade)) }

// To change a table, add an upgrade at the end, and never edit a step that has run. A rule from
// server/db_rules is a step too (`stet doc SQL-RULES.checked`). Declare it with those in force, and
// move it down if it's dropped.
pub type Upgrade =
  | first_build
  | same_party_pairs
  | one_admin_token
  | closing_accounts
  | recalling_members
  | extending_leave
  | first_day_ballots
  | taking_turns

pub table steps_of(upgrade: Upgrade) -> List<db.Step> {
  :first_build       => [
    // Another app has another id, so neither starts on the other's database. Only change it if you
    // copy this project to begin a new app.
    db.app_id("4fba0800dd132802"),
    idempotency_sql.create_table,
    db.step(
      "create_account",
      """
        create table account (
          id bigserial primary key,
          name text not null,
          role text not null,
          token_hash bytea unique);
        insert into account (name, role) values ('admin', 'whip')
        """,
    ),
    db.step(
      "create_seat",
      """
        create table seat (
          id bigserial primary key,
          name text not null constraint seat_name_taken unique)
        """,
    ),
    db.step(
      "create_party",
      """
        create table party (
          id bigserial primary key,
          name text not null constraint party_name_taken unique);
        create table alignment (
          party_id bigint not null references party,
          first_day date not null,
          side text check (side in ('government', 'opposition')),
          primary key (party_id, first_day))
        """,
    ),
    db.step(
      "create_member",
      """
        create table member (id bigserial primary key, name text not null);
        create table membership (
          member_id bigint not null references member,
          first_day date not null,
          party_id bigint constraint unknown_party references party,
          primary key (member_id, first_day))
        """,
    ),
    // An id is compared as a range of one, so that these constraints need no extension.
    db.step(
      "create_term",
      """
        create table term (
          id bigserial primary key,
          seat_id bigint not null constraint unknown_seat references seat,
          member_id bigint not null constraint unknown_member references member,
          first_day date not null,
          last_day date constraint days_in_order check (first_day <= last_day),
          constraint seat_taken exclude using gist (
            int8range(seat_id, seat_id, '[]') with &&,
            daterange(first_day, last_day, '[]') with &&),
          constraint already_seated exclude using gist (
            int8range(member_id, member_id, '[]') with &&,
            daterange(first_day, last_day, '[]') with &&));
        create index term_by_seat on term (seat_id);
        create index term_by_member on term (member_id)
        """,
    ),
    db.step(
      "create_suspension",
      """
        create table suspension (
          id bigserial primary key,
          member_id bigint not null constraint unknown_member references member,
          first_day date not null,
          last_day date constraint days_in_order check (first_day <= last_day));
        create index suspension_by_member on suspension (member_id)
        """,
    ),
    db.step(
      "create_vote",
      """
        create table vote (
          id bigserial primary key,
          title text not null,
          day date not null,
          wanted text not null check (wanted in ('aye', 'no')),
          required_margin bigint not null check (required_margin >= 0));
        create index vote_by_day on vote (day, id);
        create table instruction (
          vote_id bigint not null references vote,
          party_id bigint not null constraint unknown_party references party,
          position text not null check (position in ('aye', 'no', 'abstain')),
          constraint one_instruction primary key (vote_id, party_id))
        """,
    ),
    db.step(
      "create_ballot",
      """
        alter table vote add column is_held boolean not null default false;
        create table ballot (
          vote_id bigint not null references vote,
          member_id bigint not null constraint unknown_member references member,
          position text not null check (position in ('aye', 'no', 'abstain')),
          constraint one_ballot primary key (vote_id, member_id));
        create index ballot_by_member on ballot (member_id, vote_id)
        """,
    ),
    voter_has_seat,
    dropped_voter_not_suspended,
    db.step(
      "create_leave",
      """
        create table leave (
          id bigserial primary key,
          member_id bigint not null constraint unknown_member references member,
          first_day date not null,
          last_day date not null constraint days_in_order check (first_day <= last_day),
          status text not null,
          constraint leave_overlaps exclude using gist (
            int8range(member_id, member_id, '[]') with &&,
            daterange(first_day, last_day, '[]') with &&)
            where (status in ('pending', 'granted')));
        create index leave_by_member on leave (member_id, last_day)
        """,
    ),
    db.step(
      "add_leave_decided_by",
      """
        alter table leave add column decided_by bigint references account
        """,
    ),
    dropped_leave_grows_only_by_whip,
    // already_paired waits for the commit, since one change can move several pairs' lapses. Its
    // days come first because the index can hardly tell one pair of ids from another.
    db.step(
      "create_pair",
      """
        create table pair (
          id bigserial primary key,
          member_id bigint not null constraint unknown_member references member,
          partner_id bigint not null constraint unknown_partner references member,
          first_day date not null,
          last_day date constraint days_in_order check (first_day <= last_day),
          lapsed_on date check (first_day <= lapsed_on),
          lapse_cause text check ((lapse_cause is null) = (lapsed_on is null)),
          constraint two_members check (member_id <> partner_id),
          constraint already_paired exclude using gist (
            daterange(first_day, least(last_day + 1, lapsed_on)) with &&,
            int8multirange(
              int8range(member_id, member_id, '[]'),
              int8range(partner_id, partner_id, '[]')) with &&)
            deferrable initially deferred);
        create index pair_by_member on pair (member_id);
        create index pair_by_partner on pair (partner_id)
        """,
    ),
    leave_granted_only_by_whip,
  ]
  :same_party_pairs  => [
    // A stored lapse is only worked out again when something changes, so the pairs that were
    // settled by sides alone are ended here.
    db.step(
      "end_pairs_within_one_party",
      """
        with spell as (
          select member_id, party_id,
            daterange(first_day, lead(first_day) over (partition by member_id order by first_day))
              as days
          from membership),
        together as (
          select pair.id,
            min(lower(one.days * other.days
              * daterange(pair.first_day, least(pair.last_day + 1, pair.lapsed_on)))) as first_day
          from pair
            join spell one on one.member_id = pair.member_id
            join spell other on other.member_id = pair.partner_id and other.party_id = one.party_id
          group by pair.id)
        update pair set lapsed_on = together.first_day, lapse_cause = 'same_side'
        from together where together.id = pair.id and together.first_day is not null
        """,
    ),
  ]
  :one_admin_token   => [
    // The admin's token is a setting, which a stored one couldn't end.
    db.step(
      "admin_has_no_stored_token",
      """
        update account set token_hash = null where id = 1;
        alter table account add constraint admin_token check (id <> 1 or token_hash is null)
        """,
    ),
  ]
  :closing_accounts  => [
    // An older build would let any whip take another's token, so it must not start.
    db.step(
      "add_account_is_closed",
      """
        alter table account
          add column is_closed boolean not null default false,
          add constraint account_closed check (not is_closed or token_hash is null),
          add constraint admin_account check (id <> 1 or not is_closed)
        """,
    ).block_rollback(),
    account_stays_closed,
  ]
  :recalling_members => [
    db.step(
      "add_leave_is_protected",
      """
        alter table leave add column is_protected boolean not null default false
        """,
    ),
    db.step(
      "create_recall",
      """
        create table recall (
          id bigserial primary key,
          vote_id bigint not null references vote,
          member_id bigint not null references member,
          leave_id bigint not null references leave,
          recalled_by bigint not null references account,
          constraint one_recall unique (vote_id, member_id));
        create index recall_by_member on recall (member_id, id);
        create index recall_by_leave on recall (leave_id)
        """,
    ),
    recall_fits_leave,
  ]
  :extending_leave   => [db_rules.drop("leave_grows_only_by_whip"), leave_grows_only_while_open]
  :first_day_ballots => [voter_not_already_suspended, db_rules.drop("voter_not_suspended")]
  :taking_turns      => [
    // An older build doesn't wait for its turn, so it and this one could both give away a vote's
    // last spare member.
    db.step("writes_take_turns", "select 1 as writes_take_turns").block_rollback(),
  ]
}
