// Requests for leave. One that's safe is granted at once, and any other waits for a whip.
import error
import format { Flat }
import json { Json }
import sql { Row }
import time { Date }
import server/db { Page, Tx }
import server/http { Created }
import server/row
import server/tables
import server/verbs { Verbs }
import ./access { Clerk, Whip }
import ./history
import ./inputs { OfMember, Paging, Period }
import ./members
import ./recalls
import ./rules/days { Span }
import ./rules/weighing { Effect, Weighing }
import ./votes

pub fn add_routes(edit router: http.Router<Text>) {
  router.read("GET /leaves", list)
  router.query("GET /leaves/weighing", preview)
  router.change("POST /leaves", ask)
  router.change("POST /leaves/:id/grant", grant)
  router.change("POST /leaves/:id/refuse", refuse)
  router.change("POST /leaves/:id/withdraw", withdraw)
  router.change("PATCH /leaves/:id", set_last_day)
  router.change("PUT /leaves/:id/protection", set_protection)
}

pub type Leaves {}

Leaves is tables.Shared {
  name = "leave"
  fixed = ["member_id", "first_day"]
}

pub fn granted() -> sql.Rows<Leaves> { Leaves.rows().read_only().where("status = 'granted'") }

type Status = pending | granted | refused | withdrawn
Status is Json
Status is Row

data Leave is Row {
  id: Int,
  member_id: Int,
  first_day: Date,
  last_day: Date,
  status: Status,
  decided_by: Int?,    // The account of the whip who granted or refused it, if one did.
  is_protected: Bool,  // Whether its member mustn't be called back.
}

Leave is Json { writes_null = true }

data StatusFilter is http.Query { status: Status? = none }

fn list(_: Clerk, whose: OfMember, filter: StatusFilter, paging: Paging) -> Page<Leave> {
  var found = Leaves.rows()
  if whose.member_id is some(id) { found = found.where("member_id = {id}") }
  if filter.status is some(status) { found = found.where("status = {status}") }
  db.page<Leave>(found, "id", paging.page())
}

// ## Asking

data NewLeave is Json { member_id: Int, first_day: Date, last_day: Date }
data Asked is Json { leave: Leave, effects: List<Effect> }

// A type is only read from one place in a request, so this one reads the same fields from a query.
data NewLeaveInQuery is http.Query { new: Flat<NewLeave> }

// Weighs a request as things stand, and saves nothing.
fn preview(_: Clerk, edit tx: Tx, query: NewLeaveInQuery) -> Weighing {
  new = query.new.value
  _ = members.find(edit tx, new.member_id)
  weigh(edit tx, new.member_id, new.first_day, new.last_day)
}

// Writes take turns, so two requests can't both be given the last spare vote.
fn ask(_: Clerk, edit tx: Tx, new: NewLeave) -> Created<Asked> {
  // What's saved is granted exactly if that same request has just been found safe.
  claim before insert(_, saved, status) {
    last weigh(_, saved.member_id, saved.first_day, saved.last_day) returned found
      and (status is :granted) == found.is_safe
  }

  weighed = weigh(edit tx, new.member_id, new.first_day, new.last_day)
  leave = insert(edit tx, new, if weighed.is_safe { :granted } else { :pending })
  Created(Asked { leave, effects: weighed.effects })
}

fn weigh(edit tx: Tx, member_id: Int, first_day: Date, last_day: Date) -> Weighing {
  // The answer is that of the proved rule, for this member, with the chamber as it is on these
  // days.
  claim before weighing.weigh(house, _, who, days) {
    who == member_id
      and days == Span.of(first_day, last_day)
      and last history.load_chamber(_, first_day, last_day) returned loaded
      and identical(house, loaded)
  }

  // Every vote that was loaded for these days is weighed.
  claim before votes.in_period(period) { period == Period { from: first_day, to: last_day } }
  claim before weighing.weigh(_, weighed, _, _) {
    last votes.all returned loaded
      and weighed.size == loaded.size
      and every at, vote in loaded { weighed[at].id == vote.id.value }
  }

  claim if succeeds { last weighing.weigh returned found and found == result }
  claim if succeeds {
    result.is_safe == result.effects.all(effect => effect.finding is :keeps_margin)
  }

  affected = votes.all(edit tx, votes.in_period(Period { from: first_day, to: last_day }))
  weighing.weigh(
    history.load_chamber(edit tx, first_day, last_day),
    affected.map(vote => vote.plain()),
    member_id,
    Span.of(first_day, last_day),
  )
}

fn insert(edit tx: Tx, new: NewLeave, status: Status) -> Leave {
  row.required(tx.execute_one<Leave>("""
    insert into {Leaves.rows()} (member_id, first_day, last_day, status)
    values ({new.member_id}, {new.first_day}, {new.last_day}, {status}) returning *
    """))
}

// ## Finding and saving

fn find(edit tx: Tx, id: Int) -> Leave { error.found(tx.find<Leave>(Leaves.rows(), id)) }

// A leave that's pending or granted. Any other can no longer be changed.
fn find_open(edit tx: Tx, id: Int) -> Leave {
  leave = find(edit tx, id)
  if leave.status is :refused | :withdrawn { fail already_settled(leave) }
  leave
}

fn find_pending(edit tx: Tx, id: Int) -> Leave {
  leave = find(edit tx, id)
  if leave.status is not :pending { fail already_settled(leave) }
  leave
}

fn already_settled(leave: Leave) -> error.Error {
  error.conflict("The leave is already {leave.status}.", code: "leave_settled")
}

fn save(edit tx: Tx, stored: Leave, changed: Leave) -> Leave {
  tx.save(Leaves.rows(), stored, changed)
  changed
}

// ## Deciding

// The leave as the whip saw it.
data Seen { last_day: Date? }
Seen is Json { null_is_none = false }

// A whip may grant a leave whatever it does to the numbers. The body may be left out, but an empty
// one isn't JSON. So it's taken twice: `body` shows whether there is one, and `sent` then reads it.
fn grant(whip: Whip, edit tx: Tx, id: Int, body: http.Body, sent: http.Later<Seen>) -> Leave {
  // A grant that names a last day never grants a leave that ends on another.
  claim if succeeds and not body.bytes.is_empty() {
    any http.Later<Seen>.read returned seen {
      seen.last_day is none or seen.last_day == result.last_day
    }
  }

  seen_last_day = if body.bytes.is_empty() { none } else { sent.read().last_day }
  leave = find_pending(edit tx, id)
  if seen_last_day is some(day) and day != leave.last_day {
    fail error.conflict("The leave now has another last day.", code: "leave_changed")
  }

  decide(whip, edit tx, leave, :granted)
}

fn refuse(whip: Whip, edit tx: Tx, id: Int) -> Leave {
  leave = find_pending(edit tx, id)
  decide(whip, edit tx, leave, :refused)
}

fn decide(whip: Whip, edit tx: Tx, leave: Leave, status: Status) -> Leave {
  claim if succeeds { result.last_day == leave.last_day }

  save(edit tx, leave, Leave { ..leave, status, decided_by: access.account_id(whip) })
}

// ## Changing its days

// It then counts on none of its days. For a member who comes back early, see `shorten`.
fn withdraw(_: Clerk, edit tx: Tx, id: Int) -> Leave {
  leave = find_open(edit tx, id)
  withdrawn = save(edit tx, leave, Leave { ..leave, status: :withdrawn })
  recalls.remove_for_leave(edit tx, id)
  withdrawn
}

data NewEnd is Json { last_day: Date }

fn set_last_day(_: Clerk, edit tx: Tx, id: Int, end: NewEnd) -> Leave {
  // It's the same leave, but for its last day.
  claim if succeeds {
    last find(_, id) returned stored and result == Leave { ..stored, last_day: end.last_day }
  }

  // A granted leave only runs longer if exactly its added days were found safe for its member.
  claim if succeeds {
    after find returned stored {
      if stored.status is :granted and end.last_day > stored.last_day {
        any weigh(_, who, from, to) returned found {
          found.is_safe
            and who == stored.member_id
            and from.day_number() == stored.last_day.day_number() + 1
            and to == end.last_day
        }
      }
    }
  }

  leave = find_open(edit tx, id)
  if end.last_day > leave.last_day {
    extend(edit tx, leave, end.last_day)
  } else {
    shorten(edit tx, leave, end.last_day)
  }
}

// The last day may be the one that it has.
fn shorten(edit tx: Tx, leave: Leave, last_day: Date) -> Leave {
  shortened = save(edit tx, leave, Leave { ..leave, last_day })
  recalls.remove_for_leave_after(edit tx, leave.id, last_day)
  shortened
}

// Saving comes first, so that an overlap is reported before any vote. A failure rolls it back.
fn extend(edit tx: Tx, leave: Leave, last_day: Date) -> Leave {
  extended = save(edit tx, leave, Leave { ..leave, last_day })
  if leave.status is :granted {
    first_added = leave.last_day.plus_days(1) else panic("the new last day is a later one")
    check_safe(weigh(edit tx, leave.member_id, first_added, last_day))
  }

  extended
}

// Nobody decides the days that are added to a granted leave, so they have to be as safe as a
// request that's granted at once.
fn check_safe(added: Weighing) {
  claim succeeds == added.effects.all(effect => effect.finding is :keeps_margin)

  if added.effects.first_where(effect => effect.finding is :already_held) is some(held) {
    fail needs_request(held, "has been held", code: "vote_held")
  }

  for effect in added.effects {
    if effect.finding is :short_of_margin {
      fail needs_request(effect, "would be short of its margin", code: "short_of_margin")
    }

    if effect.finding is :relies_on_recall {
      fail needs_request(effect, "would rely on a recall", code: "relies_on_recall")
    }
  }
}

fn needs_request(effect: Effect, why: error.Sentence, code: error.Sentence) -> error.Error {
  error.conflict(
    "Vote {effect.vote_id} {why}, so those days need a request of their own.",
    code: code,
  )
}

// ## Protecting

data Protection is Json { is_protected: Bool }

fn set_protection(_: Whip, edit tx: Tx, id: Int, new: Protection) -> Leave {
  leave = find_open(edit tx, id)
  changed = save(edit tx, leave, Leave { ..leave, is_protected: new.is_protected })
  if changed.is_protected { recalls.remove_for_leave(edit tx, id) }
  changed
}
