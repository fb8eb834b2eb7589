// A whip's decision on a pending leave.
part of leaves

// The leave as the whip saw it.
data Seen { last_day: Date? }
Seen is Json { null_is_none = false }

// A whip may grant a leave whatever it does to the numbers. The body may be left out, but an empty
// one isn't JSON. So it's taken twice: `body` shows whether there is one, and `sent` then reads it.
fn grant(whip: Whip, edit tx: Tx, id: Int, body: http.Body, sent: http.Later<Seen>) -> Leave {
  // A grant that names a last day never grants a leave that ends on another.
  claim if succeeds and not body.bytes.is_empty() {
    any http.Later<Seen>.read returned seen {
      seen.last_day is none or seen.last_day == result.last_day
    }
  }

  seen_last_day = if body.bytes.is_empty() { none } else { sent.read().last_day }
  leave = find_pending(edit tx, id)
  if seen_last_day is some(day) and day != leave.last_day {
    fail error.conflict("The leave now has another last day.", code: "leave_changed")
  }

  decide(whip, edit tx, leave, :granted)
}

fn refuse(whip: Whip, edit tx: Tx, id: Int) -> Leave {
  leave = find_pending(edit tx, id)
  decide(whip, edit tx, leave, :refused)
}

fn decide(whip: Whip, edit tx: Tx, leave: Leave, status: Status) -> Leave {
  claim if succeeds { result.last_day == leave.last_day }

  save(edit tx, leave, Leave { ..leave, status, decided_by: access.account_id(whip) })
}
