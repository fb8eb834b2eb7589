// Changing when a leave ends, by withdrawing, shortening or extending it.
part of leaves

// It then counts on none of its days. For a member who comes back early, see `shorten`.
fn withdraw(_: Clerk, edit tx: Tx, id: Int) -> Leave {
  leave = find_open(edit tx, id)
  withdrawn = save(edit tx, leave, Leave { ..leave, status: :withdrawn })
  recalls.remove_for_leave(edit tx, id)
  withdrawn
}

data NewEnd is Json { last_day: Date }

fn set_last_day(_: Clerk, edit tx: Tx, id: Int, end: NewEnd) -> Leave {
  // It's the same leave, but for its last day.
  claim if succeeds {
    last find(_, id) returned stored and result == Leave { ..stored, last_day: end.last_day }
  }

  // A granted leave only runs longer if exactly its added days were found safe for its member.
  claim if succeeds {
    after find returned stored {
      if stored.status is :granted and end.last_day > stored.last_day {
        any weigh(_, who, from, to) returned found {
          found.is_safe
            and who == stored.member_id
            and from.day_number() == stored.last_day.day_number() + 1
            and to == end.last_day
        }
      }
    }
  }

  leave = find_open(edit tx, id)
  if end.last_day > leave.last_day {
    extend(edit tx, leave, end.last_day)
  } else {
    shorten(edit tx, leave, end.last_day)
  }
}

// The last day may be the one that it has.
fn shorten(edit tx: Tx, leave: Leave, last_day: Date) -> Leave {
  shortened = save(edit tx, leave, Leave { ..leave, last_day })
  recalls.remove_for_leave_after(edit tx, leave.id, last_day)
  shortened
}

// Saving comes first, so that an overlap is reported before any vote. A failure rolls it back.
fn extend(edit tx: Tx, leave: Leave, last_day: Date) -> Leave {
  extended = save(edit tx, leave, Leave { ..leave, last_day })
  if leave.status is :granted {
    first_added = leave.last_day.plus_days(1) else panic("the new last day is a later one")
    check_safe(weigh(edit tx, leave.member_id, first_added, last_day))
  }

  extended
}

// Nobody decides the days that are added to a granted leave, so they have to be as safe as a
// request that's granted at once.
fn check_safe(added: Weighing) {
  claim succeeds == added.effects.all(effect => effect.finding is :keeps_margin)

  if added.effects.first_where(effect => effect.finding is :already_held) is some(held) {
    fail needs_request(held, "has been held", code: "vote_held")
  }

  for effect in added.effects {
    if effect.finding is :short_of_margin {
      fail needs_request(effect, "would be short of its margin", code: "short_of_margin")
    }

    if effect.finding is :relies_on_recall {
      fail needs_request(effect, "would rely on a recall", code: "relies_on_recall")
    }
  }
}

fn needs_request(effect: Effect, why: error.Sentence, code: error.Sentence) -> error.Error {
  error.conflict(
    "Vote {effect.vote_id} {why}, so those days need a request of their own.",
    code: code,
  )
}
