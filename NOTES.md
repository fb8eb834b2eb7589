# Notes

## Rules that must always hold
1. Leave is granted automatically, or a granted leave extended, only if every vote on the new days
   keeps its required margin, both with its recalled members and without them.
2. A member's pending and granted leaves never overlap.
3. Extending a leave changes nothing on the days that it already covered.
4. A grant that names a last day never grants a leave that ends on another.
5. Every seat is counted exactly once in a forecast. A seat never has two holders, a member never
   has two seats, and no ballot is left without a seat, even when a term is corrected.
6. Nobody is counted on to vote, or marked down for staying away, while they're suspended, paired or
   on leave, even on a suspension's first day. A recall lifts just the leave, for just its own vote.
7. A protected leave has no recall.
8. A member is in at most one pair at a time, even when a term is corrected.
9. A pair ends on the day that both members are on the same side or in the same party, and doesn't
   start again if they part.
10. A past vote is scored by the party that the member belonged to on that day. A later switch never
    changes it.
11. An account has at most one token that works, and a closed account has none.
12. Nobody but the admin can get a token for an account that isn't their own.
13. These rules hold when requests arrive together, even on several servers. They get the answers
    that they would get one at a time, and those that clash don't stall each other. The one
    exception is that a token is only checked as its request arrives.

## Other rules
### The chamber
- The service keeps one chamber, and every account sees all of it.
- Both ends of a span of days are included. The chamber has its own calendar, so the real date never
  matters. A vote is still to come until its result is recorded.
- Forecasts and reports follow the records as they stand, so a backdated correction changes them. To
  end something early, set its last day. Deleting or withdrawing it says that it never applied.
- A seat has no dates. On a day with no holder it's vacant, even if it was added later.
- A membership or a side lasts until the next one begins. Before the first, there's none.
- A member is on their party's side, or on neither if they have no party. Two members of one party
  are on the same side, even if that party has none. Two who are merely both on neither aren't.
- A suspension is from the chamber, so the member can't vote. One from a party is recorded as a
  spell with no party.

### Votes and forecasts
- The margin is the members expected to give the answer that the whip wants, less those expected to
  give the other. A tie isn't a majority. A required margin can be 0, but not less.
- A party with no instruction has a free vote. Its members, and independents, are `uninstructed`.
- An absent member with several reasons is shown as suspended, or else as paired.
- A held vote can't be revised or canceled until its result is removed.

### Leave
- A leave affects every vote on its days, even one whose margin it doesn't lower. So while a vote is
  short, even an opponent's request waits for a whip. One that covers no vote is granted.
- A leave that isn't safe is `pending`, and doesn't count until a whip grants it.
- A request that only keeps a vote's margin because of that vote's recalls `relies_on_recall`. The
  margins that are shown count recalled members, even when the days that are weighed are their own.
- The days that a leave covers are never weighed again or taken back by themselves, even when its
  member's pair ends. Only the forecast then shows that a vote is short.
- A grant is refused for the first of these that applies: a body that doesn't fit (400), an unknown
  leave (404), one that isn't pending (409 `leave_settled`), and another last day than the one
  that's named (409 `leave_changed`).
- A pending or a granted leave can be extended. It keeps its status, `decided_by`, protection and
  recalls, and stays separate from one that begins the next day. Only a granted one's added days are
  weighed, even if a whip granted it, so a pending one's may cover a held vote. An extension gets
  409 for the first of these that applies: a refused or withdrawn leave (`leave_settled`), a day
  shared with another leave (`leave_overlaps`), a held vote (`vote_held`), and the earliest vote
  that's `short_of_margin` or `relies_on_recall`, which is then the code.
- Every leave starts out unprotected, even one that follows a protected one. A pending or a granted
  leave can be protected. That doesn't change its status, and nothing else changes its protection.

### Recalls
- A member stays recalled, and their seat `is_recalled`, even if they've since come under another
  instruction, or none.
- A vote's candidates can be recalled whether or not it's short. A held vote has no plan, and takes
  no new recall.
- A request to recall is refused for the first of these that applies: an empty list or a repeated id
  (400), an unknown vote (404), a held vote (409), an unknown member (422), and a member who isn't a
  candidate (409, which names the first).
- A plan lists first those who have a recall for another vote that day. Within each group, those
  with recalls on the fewest different days come first, counting held votes and other leaves, and
  then the highest `leave_id`. It suggests as many of the first as the vote is short by.
- A recall is removed when a whip removes it or protects its leave, when its vote is canceled or
  moved to another day, and when its leave is withdrawn or shortened to end before the vote. That
  goes for held votes too. Nothing else removes one, and none comes back by itself.

### Pairs
- A new pair needs one government and one opposition member, both seated, on its first day. If one
  later turns out to have been on neither side that day, it still binds.
- A pair covers every vote on its days. A leave or a suspension doesn't end it, and nor does one
  member just leaving their party.
- A pair lapses as `same_side`, or as `seat_lost` if either member has no seat, even on its first
  day. If both apply on one day, the cause is `seat_lost`.
- Correcting the switch or the term that ended a pair restores it. If that would put someone in two
  pairs, the change is refused until one of them is shortened.
- Any ballot breaks a pair, even an abstention, unless both members cast one on its first day.
- Reading all of the report of broken pairs takes a few seconds for ten years of a chamber of 650.

### Loyalty
- Loyalty is followed ÷ (followed + rebelled + absent), rounded down to a tenth of a percent.
  Excused and uninstructed votes are left out, as are those for which the member had no seat.
- Abstaining against an instruction is a rebellion. Staying away when told to abstain is following,
  unless the absence is excused.
- A ballot is scored like any other even if it's cast while paired, or on a suspension's first day.

### Accounts
- An attempt to add an account, close one or issue a token gets 403 if it's beyond the caller's
  role, whether or not the account exists.
- A closed account stays in the list, and the leaves that it decided keep their status and
  `decided_by`.
- If a request's account is closed or its token replaced, and its body takes over 3 seconds to
  arrive, it does nothing and gets 503.
