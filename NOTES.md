# Notes

## Rules that must always hold
1. Leave is granted automatically only if every vote on its days keeps its required margin, even
   when several members ask at once. That goes for the days that are added to a granted leave too.
2. Every seat is counted exactly once in a forecast, and nobody fills two seats.
3. Nobody is counted on to vote while suspended or paired, or while on leave unless they're recalled
   for that vote.
4. A member is in at most one pair at a time.
5. A pair ends on the day that both members are on the same side or in the same party, and doesn't
   start again if they part.
6. A past vote is scored by the party that the member belonged to on that day. A later switch never
   changes it.
7. Nobody is marked down for an absence that was agreed or imposed, even on the day that they're
   suspended. A recall takes back a leave's agreement for its one vote.
8. An account has at most one token that works.
9. A correction to a term never leaves a seat with two holders, a ballot without a seat, or a member
   in two pairs.
10. A closed account has no token that works, even if one is asked for just as it's closed.
11. Nobody but the admin can get a token for an account that isn't their own.
12. A protected leave has no recall, even if it's protected just as its member is recalled.
13. Leave is never granted automatically, or a granted leave extended, on the strength of a recalled
    member.
14. A recall changes no other vote, and never makes a suspended or paired member count.
15. Extending a leave changes nothing on the days that it already covered.
16. A member's pending and granted leaves never overlap.
17. Requests that arrive together get the answers that they would get one at a time, even on several
    servers. Those that clash don't stall each other. A token is only checked as its request
    arrives, as the last rule below says.
18. A grant that names a last day never grants a leave that ends on another.

## Other rules
- The service keeps one chamber, and every account sees all of it.
- Time is in whole days, and both ends of a span are included. The chamber has its own calendar, so
  the real date never matters. A vote is still to come until its result is recorded.
- Forecasts and reports follow the records as they stand, so a backdated correction changes them. To
  end something early, set its last day. Deleting or withdrawing it says that it never applied.
- A seat has no dates. On a day with no holder it's vacant, even if it was added later.
- A term's first day can be moved earlier or later. If a pair's member then has no seat on the
  pair's first day, it lapses on that day as `seat_lost`, and so excuses neither member from any
  vote.
- On each day a party is with the government, with the opposition or with neither, and its members
  are on its side. A member with no party is on neither.
- Two members of one party are on the same side, even if that party has none. Two who are merely
  both on neither aren't, so their pair goes on.
- A membership or a side lasts until the next one begins. Before the first, there's none.
- A suspension is from the chamber, so the member can't vote. One from a party is recorded as a
  spell with no party.
- A member may have ballots on a suspension's first day, whichever is entered first, and they're
  scored like any other. A ballot on a later day of any of their suspensions is refused.
- The service works for one whip's office. Each vote says which answer that whip wants, and by how
  much. The margin is the members expected to give that answer, less those expected to give the
  other. Members with no instruction count for neither.
- A tie isn't a majority. A required margin can be 0, but not less.
- A party with no instruction has a free vote. Its members, and independents, are `uninstructed`.
- An absent member with several reasons is shown as suspended, or else as paired.
- A leave affects every vote on its days, even one whose margin it doesn't lower. So while a vote is
  short, even an opponent's request waits for a whip.
- A leave that isn't safe is `pending`, and doesn't count until a whip grants it.
- The days that a leave covers are never weighed again or taken back by themselves, even when its
  member's pair ends. Only the forecast then shows that a vote is short.
- A leave that covers a held vote always waits for a whip. One that covers no vote is granted.
- A clerk or a whip can give a pending or a granted leave a later last day. It's still the same
  leave, with the same status, `decided_by`, protection and recalls, and so the same place in a
  plan. It stays separate from one that begins the next day.
- A pending leave's added days aren't weighed, and may cover a held vote. It stays pending, and a
  grant that names no last day covers the days that it has by then.
- A grant is refused for the first of these that applies: a body that doesn't fit (400), an unknown
  leave (404), one that isn't pending (409 `leave_settled`), and another last day than the one
  that's named (409 `leave_changed`).
- A granted leave is extended only if a request for just the added days would be granted at once,
  even if a whip granted the leave or is extending it. The votes on the days that it already covered
  don't matter. A second leave for those days starts out unprotected.
- An extension gets 409 for the first of these that applies: a refused or withdrawn leave
  (`leave_settled`), a day shared with another leave (`leave_overlaps`), a held vote (`vote_held`),
  and the earliest vote that's `short_of_margin` or `relies_on_recall`, which is then the code.
- A recall brings one member back from one granted leave for one vote. For that vote alone,
  forecasts and loyalty treat them as having no leave, so staying away can make them absent.
- A seat `is_recalled` if its holder is expected, but would be `on_leave` without their recall. That
  includes one who has since come under another instruction, or none.
- A vote's candidates for recall are the members whom its forecast shows as `on_leave`, whose party
  is told to give the wanted answer, and whose leave isn't protected. Only they can be recalled,
  whether or not the vote is short. A held vote has no plan, and takes no new recall.
- A request to recall is done whole or not at all. It's refused for the first of these that applies:
  an empty list or a repeated id (400), an unknown vote (404), a held vote (409), an unknown member
  (422), and a member who isn't a candidate (409, which names the first).
- A plan lists first those who have a recall for another vote that day. Within each group, those
  with recalls on the fewest different days come first, counting held votes and other leaves, and
  then the highest `leave_id`. It suggests as many of the first as the vote is short by.
- A recall is removed when a whip removes it or protects its leave, when its vote is canceled or
  moved to another day, and when its leave is withdrawn or shortened to end before the vote. That
  goes for held votes too. Nothing else removes one, and none comes back by itself.
- A pending or a granted leave can be protected. That doesn't change its status, and deciding,
  shortening, extending or withdrawing it doesn't change its protection.
- A request for leave that would keep a coming vote's margin, but wouldn't with all of that vote's
  recalls removed, `relies_on_recall` and waits for a whip. The margins that are shown count recalled
  members, even when the days that are weighed are a recalled member's own.
- A new pair needs one government and one opposition member, both seated, on its first day. If one
  later turns out to have been on neither side that day, it still binds.
- A pair covers every vote on its days, and a leave or a suspension doesn't end it.
- A pair ends if either member loses their seat. It goes on if one just leaves their party, though
  staff can end it by hand.
- If a pair lapses for both reasons on one day, the cause that's given is `seat_lost`.
- Correcting the switch or the term that ended a pair restores it. If that would put someone in two
  pairs, the change is refused until one of them is shortened.
- On a pair's first day, a vote in which both members cast a ballot doesn't break it. Every other
  ballot does, even an abstention. Each is still scored like any other.
- Reading all of the report of broken pairs takes a few seconds for ten years of a chamber of 650,
  and grows only in step with the history.
- A held vote can't be revised or canceled until its result is removed.
- Loyalty is followed ÷ (followed + rebelled + absent), rounded down to a tenth of a percent.
  Excused and uninstructed votes are left out, as are those for which the member had no seat.
- Abstaining against an instruction is a rebellion. Staying away when told to abstain is following,
  unless the absence is excused.
- Clerks are trusted with votes and with backdated records, even where that gets around a whip.
- Only the admin, account 1, may add an account, close one or issue another's token. Any other whip
  may replace their own token, but a clerk may not. Every other attempt gets 403, whether or not the
  account exists.
- A closed account is never reopened. It stays in the list, and the leaves that it decided keep
  their status and `decided_by`. The admin's account can't be closed.
- A request that had been let in when its account was closed, or its token replaced, may still
  finish. If its body takes over 3 seconds to arrive, it does nothing and gets 503.
