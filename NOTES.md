# Notes

## Open questions about the spec
- **Whose margin is it?** The service works for one whip's office. Each vote says which answer that
  whip wants, and by how much. The margin is the members expected to give that answer, less those
  expected to give the other. Members with no instruction count for neither.
- **Which votes does a leave affect?** Every vote on its days, even one whose margin it doesn't
  lower. So while a vote is short, even an opponent's request waits for the whip.
- **What is a side?** On each day a party is with the government, with the opposition or with
  neither, and its members are on its side. A member with no party is on neither. Two members of one
  party always count as being on the same side. Two who are merely both on neither don't, so their
  pair goes on.
- **Does a pair end if one member just leaves their party?** No, since the two haven't joined the
  same side. Staff can end it by hand. It does end if either loses their seat.
- **Is a suspension from the chamber or from the party?** From the chamber, so the member can't
  vote. Record a suspension from a party as a spell with no party.
- **May a clerk do what gets around a whip?** Today, yes. A clerk can lower a vote's required margin,
  have a leave granted automatically, and put the margin back. They can also excuse a past absence
  with a backdated pair or suspension. The alternative is to keep those changes for whips.
- **Should a leave be weighed again when the numbers change?** Today it isn't. A paired member's
  leave costs nothing, so it's granted, and it stands if the pair then ends. Only the forecast shows
  that the vote is short. The alternative is to send such leaves back to the whip.
- **Should a term's first day be correctable?** Today only its last day is, and it can't be deleted
  once the member has voted in it. So one that starts too early marks them absent from the earlier
  votes, until staff remove every result that they voted in, replace the term and enter those again.
- **How does someone lose their access?** A whip replaces their token, and discards the new one.
  Accounts can't be listed or removed, and any whip can add one or take another's token. So when a
  whip leaves, every account's token needs replacing.

## Rules that must always hold
1. Leave is granted automatically only if every vote on its days keeps its required margin, even
   when several members ask at once.
2. Every seat is counted exactly once in a forecast, and nobody fills two seats.
3. Nobody is counted on to vote while suspended, on leave or paired.
4. A member is in at most one pair at a time.
5. A pair ends on the day that both members are on the same side or in the same party, and doesn't
   start again if they part.
6. A past vote is scored by the party that the member belonged to on that day. A later switch never
   changes it.
7. Nobody is marked down for an absence that was agreed or imposed.
8. An account has at most one token that works.

## Other rules
- The service keeps one chamber, and every account sees all of it.
- Time is in whole days, and both ends of a span are included. The chamber has its own calendar, so
  the real date never matters. A vote is still to come until its result is recorded.
- Forecasts and reports follow the records as they stand, so a backdated correction changes them. To
  end something early, set its last day. Deleting or withdrawing it says that it never applied.
- A seat has no dates. On a day with no holder it's vacant, even if it was added later.
- A membership or a side lasts until the next one begins. Before the first, there's none.
- A tie isn't a majority. A required margin can be 0, but not less.
- A party with no instruction has a free vote. Its members, and independents, are `uninstructed`.
- An absent member with several reasons is shown as suspended, or else as paired.
- A leave that isn't safe is `pending`, and doesn't count until a whip grants it. It isn't weighed
  again by itself, and nor is a granted one taken back if the numbers change.
- A leave that covers a held vote always waits for a whip. One that covers no vote is granted.
- A member's pending and granted leaves can't overlap.
- A new pair needs one government and one opposition member, both seated, on its first day. If one
  later turns out to have been on neither side that day, it still binds.
- A pair covers every vote on its days, and a leave or a suspension doesn't end it.
- If a pair lapses for both reasons on one day, the cause that's given is `seat_lost`.
- Correcting the switch or the term that ended a pair restores it. If that would put someone in two
  pairs, the change is refused until one of them is shortened.
- Any ballot breaks a pair, even an abstention. The ballot is still scored like any other.
- A held vote can't be revised or canceled until its result is removed.
- Loyalty is followed ÷ (followed + rebelled + absent), rounded down to a tenth of a percent.
  Excused and uninstructed votes are left out, as are those for which the member had no seat.
- Abstaining against an instruction is a rebellion. Staying away when told to abstain is following,
  unless the absence is excused.
