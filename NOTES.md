# Notes

## Open questions about the spec
- **Whose margin is it?** The service works for one whip's office. Each vote says which answer that
  whip wants, and by how much. The margin is the members expected to give that answer, less those
  expected to give the other. Members with no instruction count for neither.
- **Which votes does a leave affect?** Every vote on its days, even one whose margin it doesn't
  lower. So while a vote is short, even an opponent's request waits for the whip.
- **What is a side?** On each day a party is with the government, with the opposition or with
  neither, and its members are on its side. A member with no party is on neither.
- **Does a pair end if one member just leaves their party?** No, since the two haven't joined the
  same side. Staff can end it by hand. It does end if either loses their seat.
- **Is a suspension from the chamber or from the party?** From the chamber, so the member can't
  vote. Record a suspension from a party as a spell with no party.

## Rules that must always hold
1. Leave is granted automatically only if every vote on its days keeps its required margin, even
   when several members ask at once.
2. Every seat is counted exactly once in a forecast, and nobody fills two seats.
3. Nobody is counted on to vote while suspended, on leave or paired.
4. A member is in at most one pair at a time.
5. A pair ends on the day that both members are on the same side, and doesn't start again if they
   part.
6. A past vote is scored by the party that the member belonged to on that day. A later switch never
   changes it.
7. Nobody is marked down for an absence that was agreed or imposed.
