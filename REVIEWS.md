# Reviews

## 2027-01-07, at 093335e
Two bugs were found. Neither loses data or gives a wrong forecast or score.

### Bugs
**1. Pairs that name the same member at the same moment can stall for 30 seconds, and all fail.**
- Input: members 1 to 24 are in government and 25 to 36 in opposition, all seated from 2027-01-01.
  Send 12 requests at once to one server, one for each N from 1 to 12: `POST /pairs` with
  `{"member_id":N,"partner_id":30,"first_day":D,"last_day":D}`. It depends on timing, so repeat it
  with a new day D. It happened in 2 of the 13 rounds that had 12 or 20 callers.
- Right answer: one 201, and 409 `already_paired` for the rest, straight away. That's the spec's rule
  of one pair at a time, and the other rounds answer so within 0.1 s.
- What it did: after 31 s all 12 had got 503, and none a 201. Eleven were told "it may have been
  done, so check before you try again". With 20 callers it took 35 s, and an unrelated
  `GET /forecasts` waited 11 s. Fewer callers get the right answers, but late: at worst 1 s for two,
  9 s for three and 13 s for four. The log reports deadlocks. Nobody ended up in two pairs.

**2. A token request that's repeated with the same `Idempotency-Key` is done twice.** This is minor.
- Input: as the admin, send `POST /accounts/2/token` twice with the same key.
- Right answer: the first token still works, since README.md says, with no exception, that such a
  write "is done only once".
- What it did: it gave two different tokens, and the first then got 401. It looks deliberate, so
  README.md may be what's wrong.

### For the owner to decide
Each of these was seen. They follow README.md or NOTES.md, but could hurt someone.
1. **A whip can grant more than they saw.** A clerk extended a pending one-day leave to 9999-12-31.
   The whip's grant then covered all of it, showed no margins, and left another vote short.
2. **The ticket's hospital case still happens when a vote is short.** Extending the protected leave
   got 409 `short_of_margin`, even for a whip. The second leave was unprotected, and once it was
   granted, the plan suggested calling that member back. NOTES.md has this as an open question.
3. **A clerk can overturn a whip's refusal to excuse an absence.** They remove the vote's result, ask
   for the leave again, and put the result back. `absent` became `excused`, with `decided_by` null.
   README.md's list of what clerks can do doesn't have this one.
4. **A clerk can cancel a recall and keep the leave.** They shorten the leave to before the vote, and
   extend it again, which works if the vote can spare the member. The leave then looks as it did,
   `GET /recalls` is empty, and the member who stays away is `excused`.
5. **A clerk can stretch a whip's protection.** Two protected days became 22 months, and a short
   vote that was then scheduled in them had nobody to recall.
6. **A leave that was granted automatically stands when its grounds go.** A vote that required 4 was
   left at 3 after a clerk restored a lowered margin, deleted the member's pair, or withdrew an
   opponent's leave. The last needs no ill will. Only the forecast shows it.
7. **Protecting a leave after a vote erases an ignored recall.** `absent` became `excused`, and
   taking the protection off didn't bring it back.
8. **Correcting one member's term can mark down their partner.** Moving its start to the day after
   a pair's first day voided the pair, and the partner's absence seven weeks later went from
   `excused` to `absent`. The reply doesn't mention the pair.

### What was tried
- An independent model, on 73 random histories of 100 writes each. After each write it compared
  forecasts, lapses, leave decisions, extensions, recall plans, broken pairs and loyalty, and checked
  that a refusal changed nothing. It found no difference.
- The first and last dates, extreme ids and margins, odd names, bad cursors, very long lists, and
  repeats with one key. A stranger, a clerk and a whip each tried to go beyond their role.
- Five years of a 650-seat chamber, with 2,349 votes, 19,575 pairs and 1.35 million ballots. The
  slowest request by itself took 2.4 s, to correct a party's side from the start.
- Two servers on that database. Of 120 requests for leave at once, just the 9 that could be spared
  were granted. Killing one while it was busy lost nothing that it had answered. With eight callers
  correcting 650 different terms, 11 got 503 "it can't be done now".

### What's called proved
Three slips in a scratch copy left all 102 claims proved: weighing a leave with every required margin
set to 0, listing each candidate for recall twice, and sending each seat's line twice. README.md now
says that those jobs are only tested.

## 2027-01-07, a second look, at b9a1b59
This one went where the first didn't. Two bugs were found, and both only cost time. Neither loses
data or gives a wrong forecast or score. The code is unchanged, so the two above are still open.

### Bugs
**1. Requests for the same leave, or the same term, at the same moment can stall for 30 seconds, and
all fail.** The first review saw this only for pairs, so a fix for those should be tried here too.
- Input: in TICKET.md's chamber of 12, with no votes, send one server 12 copies at once of
  `POST /leaves` with `{"member_id":6,"first_day":D,"last_day":D}`, and no `Idempotency-Key`. It
  depends on timing, so repeat it with a new day D. Or send 12 copies of `POST /terms` for a new seat
  and a new member.
- Right answer: one 201, and 409 for the rest, straight away. Nothing stands in the way of the first
  request, and the other rounds answer so in under half a second.
- What it did: after 30 s all 12 had got 503 "it can't be done now", and nothing was saved. That was
  in 2 of 259 rounds for leaves, and 2 of 43 for terms. Six callers got the right answers after 21 to
  23 s, in 2 of 21 rounds for leaves and 2 of 24 for terms. Two callers, as with a double click,
  waited 1 to 2 s in 35 of 600 rounds. It happens across two servers too, and the log reports
  deadlocks. Nothing was saved twice.

**2. Reading a long report of broken pairs takes minutes.** This is minor, as it needs a long history
with many broken pairs.
- Input: 20 years of a 650-seat chamber. Each year has 150 sitting days, each with three held votes
  and 25 one-day pairs, of which one member votes anyway. Follow `next` through `GET /broken-pairs`.
- Right answer: its 9,000 rows in a few seconds. One query in psql counts them all in 2 s, and every
  page of `GET /loyalty` together takes 10 s.
- What it did: it gave 9,000 rows in 111 s, with the server otherwise idle. Each of the 90 pages took
  about 1.2 s. The first page took 0.4 s when there were five years.

### For the owner to decide
Each of these was seen, in TICKET.md's chamber. They follow README.md or NOTES.md, but could hurt
someone.
1. **A member who is suspended between two votes on one day is counted on, and then marked down.**
   Member 1 voted in the first of two votes on March 2. A suspension from that day got 409, so it
   could only start on March 3. The second vote's forecast counted them and said that it kept its
   margin, and they were then marked `absent`. Time is in whole days, but rules 3 and 7 in NOTES.md
   are meant to prevent just this.
2. **A pair that's agreed between two votes on one day accuses both members.** Both had voted in the
   first. The pair was accepted, and `GET /broken-pairs` at once listed both for that earlier vote.
3. **A pair gets around a whip's refusal, and isn't weighed.** A whip refused member 3's leave, as the
   vote had just its required margin of 5. A clerk paired them with an opponent who was already on
   leave. The margin fell to 4, with no warning in the reply, and member 3 was `excused`.
4. **A clerk can erase a broken pair, and the member who kept it is marked down.** After the vote,
   `DELETE /pairs/:id` took the breach off the report, and the partner who had stayed away went from
   `excused` to `absent`. README.md's list of what clerks can do doesn't have this one.
5. **A re-election can be refused because of somebody else's pair.** Member 5's term ended on May 31,
   which ended their open pair with member 11, who then paired with member 6. A new term for member 5
   from June 1 got 409 `already_paired`, which names no member or pair. Until staff find the old
   pair and shorten it, the seat is forecast as vacant.
6. **A build from before recalls still starts on an upgraded database.** As README.md warns, it gave
   a margin of 2 for a vote that had 3, and got 500 for moving that vote. Builds from before accounts
   could be closed refuse to start, and this one could be made to as well.
7. **`GET /healthz` gives 200 while the database is unreachable,** so a load balancer would go on
   using a copy that can only answer 503.
8. **A filter that a list doesn't have is ignored.** `GET /leaves?from=2028-01-01` gave a leave from
   2027, and `GET /loyalty?member_id=3` began with member 1. An unknown field in a body is refused.

### What was tried
- Upgrades from four earlier builds, each with five random histories, with two new copies starting
  at once beside the old one. Tokens and idempotency keys still worked. Lists and reports were the
  same, except after three of the first build's histories, where the upgrade is meant to end pairs
  within one party. Settling every pair again then changed nothing.
- 1,050 writes through a proxy that cut the database's connections about 1,900 times, commits
  included, with each retried under its key. Each was done once. A dump and a restore kept the
  reports and the database's checks on ballots.
- About 5,400 races on two servers for a vote's last spare member, none of which left it short. Also
  200 to 300 each of: a result against a suspension, another result, or a moved or canceled vote; a
  pair against a switch of party or side; a recall against a withdrawal, or a moved or canceled vote;
  a grant against a refusal; and a term against removing its seat. None broke a rule.
- The 20-year chamber above, entered through the routes, with three elections, 75,000 pairs and 5.2
  million ballots. Eight clerks at once had no request fail. Changing a large party's side from the
  very start took 9 to 13 s, and got 503 the one time that it was tried while others were writing.
- Lists and reports in pages of one and of three, misspelled and repeated fields, one key used by two
  accounts or by 12 callers at once, and a slow body from an account that's closed meanwhile.
