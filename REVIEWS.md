# Reviews

## 2027-01-07, at 093335e
Two bugs were found. Neither loses data or gives a wrong forecast or score.

### Bugs
**1. Pairs that name the same member at the same moment can stall for 30 seconds, and all fail.**
- Input: members 1 to 24 are in government and 25 to 36 in opposition, all seated from 2027-01-01.
  Send 12 requests at once to one server, one for each N from 1 to 12: `POST /pairs` with
  `{"member_id":N,"partner_id":30,"first_day":D,"last_day":D}`. It depends on timing, so repeat it
  with a new day D. It happened in 2 of the 13 rounds that had 12 or 20 callers.
- Right answer: one 201, and 409 `already_paired` for the rest, straight away. That's the spec's rule
  of one pair at a time, and the other rounds answer so within 0.1 s.
- What it did: after 31 s all 12 had got 503, and none a 201. Eleven were told "it may have been
  done, so check before you try again". With 20 callers it took 35 s, and an unrelated
  `GET /forecasts` waited 11 s. Fewer callers get the right answers, but late: at worst 1 s for two,
  9 s for three and 13 s for four. The log reports deadlocks. Nobody ended up in two pairs.

**2. A token request that's repeated with the same `Idempotency-Key` is done twice.** This is minor.
- Input: as the admin, send `POST /accounts/2/token` twice with the same key.
- Right answer: the first token still works, since README.md says, with no exception, that such a
  write "is done only once".
- What it did: it gave two different tokens, and the first then got 401. It looks deliberate, so
  README.md may be what's wrong.

### For the owner to decide
Each of these was seen. They follow README.md or NOTES.md, but could hurt someone.
1. **A whip can grant more than they saw.** A clerk extended a pending one-day leave to 9999-12-31.
   The whip's grant then covered all of it, showed no margins, and left another vote short.
2. **The ticket's hospital case still happens when a vote is short.** Extending the protected leave
   got 409 `short_of_margin`, even for a whip. The second leave was unprotected, and once it was
   granted, the plan suggested calling that member back. NOTES.md has this as an open question.
3. **A clerk can overturn a whip's refusal to excuse an absence.** They remove the vote's result, ask
   for the leave again, and put the result back. `absent` became `excused`, with `decided_by` null.
   README.md's list of what clerks can do doesn't have this one.
4. **A clerk can cancel a recall and keep the leave.** They shorten the leave to before the vote, and
   extend it again, which works if the vote can spare the member. The leave then looks as it did,
   `GET /recalls` is empty, and the member who stays away is `excused`.
5. **A clerk can stretch a whip's protection.** Two protected days became 22 months, and a short
   vote that was then scheduled in them had nobody to recall.
6. **A leave that was granted automatically stands when its grounds go.** A vote that required 4 was
   left at 3 after a clerk restored a lowered margin, deleted the member's pair, or withdrew an
   opponent's leave. The last needs no ill will. Only the forecast shows it.
7. **Protecting a leave after a vote erases an ignored recall.** `absent` became `excused`, and
   taking the protection off didn't bring it back.
8. **Correcting one member's term can mark down their partner.** Moving its start to the day after
   a pair's first day voided the pair, and the partner's absence seven weeks later went from
   `excused` to `absent`. The reply doesn't mention the pair.

### What was tried
- An independent model, on 73 random histories of 100 writes each. After each write it compared
  forecasts, lapses, leave decisions, extensions, recall plans, broken pairs and loyalty, and checked
  that a refusal changed nothing. It found no difference.
- The first and last dates, extreme ids and margins, odd names, bad cursors, very long lists, and
  repeats with one key. A stranger, a clerk and a whip each tried to go beyond their role.
- Five years of a 650-seat chamber, with 2,349 votes, 19,575 pairs and 1.35 million ballots. The
  slowest request by itself took 2.4 s, to correct a party's side from the start.
- Two servers on that database. Of 120 requests for leave at once, just the 9 that could be spared
  were granted. Killing one while it was busy lost nothing that it had answered. With eight callers
  correcting 650 different terms, 11 got 503 "it can't be done now".

### What's called proved
Three slips in a scratch copy left all 102 claims proved: weighing a leave with every required margin
set to 0, listing each candidate for recall twice, and sending each seat's line twice. README.md now
says that those jobs are only tested.
