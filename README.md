# The Whip's Changing Numbers

This is an HTTP service for a party whip's office. It tells the whip whether enough members will be
there to win each vote. Staff record a chamber's terms, party memberships, suspensions, leaves and
pairs, which are agreements for two opposing members both to stay away.

The service forecasts each scheduled vote, and grants a request for leave if the numbers allow it.
If a vote is short, it suggests whom to recall from leave. Afterward it reports broken pairs, and
scores each member's loyalty by the party that they belonged to at the time.

After the example, this page covers [the routes](#routes), [their limits](#limits),
[what is proved and what is only tested](#what-is-proved-and-what-is-only-tested),
[running it for an office](#running-it-for-an-office) and [upgrading](#upgrading). NOTES.md has the
finer rules.

## An example
You need Stet, curl, openssl and Postgres 14 or later. Run these lines in bash, from this folder.
They start the service on a development database, which has to be new for the ids below to fit.

    export ADMIN_TOKEN=$(openssl rand -hex 16)
    stet run 2> service.log &
    until curl -sf 127.0.0.1:8080/healthz; do sleep 1; done
    api() { curl -s -X "$1" "127.0.0.1:8080$2" -H "Authorization: Bearer $ADMIN_TOKEN" ${3:+--json} ${3:+"$3"}; echo; }

Three Reds govern and one Blue opposes them. The budget on January 12 needs a margin of one.

    api POST /parties '{"name":"Reds"}'
    api POST /parties '{"name":"Blues"}'
    api PUT /parties/1/sides/2027-01-01 '{"side":"government"}'
    api PUT /parties/2/sides/2027-01-01 '{"side":"opposition"}'
    for n in 1 2 3 4; do
      api POST /seats '{"name":"Seat '$n'"}'
      api POST /members '{"name":"Member '$n'"}'
      api POST /terms '{"seat_id":'$n',"member_id":'$n',"first_day":"2027-01-01"}'
      api PUT /members/$n/memberships/2027-01-01 '{"party_id":'$((n < 4 ? 1 : 2))'}'
    done
    api POST /votes '{"title":"Budget","day":"2027-01-12","wanted":"aye","required_margin":1,
      "instructions":[{"party_id":1,"position":"aye"},{"party_id":2,"position":"no"}]}'

The vote can spare one Red, but not two. So the second pairs with the Blue.

    api POST /leaves '{"member_id":1,"first_day":"2027-01-11","last_day":"2027-01-15"}'  # granted
    api POST /leaves '{"member_id":2,"first_day":"2027-01-12","last_day":"2027-01-12"}'  # pending
    api POST /pairs '{"member_id":2,"partner_id":4,"first_day":"2027-01-12"}'
    api GET /votes/1/forecast                       # a margin of 1, with 1 on leave and 2 paired
    api GET /votes/1/recall-plan                    # it isn't short, but member 1 could come back
    api POST /votes/1/recalls '{"member_ids":[1]}'  # a margin of 2

Once the result is in, the reports show who let whom down.

    api PUT /votes/1/result '{"aye":[3],"no":[4]}'
    api GET /broken-pairs      # member 4 voted while paired
    api GET /recalls           # member 1 didn't come, and so is marked absent
    api PUT /members/4/memberships/2027-02-01 '{"party_id":1}'
    api GET /pairs             # the pair lapses on 2027-02-01, as both are then on one side
    api GET /members/4/loyalty # still 100% for the Blues

Stop the service with `kill %1`. If it doesn't start, service.log says why.

## Routes
Every route but `GET /healthz` takes a bearer token. ADMIN_TOKEN signs in the admin, who is account
1 and a whip. A clerk may use all but the routes marked *whip* or *admin*. In the table, `?` marks a
field that may be left out.

| Route | What it takes or gives |
|-|-|
| `GET /accounts` (*whip*) | Gives each account's `id`, `name`, `role` and `is_closed` |
| `POST /accounts` (*admin*) | `name`, and `role`: `clerk` or `whip` |
| `POST /accounts/:id/close` (*admin*) | Ends the account's access for good, and gives the account. It's refused for account 1 |
| `POST /accounts/:id/token` (*whip*) | Gives a new token, and ends the last one. Only the admin may ask for another account's. It's refused for a closed account, and for account 1, whose token is ADMIN_TOKEN |
| `GET`, `POST /seats`; `DELETE /seats/:id` | `name` |
| `GET`, `POST /parties`; `PUT /parties/:id` | `name` |
| `GET /parties/:id/sides`; `PUT`, `DELETE …/sides/:first_day` | `side`: `government`, `opposition` or null |
| `GET`, `POST /members`; `PUT /members/:id` | `name` |
| `GET /members/:id/memberships`; `PUT`, `DELETE …/memberships/:first_day` | `party_id`, or null for an independent |
| `GET`, `POST /terms` | `seat_id`, `member_id`, `first_day`, `last_day?` |
| `GET`, `POST /suspensions` | `member_id`, `first_day`, `last_day?` |
| `GET`, `POST /pairs` | `member_id`, `partner_id`, `first_day`, `last_day?` |
| `PATCH`, `DELETE /terms/:id` | `first_day`, `last_day` or both. One that's left out keeps its value, and a null `last_day` means no end |
| `PATCH`, `DELETE /suspensions/:id`, `/pairs/:id` | `last_day`, or null for no end |
| `GET`, `POST /votes`; `GET`, `PUT`, `DELETE /votes/:id` | `title`, `day`, `wanted` (`aye` or `no`), `required_margin`, and `instructions`, each a `party_id` and a `position` (`aye`, `no` or `abstain`) |
| `GET /forecasts` | Gives the margin and tally of each vote that hasn't been held |
| `GET /votes/:id/forecast` | Gives one vote's, with every seat's standing and whether it `is_recalled` |
| `GET`, `POST /leaves` | `member_id`, `first_day`, `last_day`. Gives the leave, and its effect on each vote |
| `GET /leaves/weighing` | The same three in the query. Gives the effects, and saves nothing |
| `POST /leaves/:id/grant` (*whip*) | Grants a pending leave. It may have a body with `last_day?`, the one that the whip saw, and is 409 `leave_changed` if the leave has any other |
| `POST /leaves/:id/refuse` (*whip*) | Refuses a pending leave |
| `POST /leaves/:id/withdraw` | Withdraws a pending or a granted leave, and gives it |
| `PATCH /leaves/:id` | An earlier or a later `last_day`. Gives the leave |
| `PUT /leaves/:id/protection` (*whip*) | `is_protected`. Gives the leave |
| `GET /votes/:id/recall-plan` | Gives the vote's `shortfall`, the `candidates` for recall in the order to call them, and whether that `is_enough`. Each has `member_id`, `name`, `leave_id` and `is_suggested`. It saves nothing |
| `POST /votes/:id/recalls` (*whip*) | `member_ids`. Calls all of them back from leave for that vote, or none, and gives the `recalls` |
| `GET /recalls` | Gives each recall's `id`, `vote_id`, `member_id`, `leave_id`, `recalled_by` and `has_voted`, which is null until the vote is held |
| `DELETE /recalls/:id` (*whip*) | Removes a recall, even after the vote |
| `GET`, `PUT`, `DELETE /votes/:id/result` | `aye`, `no` and `abstain?`, each a list of members' ids |
| `GET /broken-pairs` | Gives each ballot that broke a pair |
| `GET /loyalty`, `/members/:id/loyalty` | Gives each member's score, in all and by party |
| `GET /members/:id/votes` | Gives the verdict on each vote behind that score |

- A list gives up to 100 `items`, or fewer if you pass a `limit`. If it has a `next`, pass that as
  `after` for more.
- Lists of votes, forecasts and reports take `from` and `to`. Terms, suspensions, pairs, leaves,
  recalls and broken pairs take `member_id`. Leaves also take `status`, and recalls `vote_id`.
- The days that are added to a granted leave are weighed like a request, whoever adds them. If they
  wouldn't be granted at once, the extension gets 409 `vote_held`, `short_of_margin` or
  `relies_on_recall`, and they need a request of their own. `GET /leaves/weighing` shows why.
- A refusal is JSON with an `error`, and often a `code`.
- A write that's sent again with the same `Idempotency-Key` header is done only once. The exception
  is a request for a token, which ignores its key. Each one gives a new token, and ends the last.

## Limits
### Requests
- A query field that a route doesn't have is ignored. So a misspelled filter gives the whole list.
- `GET /healthz` doesn't look at the database, and gives 200 even while that is down.
- A token is checked as its request arrives. So a request may still finish just after its account is
  closed, or its token replaced.
- Writes take turns, so a slow one, such as changing a party's side over many years, holds up the
  others. Reads don't take turns.
- A request gets 500 if it needs over 5 seconds of CPU time, as a leave or an extension across
  10,000 votes in a chamber of 650 can.

### Pairs and suspensions
- A pair isn't weighed as a leave is. So it can cost a vote, as when the partner would have been
  away anyway, and it can get around a whip's refusal of leave.
- A new term that follows the old one with no gap restores a pair that had lapsed with the old one.
  If either member has been paired again since, the term gets 409 `already_paired`. To mend that,
  find the old pair with `GET /pairs?member_id=…`, set its `last_day` to the old term's last day,
  and add the term again.
- If a term is corrected to begin after a pair's first day, the pair is void and excuses nobody.
  Staff can enter it again from the corrected day.
- Days have no hours, so a vote on a pair's first day in which both members cast a ballot doesn't
  break it. So two who really both turn up that day aren't listed, and one who voted alone before
  the pair was agreed still is.
- For the same reason, a member may have ballots on a suspension's first day. They're `suspended` in
  all of that day's forecasts, and excused from each vote that they miss, even an earlier one.

### What clerks are trusted with
Clerks are trusted with votes and with backdated records, which lets them get around a whip:
- They can lower a vote's required margin, or change its day or instructions, have a leave granted
  automatically, and then put the vote back. The leave stands.
- They can pair a member, whose leave then costs nothing and is granted, and then delete the pair.
  That leave stands too, even if the vote is now short.
- They can excuse a past absence by removing the vote's result, asking for leave and putting the
  result back, if the vote could spare that member. They can also excuse it with a backdated pair or
  suspension, or take it off the record by moving the member's term.
- They can erase a broken pair by deleting it, which marks down the partner who kept it.
- They can change a score by correcting a result or a membership.
- They can end a recall by moving its vote and putting it back, or by shortening or withdrawing its
  leave. They can shorten or withdraw a protected leave too.
- They can extend a protected leave, whose added days are then protected too. They can also extend a
  pending leave after a whip has looked at it, and a grant then covers the added days, unless it
  names the `last_day` that the whip saw.

## What is proved and what is only tested
Each subject below says what is proved, what the database checks on every write, and what is only
tested. Two things are only tested for all of them:
- The calculations are proved for any history that they're given. That a route reads the right
  history and votes from the tables, and sends on the answer unchanged, is only tested.
- A proof about a route sees which functions are called. What their SQL does is only tested.

### Every seat is counted once in a forecast
- **Proved:** A forecast has exactly one line for each seat. It names the seat's holder on that day,
  their party and their standing. Each total counts the lines of its own standing, so they add up to
  the seats.
- **Proved:** The margin is the one for the answer that the whip wants. It counts just the members
  who have a seat and an instruction to vote aye or no, and who aren't suspended, paired, or on
  leave without a recall for that vote.
- **Proved:** Turning a stored vote into the one that the calculations take keeps its day, wanted
  answer, required margin and instructions.
- **Checked by the database:** A seat has one holder at a time, and a member has one seat.

### Leave is granted automatically only if every vote keeps its margin
- **Proved:** A leave is found safe exactly if no vote on its days has a result yet, and each would
  keep its required margin once the leave is granted, both with and without that vote's recalls.
  Each of those votes is listed, with its finding and its margin before and after. The leave changes
  the margin of no vote on any other day.
- **Proved:** `POST /leaves` weighs every vote that it loaded, and saves the request as granted
  exactly if it was found safe. No route can have `leaves.insert` add a granted leave unless it was
  found safe in the same transaction, after any other leave that the route added. That wouldn't
  cover a second insert statement in the leaves module.
- **Checked by the database:** A member's pending and granted leaves never overlap.
- **Only tested:** Every vote on the leave's days is loaded, and is weighed with its stored day,
  margin and instructions. Requests that arrive together don't share a spare member.

### Any other leave waits for a whip
- **Proved:** A grant that names a last day only succeeds with a leave that ends on it.
- **Checked by the database:** A leave that wasn't granted when it was added can only be granted
  while it's pending, and in the name of a whip.
- **Only tested:** Only a whip decides or protects a leave. A grant reads its day from the body,
  accepts the right day, stores the leave that it gives, and refuses with the right code.

### An extension is as safe as a new request
- **Proved:** `PATCH /leaves/:id` gives the leave that it found, with only its last day changed. It
  succeeds in extending a granted one only if the added days were found safe for its member. A new
  way to extend a leave would need a claim of its own, since the database doesn't check margins.
- **Proved:** A later last day changes no seat's line, margin or verdict in a vote up to the old
  one.
- **Checked by the database:** Only a pending or a granted leave's last day moves later, and a
  granted one's never moves over a held vote.
- **Only tested:** A safe extension is accepted, is stored as it's given, and keeps the leave's
  recalls. Any other is rolled back, and refused with the right code. Extensions that arrive
  together don't share a spare member.

### A recall brings one member back for one vote
- **Proved:** A seat is marked as recalled exactly if its holder is expected in spite of a leave. A
  recall changes no other vote's forecast or verdicts, even on the same day.
- **Proved:** A plan lists just the members whom the forecast shows on leave, whose party is told to
  give the wanted answer, and whose leave isn't protected. They're in the order that NOTES.md gives.
  Its shortfall is exact, and it's enough exactly if one more vote for each entry would keep the
  margin.
- **Checked by the database:** A member has at most one recall for a vote. Its leave is their own,
  is granted, isn't protected, and covers the vote's day.
- **Only tested:** A plan lists nobody twice, counts the recalls that decide its order, and marks
  the right members as suggested. Only its candidates can be recalled. A recall is removed at the
  right times, and its `has_voted` is right.

### A member is in one pair at a time, which ends when both join one side
- **Proved:** A pair lapses on the first of its days on which both are on one side or in one party,
  or either has no seat, and for no other reason. The cause that's given is the real one. A later
  switch of party doesn't change whether it had lapsed by some day.
- **Proved:** Each write to a term, a membership, a side or a pair is followed by a call to settle
  that row's pairs, unless the write fails. To settle a pair is to work out again when it lapses.
  The compiler checks that only src/register.stet can write those tables, but a new way to write in
  that module would need a claim of its own.
- **Checked by the database:** A member is in one pair at a time, going by the stored lapses.
- **Only tested:** Settling finds the right pairs, and stores their lapses. A new pair is refused
  unless its members are seated and opposed. The report finds every broken pair, and no others.

### Loyalty is scored by the member's party at the time
- **Proved:** A ballot is judged by the instruction of the member's party on the vote's day. A later
  switch of party doesn't change that verdict.
- **Proved:** Nobody is marked down for staying away while suspended, paired, or on leave without a
  recall for that vote. Anyone else who was told to vote aye or no, and stayed away, is marked
  absent.
- **Proved:** A score counts each verdict in its own total, and its percentage is the one in
  NOTES.md. A score for one party counts just the votes from the member's time in it.
- **Checked by the database:** Every ballot is from a seated member, and none is on a suspension's
  second day or later.
- **Only tested:** A member's record has the right votes, and a held vote can't be changed.

### Nobody goes beyond their role
- **Proved:** Every route but `GET /healthz` asks for a token. Those under `/accounts` are for
  whips, as are those that add a recall or remove one by its id.
- **Proved:** The check for adding or closing an account passes just account 1. The check for
  issuing a token passes just account 1, or a whip who asks for their own. Neither refuses them,
  unless waiting for the turn to write fails.
- **Checked by the database:** No token is stored for the admin, whose only one is ADMIN_TOKEN. A
  closed account has no token, and is never reopened. The admin's account is never closed.
- **Only tested:** A token signs in its own account, with its own role. Each route makes the right
  check. A new token is stored for the account that was checked, and ends the last one.

### Requests that arrive together are answered as if one at a time
- **Proved:** The routes write nothing but in a transaction that has admitted a clerk, a whip, the
  admin or a token's issuer. On a route that writes, admitting any of them waits for the turn.
- **Only tested:** The turn keeps every other write out, on every server, and nothing stalls.

### Running the checks
`stet prove --thorough` runs the proofs, and `stet test --thorough --scripts` runs the tests. Most
tests are beside the code that they check, and these go further:
- src/model.tests compares the server with a day-by-day model on 64 random histories, of six members
  and five seats over four days. They use every route that writes a term, membership, side,
  suspension, pair, leave, recall, vote or result.
- src/main.tests tries every route as a whip, a clerk and a stranger, and searches for a 500.
- test/full_house.py races two built servers, for leave and extensions in a chamber of 650 seats,
  for a token as its account is closed, and for a recall as its leave is protected.
- test/clashes.py sends bursts of writes that clash to one built server and to two. Where only one
  can succeed, it checks every answer. In random bursts, it only checks for a 5xx. It allows no
  deadlock.
- test/long_history.py reads every page of the broken pairs, votes, pairs, loyalty and one member's
  votes, for five and ten years of a chamber of 650. The rows that each reads may only grow in step.

## Running it for an office
Build a release, and give it a database on Postgres 14 or later, where it creates its own tables.
Keep the admin's token somewhere safe, since each start needs it.

    stet release
    export ADMIN_TOKEN=$(openssl rand -hex 16)
    DATABASE_URL=postgres://user:password@localhost/whip out/main

It listens on 127.0.0.1:8080, unless HOST or PORT is set. The admin adds an account for each person
in the office, and closes it when they leave.

Several copies can share one database. Each write that's waiting for its turn holds one of its
copy's 16 connections, so set SQL_POOL higher if more than a dozen people write at once.

Only this service may write its database. A write by anything else, such as psql, doesn't settle the
pairs, and isn't kept in step with the requests that are being weighed.

## Upgrading
A new build upgrades the database as it starts. Two kinds of old build need more care:
- If the old build is from before writes took turns, stop every copy of it first. Side by side, the
  two could both give away a vote's last spare member. Such a build won't start again on the
  upgraded database.
- If it's from before accounts could be closed, it let any whip add an account or take another's
  token, and those tokens still work. So close any account that nobody knows, and replace any token
  that may be in the wrong hands.
