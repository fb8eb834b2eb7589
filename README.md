# The Whip's Changing Numbers

An HTTP service for a party whip's office. Staff record a chamber's terms, party memberships,
suspensions, leaves and pairs. The service forecasts each scheduled vote, and grants a request for
leave if the numbers allow it. If a vote is short, it suggests whom to recall from leave. Afterward it
reports broken pairs, and scores each member's loyalty by the party that they belonged to at the
time. NOTES.md has the rules in detail.

## Running it
It needs a database on Postgres 14 or later, where it creates its own tables.

    stet release
    export ADMIN_TOKEN=$(openssl rand -hex 16)
    DATABASE_URL=postgres://user:password@localhost/whip out/main &

It listens on 127.0.0.1:8080, unless HOST or PORT is set. Several copies can share one database.
Their writes take turns, so a slow one, such as changing a party's side over many years, holds up
the others. Reads don't take turns. But each waiting write holds one of its copy's 16 connections,
so set SQL_POOL higher if more than a dozen people write at once.

Stop every copy of a build from before writes took turns, and only then start this one. Side by
side, the two could both give away a vote's last spare member. Such a build won't start on an
upgraded database.

Only this service may write its database. A write by anything else, such as psql, doesn't settle the
pairs, and isn't kept in step with the requests that are being weighed.

## An example
Three Reds govern and one Blue opposes them. The budget on Tuesday needs a margin of one.

    api() { curl -s -X "$1" "127.0.0.1:8080$2" -H "Authorization: Bearer $ADMIN_TOKEN" ${3:+--json} ${3:+"$3"}; echo; }

    api POST /parties '{"name":"Reds"}'
    api POST /parties '{"name":"Blues"}'
    api PUT /parties/1/sides/2027-01-01 '{"side":"government"}'
    api PUT /parties/2/sides/2027-01-01 '{"side":"opposition"}'
    for n in 1 2 3 4; do
      api POST /seats '{"name":"Seat '$n'"}'
      api POST /members '{"name":"Member '$n'"}'
      api POST /terms '{"seat_id":'$n',"member_id":'$n',"first_day":"2027-01-01"}'
      api PUT /members/$n/memberships/2027-01-01 '{"party_id":'$((n < 4 ? 1 : 2))'}'
    done
    api POST /votes '{"title":"Budget","day":"2027-01-12","wanted":"aye","required_margin":1,
      "instructions":[{"party_id":1,"position":"aye"},{"party_id":2,"position":"no"}]}'

    api POST /leaves '{"member_id":1,"first_day":"2027-01-11","last_day":"2027-01-15"}'  # granted
    api POST /leaves '{"member_id":2,"first_day":"2027-01-12","last_day":"2027-01-12"}'  # pending
    api POST /pairs '{"member_id":2,"partner_id":4,"first_day":"2027-01-12"}'
    api GET /votes/1/forecast  # a margin of 1, with one seat on leave and two paired
    api GET /votes/1/recall-plan                    # it isn't short, but member 1 could come back
    api POST /votes/1/recalls '{"member_ids":[1]}'  # a margin of 2

    api PUT /votes/1/result '{"aye":[3],"no":[4]}'
    api GET /broken-pairs      # member 4 voted while paired
    api GET /recalls           # member 1 didn't come, and so is marked absent
    api PUT /members/4/memberships/2027-02-01 '{"party_id":1}'
    api GET /pairs             # the pair lapses on 2027-02-01, as both are then on one side
    api GET /members/4/loyalty # still 100% for the Blues

## Routes
Every route but `GET /healthz` takes a bearer token. ADMIN_TOKEN signs in the admin, who is account 1
and a whip. A clerk may use all but the routes marked *whip* or *admin*. In the table, `?` marks a
field that may be left out.

| Route | What it takes or gives |
|-|-|
| `GET /accounts` (*whip*) | Gives each account's `id`, `name`, `role` and `is_closed` |
| `POST /accounts` (*admin*) | `name`, and `role`: `clerk` or `whip` |
| `POST /accounts/:id/close` (*admin*) | Ends the account's access for good, and gives the account. It's refused for account 1 |
| `POST /accounts/:id/token` (*whip*) | Gives a new token, and ends the last one. Only the admin may ask for another account's. It's refused for a closed account, and for account 1, whose token is ADMIN_TOKEN |
| `GET`, `POST /seats`; `DELETE /seats/:id` | `name` |
| `GET`, `POST /parties`; `PUT /parties/:id` | `name` |
| `GET /parties/:id/sides`; `PUT`, `DELETE …/sides/:first_day` | `side`: `government`, `opposition` or null |
| `GET`, `POST /members`; `PUT /members/:id` | `name` |
| `GET /members/:id/memberships`; `PUT`, `DELETE …/memberships/:first_day` | `party_id`, or null for an independent |
| `GET`, `POST /terms` | `seat_id`, `member_id`, `first_day`, `last_day?` |
| `GET`, `POST /suspensions` | `member_id`, `first_day`, `last_day?` |
| `GET`, `POST /pairs` | `member_id`, `partner_id`, `first_day`, `last_day?` |
| `PATCH`, `DELETE /terms/:id` | `first_day`, `last_day` or both. One that's left out keeps its value, and a null `last_day` means no end |
| `PATCH`, `DELETE /suspensions/:id`, `/pairs/:id` | `last_day`, or null for no end |
| `GET`, `POST /votes`; `GET`, `PUT`, `DELETE /votes/:id` | `title`, `day`, `wanted` (`aye` or `no`), `required_margin`, and `instructions`, each a `party_id` and a `position` (`aye`, `no` or `abstain`) |
| `GET /forecasts` | Gives the margin and tally of each vote that hasn't been held |
| `GET /votes/:id/forecast` | Gives one vote's, with every seat's standing and whether it `is_recalled` |
| `GET`, `POST /leaves` | `member_id`, `first_day`, `last_day`. Gives the leave, and its effect on each vote |
| `GET /leaves/weighing` | The same three in the query. Gives the effects, and saves nothing |
| `POST /leaves/:id/grant` (*whip*) | Grants a pending leave. It may have a body with `last_day?`, the one that the whip saw, and is 409 `leave_changed` if the leave has any other |
| `POST /leaves/:id/refuse` (*whip*) | Refuses a pending leave |
| `POST /leaves/:id/withdraw`; `PATCH /leaves/:id` | Withdraws a leave, or takes an earlier or a later `last_day`. Gives the leave |
| `PUT /leaves/:id/protection` (*whip*) | `is_protected`. Gives the leave |
| `GET /votes/:id/recall-plan` | Gives the vote's `shortfall`, the `candidates` for recall in the order to call them, and whether that `is_enough`. Each has `member_id`, `name`, `leave_id` and `is_suggested`. It saves nothing |
| `POST /votes/:id/recalls` (*whip*) | `member_ids`. Calls all of them back from leave for that vote, or none, and gives the `recalls` |
| `GET /recalls` | Gives each recall's `id`, `vote_id`, `member_id`, `leave_id`, `recalled_by` and `has_voted`, which is null until the vote is held |
| `DELETE /recalls/:id` (*whip*) | Removes a recall, even after the vote |
| `GET`, `PUT`, `DELETE /votes/:id/result` | `aye`, `no` and `abstain?`, each a list of members' ids |
| `GET /broken-pairs` | Gives each ballot that broke a pair |
| `GET /loyalty`, `/members/:id/loyalty` | Gives each member's score, in all and by party |
| `GET /members/:id/votes` | Gives the verdict on each vote behind that score |

- A list gives up to 100 `items`. If it has a `next`, pass that as `after` for more.
- Lists of votes, forecasts and reports take `from` and `to`. Terms, suspensions, pairs, leaves,
  recalls and broken pairs take `member_id`. Leaves also take `status`, and recalls `vote_id`.
- If a term is corrected to begin after a pair's first day, the pair is void and excuses nobody.
  Staff can enter it again from the corrected day.
- Days have no hours, so a member may have ballots on a suspension's first day. They're `suspended`
  in all of that day's forecasts, and excused from each vote that they miss. So an absence earlier
  that day is excused too.
- On a pair's first day, a vote in which both members cast a ballot doesn't break it, since it may
  have come first. So two who really both turn up that day aren't listed, and one who voted alone
  before the pair was agreed still is.
- The days that are added to a granted leave are weighed like a request, whoever adds them. If they
  wouldn't be granted at once, the extension gets 409 `vote_held`, `short_of_margin` or
  `relies_on_recall`, and they need a request of their own. `GET /leaves/weighing` shows why.
- A refusal is JSON with an `error`, and often a `code`.
- A write that's sent again with the same `Idempotency-Key` header is done only once.
- A request gets 500 if it needs over 5 seconds of CPU time, as a leave or an extension across
  10,000 votes in a chamber of 650 can.

## Who is trusted with what
Clerks are trusted with votes and with backdated records, which lets them get around a whip:
- They can lower a vote's required margin, or change its day or instructions, have a leave granted
  automatically, and then put the vote back. The leave stands.
- They can pair a member, whose leave then costs nothing and is granted, and then delete the pair.
  That leave stands too, even if the vote is now short.
- They can excuse a past absence with a backdated pair or suspension, or take it off the record by
  moving the member's term. They can also change a score by correcting a result or a membership.
- They can end a recall by moving its vote and putting it back, or by shortening or withdrawing its
  leave. They can shorten or withdraw a protected leave too.
- They can extend a protected leave, whose added days are then protected too. They can also extend a
  pending leave after a whip has looked at it, and a grant then covers the added days, unless it
  names the `last_day` that the whip saw.

When someone leaves the office, the admin closes their account. Older builds let any whip add an
account or take another's token, and those tokens still work. So after upgrading from one, close any
account that nobody knows, and replace any token that may be in the wrong hands.

## How sure we are
**Proved of the calculations** in src/rules, for any history that they're given. That a route gives
them the right history and votes, and sends on their answer unchanged, is only tested, except where
the table below says more.
- A forecast has exactly one line for each seat. It names the seat's holder on that day, their party
  and their standing, and is marked as recalled exactly if they're expected in spite of a leave.
  Each total counts the lines of its own standing, so they add up to the seats.
- Its margin counts just the members who have a seat and an instruction to vote aye or no, and who
  aren't suspended, paired, or on leave without a recall for that vote. It's the margin for the
  answer that the whip wants.
- A leave is found safe exactly if no vote on its days has a result yet, and each would keep its
  required margin once the leave is granted, both with and without that vote's recalls. Each of those
  votes is listed, with its finding and its margin before and after. The leave changes the margin of
  no vote on any other day.
- A recall changes no other vote's forecast or verdicts, even on the same day.
- Giving a leave a later last day changes no seat's line, margin or verdict in a vote up to its old
  last day.
- A recall plan lists just the members whom the forecast shows on leave, whose party is told to give
  the wanted answer, and whose leave isn't protected. They're in the order that NOTES.md gives. Its
  shortfall is exact, and it's enough exactly if one more vote for each entry would keep the margin.
  That nobody is listed twice is only tested, as is counting the recalls that decide the order.
- A pair lapses on the first of its days on which both are on one side or in one party, or either
  has no seat, and for no other reason. The cause that's given is the real one.
- A ballot is judged by the instruction of the member's party on the vote's day. A later switch
  of party changes neither that verdict nor whether a pair had lapsed by that day.
- Nobody is marked down for staying away while suspended, paired, or on leave without a recall for
  that vote. Anyone else who was told to vote aye or no, and stayed away, is marked absent.
- A score counts each verdict in its own total, and its percentage is the one in NOTES.md. A score
  for one party counts just the votes from the member's time in it.

**Proved of the server.** A proof sees which functions are called, but not what their SQL does, so
each of these stops somewhere.

| What's proved | What's only tested |
|-|-|
| Turning a stored vote into the one that the calculations take keeps its day, wanted answer, required margin and instructions | Reading it, and the rest of the history, from the tables |
| Each write to a term, a membership, a side or a pair is followed by settling that row's pairs, unless the write fails. To settle a pair is to work out again when it lapses. Only src/register.stet can write those tables, which the compiler checks | That settling finds the right pairs, and stores their lapses. A new way to write in that module needs a claim of its own, and nothing settles the pairs after another program's write |
| `POST /leaves` saves a request as granted exactly if it was found safe. Every vote that was loaded is weighed. No route can have `leaves.insert` add a granted leave unless it was found safe in the same transaction, after any other leave that the route added | That every vote on its days is loaded, that each is weighed with its stored day, margin and instructions, and requests that arrive together. The proof wouldn't cover a second insert statement in src/leaves.stet |
| `PATCH /leaves/:id` gives the leave that it found, with only its last day changed. It succeeds in extending a granted one only if the added days were found safe for its member | That this is the leave that's stored, that a safe extension is accepted, which code a refusal has and that it's rolled back, and requests that arrive together. A new way to extend a leave needs a claim of its own, since the database doesn't check margins |
| A grant that names a last day only succeeds with a leave that ends on it | Reading that day from the body, that this is the leave that's stored, that the right day is accepted, and which code a refusal has |
| The routes write nothing but in a transaction that has admitted a clerk, a whip, the admin or a token's issuer. On a route that writes, admitting any of them waits for the turn | That the turn keeps every other write out, on every server, and that nothing stalls |
| Every route but `GET /healthz` asks for a token, and those under `/accounts` are for whips, as are those that add a recall or remove one by its id | Whose a token is, which role counts as a whip's, and that only a whip decides or protects leave |
| The check for adding or closing an account passes just account 1. The check for issuing a token passes just account 1, or a whip who asks for their own. Neither refuses them, unless waiting for the turn fails | That each route makes the right check, and that the token is stored for the account that was checked |

**Checked by the database on every write:**
- A member is in one pair at a time, going by the stored lapses.
- A seat has one holder at a time, and a member one seat.
- No token is stored for the admin, whose only one is ADMIN_TOKEN.
- A closed account has no token, and is never reopened. The admin's is never closed.
- Every ballot is from a seated member, and none is on a suspension's second day or later.
- A member's pending and granted leaves never overlap.
- Only a pending or a granted leave's last day moves later, and a granted one's never over a held
  vote.
- A leave that wasn't granted when it was added can only be granted while it's pending, and in the
  name of a whip.
- A member has at most one recall for a vote. Its leave is their own, is granted, isn't protected,
  and covers the vote's day.

**Also only tested:** finding broken pairs, choosing the votes in a member's record, refusing a pair
whose members aren't seated, keeping a held vote fixed, and ending a token when it's replaced. For
recalls, so are marking who is suggested, recalling only a plan's candidates, removing a recall at
the right times, keeping it when its leave is extended, and `has_voted`.
- src/model.tests compares the server with a day-by-day model on 64 random histories, of six members
  and five seats over four days. They use every route that writes a term, membership, side,
  suspension, pair, leave, recall, vote or result.
- src/main.tests tries every route as a whip, a clerk and a stranger, and searches for a 500.
- test/full_house.py races two built servers, for leave and extensions in a chamber of 650 seats,
  for a token as its account is closed, and for a recall as its leave is protected.
- test/clashes.py sends bursts of writes that clash to one built server and to two. Where only one
  can succeed, it checks every answer. In random bursts, it only checks for a 5xx. It allows no
  deadlock.
- test/long_history.py reads every page of the broken pairs, votes, pairs, loyalty and one member's
  votes, for five and ten years of a chamber of 650. The rows that each reads may only grow in step.
