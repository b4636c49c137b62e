# Reviews

## 2027-01-09, at c164a51
Two bugs were found, neither of which loses data. "The ticket's records" are those under Cases in
the ticket "Retire a whole endpoint in one call" (b7d1275).

### Bugs, worst first
1. **Only `http` and `https` have a usual port, so the advice can close a host that's needed.**
   - Input: record `old` at `mqtts://old.example.com` and `spare` at `mqtts://old.example.com:8883`,
     both valid from 2015-01-01 and expiring on 2045-01-01. Firmware 1.0 (2018-01-01) trusts `old`.
     `lot-7` has 4,000 units on it, supported through 2035-12-31. Ask `GET /endpoints`, and retire
     `mqtts://old.example.com` on 2036-01-01.
   - Right answer: one endpoint, kept open through 2035-12-31, and plans for both credentials.
     NOTES.md takes endpoints as one if they only differ by "the usual port", and 8883 is that for
     `mqtts`. With `http://` and `:80` the program answers that way.
   - It did: listed two endpoints, and said that `mqtts://old.example.com:8883` can close today. That's
     the port that `lot-7` connects to, so following it breaks rule 6. The retirement got 200 with
     `["old"]`, and missed `spare`. Retiring the `:8883` spelling today got 200 too.
   - The same goes for `wss://old.example.com` and `wss://old.example.com:443`, and, against the rule
     on a final dot, for `10.0.0.1` and `10.0.0.1.`.
2. **An endpoint's refusal can name a credential that no batch needs, ahead of one that's needed.**
   - Input: to the ticket's records, add `backup` at `old.example.com` (2015-01-01 to 2045-01-01), and
     have 3.0 trust it as well as `new`. Retire `old.example.com` on 2030-01-01.
   - Right answer: 409 with the refusal that `old` gets for its own plan. The ticket gives the first
     by name of the credentials that have an error, and README.md "the first that a supported batch
     would need". `backup` stands in for nothing at that endpoint, and keeping it would save no unit.
     So this isn't the open question in NOTES.md, on credentials that are only needed between them.
   - It did: 409 with `"credential":"backup"`, `"is_allowed":false`, `earliest_allowed` 2036-01-01, and
     `lot-7` as `stranded`. Neither `old` nor `old-b` is mentioned. Yet `GET /endpoints` shows `backup`
     with `needed_through` null, and its own plan for that day gets 200 with nothing stranded. The
     call is rightly refused, and saves nothing.

### For the owner to decide
README.md or NOTES.md names each of these gaps. Each was tried, and could hurt.
1. **Should a retirement warn when it ends a rescue?** `lot-7` needs `old`, which expired last month,
   to get to firmware that trusts `new`. The forecast says that renewing `old` wins back all 3,279 of
   its lost days. But the advice closes both endpoints today, and retiring either today gets a plain
   200. The rescue is then empty, and the 4,000 supported units are lost for good. The rescue never
   listed `new`, so the warning in NOTES.md doesn't cover that one.
2. **Should the service know that an endpoint was closed?** A batch trusts `a` and `b`, at two
   endpoints. The advice closes `a` today. If that's done without retiring it, retiring `b` today gets
   200, for good, and the batch is left with only the closed endpoint.
3. **Should a unit that updated halfway be protected?** With upgrades from 1 to 2, 2 to 3 and 1 to 3,
   and a batch on 1, the only credential that 2 trusts can be retired today. A unit that took 2 while
   it was current, and went back in its box, is then stranded, and no report shows it.
4. **Should an endpoint's plans lapse together?** Retire the ticket's `old.example.com` for a day
   after `lot-7`'s support, and then record a supported batch on 2.0. On the day `old-b` lapses, so the
   host has to stay, but `old` is retired for good.
5. **Should a refusal's `earliest_allowed` be for the whole endpoint?** To the ticket's records, add a
   batch on 2.0 that's supported through 2040-12-31. Retiring `old.example.com` on 2030-01-01 is
   refused with 2036-01-01, and leaves that batch out. On 2036-01-01 it's refused with 2041-01-01.
6. **Should a revocation hold if the clock is set back?** Ten days back, `lot-7`'s path for today
   goes through the revoked credential again.
7. **May a revocation wait for the day's verdicts?** With 100 plans due on a fleet that's made to be
   slow, one took 23 s. On an ordinary fleet with 20,000 batches it took 1.2 s.

At the quota of 100, a revoked credential's replacement gets 409. The owner has already accepted that.

### What was tried, and held
- About 5,600 small random fleets on the built server, against a new model that tries every day. It
  compared plans, endpoints' retirements, lapses, revocations, renewals, stranded batches, the
  forecast and the rescue. Retiring the endpoints as advised, in any order, was always accepted.
  To let days pass, the first half of each run used a copy whose date was ten days behind.
- Odd endpoints, dates from 0000 to 9999, unknown and repeated fields and parameters, reused
  idempotency keys, and revocations with odd headers and bodies. Nothing panicked.
- Every route with no token or a wrong one, and 300 races between endpoints that stand in for each
  other. Just one of each pair was accepted.
- 40 kills while 100 plans were being moved at once. Each left all or none, and lost nothing that
  was acknowledged. A second server on the same data, and one whose journal was cut short, didn't start.
- Two slow fleets with every quota full, and an ordinary one with 20,000 batches, each with all 100
  credentials at one endpoint. Apart from the wait above, no request that was timed took over 1.2 s,
  and the server stayed under 65 MB.

## 2027-01-09, at 1d11719
This review looked where the one above didn't. It found two more bugs, neither of which loses data.
The code hasn't changed, so the bugs and gaps above still stand. Days were made to pass by moving the
clock that the built server sees.

### Bugs, worst first
1. **An endpoint with a mistyped `https://` is accepted, and all such hosts become one called `https`.**
   - Input: record `old` at `https:/old.example.com/fw` and `other` at `https:/other.example.com`,
     each with one slash, and `spare` at `old.example.com`. All are valid from 2015-01-01 and expire
     on 2045-01-01. Firmware 1.0 (2018-01-01) trusts `old`, and `lot-7` has 4,000 units on it,
     supported through 2035-12-31. Ask `GET /endpoints`, and retire `https:/old.example.com/fw` on
     2036-01-01.
   - Right answer: 400 when `old` is recorded, since the server's own message says that an endpoint
     "must be a host name", and it can't be edited later. Or else it's taken as `old.example.com`.
     Either way that host isn't advised to close (rule 6), and `other` gets no plan (rule 16).
   - It did: 201 for each. The advice said that `old.example.com` can close today, and listed `old` and
     `other` under `https`. The retirement got 200 with `["old","other"]`. Retiring
     `https:/never.example.com`, which no credential has, got 200 too, and moved both plans.
   - `https//c.example.com` is also listed under `https`. And `192.168.001.010`,
     `https://192.168.001.010` and `192.168.001.010:443` are listed as three endpoints, though
     NOTES.md takes those spellings as one.
2. **Late renewals from years ago slow every answer, until plans and the advice fail.**
   - Input: 100 credentials, each renewed a day late every 30 days for five years, which leaves each
     with 60 past `outages`. Renew the i-th to expire in 2,000 + i days. Then add the tests' slow fleet:
     1,000 versions, each of its own product, the i-th released in 10 + i days, all trusting only the
     last credential. One batch is enough. Plan the first credential's retirement, and ask
     `GET /endpoints`.
   - Right answer: 200 for both, as without the outages, when they take 1 s and 40 to 50 s. It's all
     within the quotas, nothing trusts that credential, and no outage touches the days in question.
   - It did: 422 `over_cpu` for the plan, and 504 after 120 s for the advice. Outages can't be removed,
     so it doesn't pass. A plan for tomorrow already got 422 with 24 outages each. With 60, and 98
     plans due, a revocation waited 87 s, where NOTES.md says about 30 s. Revocations did always go
     through, though one took 55 s by itself with 520 outages each.
   - It took that slow fleet to get an error. On an ordinary one (50 products with 20 releases each,
     4 of them still to come, and 20,000 batches) the advice took 4 s with no outages, 16 s with 60
     each, and 58 s with 312 each, which is six years of weekly ones.

### For the owner to decide
Each was tried, and could hurt. README.md or NOTES.md gives the rule behind all but the last.
1. **Should a batch's name be able to move to another product?** `lot-7` has 4,000 cameras. Someone
   records another product's `lot-7`, and gets 200, as for a correction. The cameras are gone from the
   records, and retiring their credential today, refused a moment before, gets 200 and is final. The
   same slip with a firmware's name gets 409 `name_taken`.
2. **Should a mistyped renewal be correctable?** A batch that's supported through 2035 trusts `a` and
   `b`. Renew `a` to 2301-01-01, meaning 2031-01-01. Sending the right date gets 422. `b` may now be
   retired today, and once it is, a plan that ends `a` on the right date gets 409. The forecast stays
   empty, though the batch will lose five years. To mend the date, every trust and upgrade that
   mentions `a` has to be removed, and `a` recorded again.
3. **Should a revocation say that it ends a rescue?** `lot-7`'s only credential expired last month, and
   renewing it would win back all 3,279 lost days. Revoking it reports nothing in any list, and the
   4,000 supported units are then lost for good. Gap 1 above is the same for retirements.
4. **Should one run with the clock ahead be final?** Plan `old` for 2036-01-01, start the server once
   in 2037, and set the clock right. Extend `lot-7`'s support through 2040. The plan shows as pending
   and unsafe, but moving or canceling it gets 409. On its day it doesn't lapse, and strands 4,000
   supported units. A renewal made during such a run can also save an outage for years to come, which
   no rescue wins back.
5. **Should a `GET` with a body be refused?** `GET /stranded` with the body `{"on":"2060-01-01"}`, sent
   as the README's `api` sends a plan's date, gets 200 with nothing stranded. That's today's answer,
   and it has no date to show so. With `?on=2060-01-01` it's 4,000 units.

### What was tried, and held
- Data written by three earlier releases (edeeba6, 98e7c34 and 4104f44) and killed. Plans, reports and
  a repeated write carried over, and unsafe plans lapsed later. Going back was refused.
- A plan's day on a running server, on one core and on four: a kill and a stop while 40 plans were
  being judged, and then 700 callers waiting, with repeated writes and a revocation whose caller hung
  up. All were served, the revocation was saved, and just the unsafe plan lapsed.
- 100 revocations, each reporting 40,000 rows, within the README's 1 GB. It peaked at about 700 MB, and
  restarted in about 1 s. A revocation behind 32 forecasts took under 2 s.
- A disk that took no writes on a plan's day gave 507, and recovered without a restart.
- A data folder that was reached through a link, removed in use, or swapped in use. Writes then got
  503, though after the swap one was still saved to the folder that had been moved away.
  `GET /healthz` said `ok` all the while.
- Odd but allowed names in paths, misspelled queries, and strangers announcing huge revocation bodies.
