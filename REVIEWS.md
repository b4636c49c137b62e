# Reviews

## 2027-01-09, at c164a51
Two bugs were found, neither of which loses data. "The ticket's records" are those under Cases in
the ticket "Retire a whole endpoint in one call" (b7d1275).

### Bugs, worst first
1. **Only `http` and `https` have a usual port, so the advice can close a host that's needed.**
   - Input: record `old` at `mqtts://old.example.com` and `spare` at `mqtts://old.example.com:8883`,
     both valid from 2015-01-01 and expiring on 2045-01-01. Firmware 1.0 (2018-01-01) trusts `old`.
     `lot-7` has 4,000 units on it, supported through 2035-12-31. Ask `GET /endpoints`, and retire
     `mqtts://old.example.com` on 2036-01-01.
   - Right answer: one endpoint, kept open through 2035-12-31, and plans for both credentials.
     NOTES.md takes endpoints as one if they only differ by "the usual port", and 8883 is that for
     `mqtts`. With `http://` and `:80` the program answers that way.
   - It did: listed two endpoints, and said that `mqtts://old.example.com:8883` can close today. That's
     the port that `lot-7` connects to, so following it breaks rule 6. The retirement got 200 with
     `["old"]`, and missed `spare`. Retiring the `:8883` spelling today got 200 too.
   - The same goes for `wss://old.example.com` and `wss://old.example.com:443`, and, against the rule
     on a final dot, for `10.0.0.1` and `10.0.0.1.`.
2. **An endpoint's refusal can name a credential that no batch needs, ahead of one that's needed.**
   - Input: to the ticket's records, add `backup` at `old.example.com` (2015-01-01 to 2045-01-01), and
     have 3.0 trust it as well as `new`. Retire `old.example.com` on 2030-01-01.
   - Right answer: 409 with the refusal that `old` gets for its own plan. The ticket gives the first
     by name of the credentials that have an error, and README.md "the first that a supported batch
     would need". `backup` stands in for nothing at that endpoint, and keeping it would save no unit.
     So this isn't the open question in NOTES.md, on credentials that are only needed between them.
   - It did: 409 with `"credential":"backup"`, `"is_allowed":false`, `earliest_allowed` 2036-01-01, and
     `lot-7` as `stranded`. Neither `old` nor `old-b` is mentioned. Yet `GET /endpoints` shows `backup`
     with `needed_through` null, and its own plan for that day gets 200 with nothing stranded. The
     call is rightly refused, and saves nothing.

### For the owner to decide
README.md or NOTES.md names each of these gaps. Each was tried, and could hurt.
1. **Should a retirement warn when it ends a rescue?** `lot-7` needs `old`, which expired last month,
   to get to firmware that trusts `new`. The forecast says that renewing `old` wins back all 3,279 of
   its lost days. But the advice closes both endpoints today, and retiring either today gets a plain
   200. The rescue is then empty, and the 4,000 supported units are lost for good. The rescue never
   listed `new`, so the warning in NOTES.md doesn't cover that one.
2. **Should the service know that an endpoint was closed?** A batch trusts `a` and `b`, at two
   endpoints. The advice closes `a` today. If that's done without retiring it, retiring `b` today gets
   200, for good, and the batch is left with only the closed endpoint.
3. **Should a unit that updated halfway be protected?** With upgrades from 1 to 2, 2 to 3 and 1 to 3,
   and a batch on 1, the only credential that 2 trusts can be retired today. A unit that took 2 while
   it was current, and went back in its box, is then stranded, and no report shows it.
4. **Should an endpoint's plans lapse together?** Retire the ticket's `old.example.com` for a day
   after `lot-7`'s support, and then record a supported batch on 2.0. On the day `old-b` lapses, so the
   host has to stay, but `old` is retired for good.
5. **Should a refusal's `earliest_allowed` be for the whole endpoint?** To the ticket's records, add a
   batch on 2.0 that's supported through 2040-12-31. Retiring `old.example.com` on 2030-01-01 is
   refused with 2036-01-01, and leaves that batch out. On 2036-01-01 it's refused with 2041-01-01.
6. **Should a revocation hold if the clock is set back?** Ten days back, `lot-7`'s path for today
   goes through the revoked credential again.
7. **May a revocation wait for the day's verdicts?** With 100 plans due on a fleet that's made to be
   slow, one took 23 s. On an ordinary fleet with 20,000 batches it took 1.2 s.

At the quota of 100, a revoked credential's replacement gets 409. The owner has already accepted that.

### What was tried, and held
- About 5,600 small random fleets on the built server, against a new model that tries every day. It
  compared plans, endpoints' retirements, lapses, revocations, renewals, stranded batches, the
  forecast and the rescue. Retiring the endpoints as advised, in any order, was always accepted.
  To let days pass, the first half of each run used a copy whose date was ten days behind.
- Odd endpoints, dates from 0000 to 9999, unknown and repeated fields and parameters, reused
  idempotency keys, and revocations with odd headers and bodies. Nothing panicked.
- Every route with no token or a wrong one, and 300 races between endpoints that stand in for each
  other. Just one of each pair was accepted.
- 40 kills while 100 plans were being moved at once. Each left all or none, and lost nothing that
  was acknowledged. A second server on the same data, and one whose journal was cut short, didn't start.
- Two slow fleets with every quota full, and an ordinary one with 20,000 batches, each with all 100
  credentials at one endpoint. Apart from the wait above, no request that was timed took over 1.2 s,
  and the server stayed under 65 MB.
