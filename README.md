# Devices Left in Boxes
A device can sit in a warehouse for years, and wake up trusting only credentials that its maker has
since replaced. It then needs a chain of updates before it trusts the new ones. This HTTP service
tells the maker's engineers when an old server credential can be retired without stranding such
devices.

Engineers record their credentials, firmware, upgrades and production batches. The service then
refuses a retirement that would strand units which are still under support, says how long each
endpoint has to stay open, and reports what an emergency revocation cuts off. It also forecasts which
promises of support will break. SPEC.md is the brief, and NOTES.md lists the rules that must always
hold and some finer ones.

## Running it
Build the service, and start it with a `name:token` pair for each engineer, with commas between the
pairs. All of the engineers share the same records.

    stet build
    TOKENS=ann:[REDACTED] tmp/main

It listens on 127.0.0.1:8080 and saves in data/. HOST, PORT and DATA change those, and HOSTS lists
the names that it answers to. Allow it 1 GB of memory if you expect to fill its quotas.

In another terminal, record a camera whose old firmware has to upgrade under an old credential, and
find out when that credential can go.

    api() { curl -s -X "$1" "127.0.0.1:8080$2" -H 'Authorization: Bearer [REDACTED]' ${3:+--json "$3"}; echo; }
    api POST /credentials '{"name":"root-2015","endpoint":"old.example.com","valid_from":"2015-01-01","expires_on":"2045-01-01"}'
    api POST /credentials '{"name":"root-2024","endpoint":"new.example.com","valid_from":"2024-01-01","expires_on":"2054-01-01"}'
    api PUT /firmware/cam-1.0 '{"product":"cam","released_on":"2018-01-01","trusts":["root-2015"]}'
    api PUT /firmware/cam-2.0 '{"product":"cam","released_on":"2025-01-01","trusts":["root-2024"]}'
    api POST /upgrades '{"from":"cam-1.0","to":"cam-2.0","credential":"root-2015"}'
    api PUT /batches/lot-7 '{"firmware":"cam-1.0","units":4000,"supported_through":"2035-12-31"}'

    api GET '/batches/lot-7/path?on=2030-01-01'                      # one step, at old.example.com
    api PUT /credentials/root-2015/retirement '{"on":"2033-01-01"}'  # refused: it strands 4,000 units
    api GET /endpoints                                               # keep both open through 2035-12-31
    api PUT /credentials/root-2015/retirement '{"on":"2036-01-01"}'  # accepted
    api POST /credentials/root-2015/revocation                       # cuts off lot-7 today

## How it decides
### The records
- A **credential** is a certificate or a key that a server presents to devices at an **endpoint**.
  It's valid from `valid_from` through the day before it expires, is retired or is revoked.
- A **firmware version** belongs to a product, has a release date, and trusts some credentials. On
  any day, a product's **current firmware** is its latest release. A version that's marked as a
  **bridge** is only a step on the way to another, and is never current.
- An **upgrade** takes a device from one version to another, and is served under a credential.
- A **batch** is a number of units that shipped with the same version. It's under support up to and
  including its `supported_through` date.

All dates are days in UTC.

### Paths
A batch's **path** on a day is a chain of upgrades from the version that it shipped with to current
firmware. Each step needs a credential that's valid that day and that the installed version trusts.
Current firmware has to trust a valid credential too, even for a device that already runs it. A batch
that has no path is **stranded**.

### Renewals
A **renewal** records a later expiry for a credential that isn't retired or revoked. If the
credential had already expired, it's valid again from the day of the renewal. The days between are
added to its `outages`, and it stays invalid on those. A renewal is a fact, so it's accepted whatever
it means for the retirements that are planned, and it changes none of them, nor any report.

### Retiring a credential
To retire a credential, an engineer makes a **plan**, which gives the day that it will stop being
valid. The plan is **pending** until that day, and can be moved or canceled until then. It's **safe**
if, from its day on, it would neither strand a batch that's under support nor put one at risk. A new
plan is refused unless it's safe.

A batch is **at risk** if it has no path on a day anyway, but might need the credential to get one.
That's so if, with every pending plan canceled, the credential is valid that day, and one of these
holds:
- The batch could get to a version that trusts the credential.
- The batch's firmware can still connect, and a version of its product that's no older, bridge or
  not, trusts the credential.

On a day of its support, such a batch is also at risk if the retirement would strand it or put it at
risk once every credential that isn't retired or revoked had been renewed as far as can be. Other
pending plans stay in place for that test. So a credential may be needed even after it has expired.

Later records can make a pending plan unsafe. A plan takes effect only if `GET /retirements` would
have shown it as safe at the last moment before its day, even if the server was stopped then. One
day's plans are all judged on that same moment. An unsafe plan **lapses**, which leaves the
credential valid and with no plan. The lapse is listed until the credential gets a new plan, is
revoked or removed, or has its retirement deleted.

### Revoking a credential
A **revocation** is for an emergency. It ends the credential today, whatever that strands, and saves
a report. The report lists the batches that are `cut_off` now, and those that are `cut_off_later`,
when their other way runs out. Its `at_risk` has the batches that a retirement for today would have
put at risk, and is empty if the credential was already retired.

### Endpoints
An endpoint is written as an optional `scheme://`, a host, an optional `:port` from 1 to 65535, and
an optional path. A host is nonempty labels with dots between them, and perhaps a final dot. The known
schemes are `https` and `wss` (port 443, as with no scheme), `http` and `ws` (80), `mqtt` (1883),
`mqtts` (8883), `coap` (5683) and `coaps` (5684). A host can't be the name of one, and any other scheme
needs a port. Anything else gets 400, in a new credential or an endpoint's retirement.

Two spellings are the same endpoint if they have the same host and port, whatever the scheme or the
path. `GET /endpoints` and an endpoint's retirement list it as `host` if the port is 443, and
otherwise as `host:port`, without a final dot. Other replies show it as it was written.

`GET /endpoints` gives the **advice**, which is the last day that each endpoint has to stay open, and
the last day that each of its credentials is needed. The dates are safe to follow all together.

An **endpoint's retirement** plans all of its credentials for one day, or none of them. It leaves
alone those that are retired or revoked, and gives each of the others an ordinary plan, in place of
any plan or lapse. The plans are judged together, so two credentials that stand in for each other
can't both go. If they're refused, the answer is the refusal of the first credential by name whose own
plan for that day would be refused. If there's no such credential, it names the first that a supported
batch would need once they'd all gone, and lists the batches that the whole call would strand or put
at risk.

### The forecast and the rescue
A batch's **lost days** are those from today through its last day of support on which it has no path,
with every pending plan in place. The **forecast** lists the batches that have any. For one batch, it
gives them as **gaps**, each of which is a longest run of lost days with one cause. The cause is the
first of these that applies:
- `no_release` means that its product has no current firmware.
- `cannot_connect` means that its firmware trusts no valid credential.
- `current_cannot_connect` means that current firmware trusts none.
- `no_chain` means that no chain of upgrades gets it there.

The **rescue** is the forecast's list of renewals and changed plans that would win back every lost day
that can be won back. It lists, by name, each `credential` that has to stay valid `through` a later
day than it will. `renew` says that it expires by then, and `replan` says that it has a pending plan by
then. `units` counts the units that would lose a day if that entry alone weren't followed. Where
there's a choice, the credential with the earliest `valid_from`, and then the first by name, ends as
soon as it can.

## Routes
Every route but `GET /healthz` needs a token. An error has a code in `error`, and a `message`. If
`?on=` is left out, it's today. A query parameter that a route doesn't take, or an empty `on`, gets 400
with its name in `field`, and changes nothing. `GET /healthz` and making a revocation are exempt from
that.

| Route | What it does |
|-|-|
| `POST /credentials` | Records a credential, and the endpoint that presents it |
| `POST /credentials/:name/renewal` | Records a later `expires_on`, and gives the credential. One that's retired or revoked gets 409 `already_withdrawn`. A date that's before its expiry, or isn't after today, gets 422 `not_later` |
| `PUT /firmware/:name` | Records or corrects a version. A bridge has `"is_bridge":true` |
| `POST /upgrades` | Records an upgrade, once for each credential that it's served under |
| `PUT /batches/:name` | Records or corrects a batch. If another product's batch has the name, it gets 409 `name_taken`, until that one is removed |
| `GET /credentials`, `/firmware`, `/upgrades`, `/batches` | Lists the records |
| `DELETE /credentials/:name`, `/firmware/:name`, `/batches/:name`, `/upgrades/:from/:to/:credential` | Removes a record that no other mentions |
| `GET /batches/:name/path?on=` | Gives a shortest path, or null |
| `GET /stranded?on=` | Lists the batches that have no path, and counts their units |
| `GET /credentials/:name/impact?on=` | Tries a retirement out. It gives `is_allowed`, `earliest_allowed`, and the batches that are `stranded` or `at_risk`, each with its first such day |
| `PUT /credentials/:name/retirement` | Makes or moves a plan, or answers 409 `still_needed` with its `impact` |
| `DELETE /credentials/:name/retirement` | Cancels a plan that hasn't taken effect, or clears one that lapsed |
| `GET /retirements` | Says whether each pending plan is still safe, and lists those that have `lapsed` |
| `GET /endpoints` | Gives each endpoint's `keep_open_through`, or null if it can close today, and each credential's `needed_through` |
| `POST /endpoints/retirement` | Retires the `endpoint`, in any of its spellings, on the day `on`. It gives the `endpoint` as it's listed, `on`, and the sorted names of the `credentials`. An endpoint with no credential gets 404, one with none left to plan gets 409 `already_withdrawn`, and one that's needed gets 409 `still_needed` |
| `POST /credentials/:name/revocation` | Revokes the credential, and gives the report |
| `GET /credentials/:name/revocation` | Gives that report again. `at_risk` is null in one from before that list was kept |
| `GET /forecast` | Lists the `batches` that will lose days, soonest first, with their total `units` and the `rescue`. Each has its first lost day in `from`, and counts its `days` and `days_after_rescue` |
| `GET /batches/:name/forecast` | Gives a batch's `gaps`, each with `from`, `through` and a `cause` |

## Limits
### What to watch for
- **The quotas** are 100 credentials, 1,000 firmware versions, 5,000 upgrades and 20,000 batches, and
  one more gets 409. Retired and revoked credentials count and can't be removed, so at the quota a
  revoked credential's replacement can't be recorded.
- **A body that's sent with a GET or a DELETE is ignored.** So put a question's date in `?on=`, or
  you'll get today's answer.
- **An expiry or a renewal that's mistyped too late can't be corrected,** and the forecast then misses
  the days that will really be lost. To get out of that, delete the credential's upgrades, take it out
  of each version's `trusts`, and delete it. Then record it again with the right date, and put the
  trusts and upgrades back. It loses its outages and any plan. Do all of that at one time, since other
  plans are judged on the records as they stand.
- **An endpoint's refusal gives one credential's `earliest_allowed`.** The call may be refused again
  for that day, because another of its credentials is needed for longer.
- **An endpoint's plans lapse one by one,** so one of its credentials may be retired for good while
  another stays.
- **The records don't show that an endpoint was closed.** Plans are judged as if it were open, so
  retire its credentials before you close it.
- **Nor do they show that a unit updated halfway** and went back in its box. A path always starts from
  the version that the batch shipped with.
- **Two names for one machine are two endpoints,** such as its address and its host name. The advice
  may close one while the other is needed, and retiring one misses the other's credentials. So write
  each host in one way.
- **The service goes by the machine's clock.** If that's set back to before a revocation or a
  retirement, the credential is valid again for those days, though it can't be planned, renewed or
  removed. Such a retirement shows as pending, and can be tried out, but can't be moved or canceled. If
  the clock runs ahead, plans are judged early, and those that take effect are final.

### Speed
These times were measured on four cores, with every quota full and fleets that were made to be slow.
- Most requests took under a second, including the forecast, a plan and a revocation. An endpoint's
  retirement of 100 credentials took about 2 s.
- The advice, `GET /retirements` and an endpoint's refusal each took up to about 15 s. No change waits
  while a refusal is explained. Those three and the forecast are stopped after 120 s.
- Many past outages slow the answers. With 60 for each of 100 credentials, the advice takes about
  twice as long, where an earlier release took about four times as long.
- Once a plan's day has come, changes and questions about credentials or paths wait until that day's
  plans are judged. Even a revocation waits. With 100 plans due, that took up to about 20 s.

## What's proved
`stet prove` checks the proofs, and `stet test --scripts` runs the tests.

These are proved of the functions that work out each reply, for any records and any day. They're
about paths through the stored records, as src/on_record.stet defines them. "Where the proofs stop",
below, lists what they leave out.
- **Paths.** Every step is a recorded upgrade to released firmware, under a credential that's valid
  that day and trusted by the installed firmware. The path ends at current firmware of the same
  product, which can connect. One is found whenever there is one, and none is shorter.
- **Stranded units.** `GET /stranded` lists the batches that have no path, and counts each unit once.
- **Retirements.** One is allowed exactly when, from its day on, no supported batch would lose its
  path by it or be `at_risk`. `earliest_allowed` is the first day, from today on, for which it's
  allowed. One that's allowed takes no path from a supported batch, even if other pending plans are
  canceled or lapse. Nor does it take a day that renewals and canceled plans could have won back.
- **An endpoint's retirement.** It plans and lists all of the endpoint's credentials that aren't
  retired or revoked, or changes nothing. It changes no other credential. It gets `still_needed`
  exactly when retiring them all would take a path from a supported batch, or leave one `at_risk` for
  any of them, from that day on. When it's accepted, each of its plans is safe with the others in
  place, and together they take no day that a rescue could have won back. If it's refused, and any of
  their own plans would be, its `impact` is that of the first such in the list.
- **Pending plans.** `GET /retirements` lists them all, and `is_safe` is the verdict that a new plan
  for that day would get. If they're all safe, then together they take no path from a supported batch.
- **A plan's day.** Of a day's plans, those that were unsafe the day before lapse, and the others
  become final. Telling which plans are due, and judging them on the right day and records, is only
  tested.
- **Reports.** The batches that a credential's `impact` lists as `stranded`, or a revocation as cut
  off, are exactly those that lose a path by it. Each is listed once, with the first day that it does.
  They suppose that this credential had no pending plan, and that all other plans stand. The totals
  are the sums of those rows.
- **Revocations.** Nothing that one cuts off can get it refused. The credential isn't valid from that
  day on. The batches at risk are those that a retirement for today would have listed. Saving that
  list with the report is only tested.
- **Closing endpoints.** Closing them all, each after its `keep_open_through`, takes no path from a
  supported batch, nor a day that renewals could have won back. That holds if the pending plans are
  canceled, or if they're all safe and still stand. It's also safe to retire each credential after
  its last need, in place of its plan. Showing that day as `needed_through` is only tested.
- **The forecast.** It lists a batch exactly when it has no path on some remaining day of its
  support. A row has the first such day and their number, and `units` is the rows' sum. A batch's
  gaps cover just those days.
- **The rescue.** Following it takes no path from a supported batch, and wins back every day that
  any renewals and canceled plans could. No entry could be dropped or end a day sooner, the others
  staying, and none is retired or revoked. That it overlooks no credential that could still be
  renewed is only tested.
- **Renewals.** One is saved exactly when the credential isn't retired or revoked, and the date is
  after today and no earlier than its expiry. It changes only that expiry and the outages, and from
  today on the credential goes by the new expiry.
- **Days.** From 1970 through 9999, a day runs from midnight to midnight in UTC.
- **The searches come to an end,** for a path, a retirement, a revocation, the advice, a batch's gaps
  and the rescue's dates.

These are proved of every route, including any that's added later. All but the last are also
checked before each change is saved.
- No change that makes or moves a plan takes a path from a supported batch.
- A revocation and its report are never undone, nor is a retirement that's saved as having taken
  effect.
- No change to an expiry changes a path on an earlier day, or is made to a credential that's retired
  or revoked.
- From the day of a plan until its verdict is saved, no record changes, except that plans lapse.
- A lapse is no longer listed once its credential is removed, or changed other than by a renewal.
- Every name that a record mentions exists.
- A version or a batch never moves to another product, and an upgrade stays within one.
- Every route but `GET /healthz` is one that requires signing in.

### Where the proofs stop
- They take the store's word for what its tables do, and assume that only this program wrote its files.
- They're about calls that return, and don't rule out a panic, or running out of memory or time.
- They take the program's word for which spellings are the same endpoint, which is only tested.
- They take the records and the clock as true, so they don't cover what "Limits" says of those.
- They only protect paths that the records show. A batch that has none, as when an upgrade isn't
  entered yet, only holds back a retirement, or shows in a revocation's report, if it's at risk.
- They suppose that any credential which isn't retired or revoked can be renewed. If one can't be, as
  when its key is lost, revoke it, or it may count as a stand-in for one that could.
- The advice isn't proved safe while an unsafe plan stands.

## What's only tested, or checked as it runs
The tests compare the server with a plain model that tries every day, in small random fleets whose
credentials may share endpoints. Between plans, renewals and revocations it adds, corrects and removes
records, cuts the power, and lets days pass with the server up or down. These are only tested:
- What lies around the proved functions: reading a request, passing on today's date, saving a
  record as it was sent, and sending the answer as JSON with the right status.
- That every route refuses a query parameter that it doesn't take.
- That every answer on a plan's day has its verdict, even across crashes or a slow disk, and that
  retirements from before plans were judged stay in effect.
- That valid records are accepted, and that a plan can be canceled until it takes effect.
- That the advice keeps nothing open for longer than its credentials are needed, and that no
  credential could go sooner given the others' dates. A whole endpoint sometimes could, as
  NOTES.md says.
- A gap's cause, that each gap is as long as it can be, and the order of the forecast's lists, with
  each batch in it once.
- Which credential the rescue picks where there's a choice, an entry's `renew`, `replan` and `units`,
  and that `days_after_rescue` is counted with that rescue in place.
- How a credential's outages are split into runs and shown.
- Which spellings are well formed, which are the same endpoint, and which credentials are listed
  under each.
- That an endpoint's retirement lists its credentials by name, which of the other errors it gets,
  and the `impact` of its refusal when they're only needed between them.
- `under_support` and `supported_units` in `GET /stranded`, and `under_support` beside a path.
- That a revocation always goes through: at every quota, behind a queue of other changes, and across
  crashes. It does need room to work. With no memory or disk left it gets 503 or 507, saves nothing,
  and has to be sent again.
- That a wrong token is refused, and that acknowledged changes survive a crash.

These are checked before each change is saved, and aren't proved of every route: the quotas, one
release a day for a product, and that a new plan isn't backdated and puts no supported batch at risk.
