# Devices Left in Boxes
An HTTP service that decides when an old server credential can be retired, given devices that still
need a chain of updates before they trust the new one. Engineers record credentials, firmware,
upgrades and production batches. The service finds each batch's path to current firmware on any
date, refuses retirements that would strand supported units, and reports what a revocation cuts off.
SPEC.md is the brief, and NOTES.md has the decisions that it left open.

## Running it
Build it with `stet build`, and give it a `name:token` pair for each engineer, with commas between
them. They all share one maker's records.

    TOKENS=ann:[REDACTED] tmp/main

It listens on 127.0.0.1:8080 and saves in data/. HOST, PORT and DATA change those, and HOSTS lists
the names that it answers to. Allow it 1 GB of memory if you expect to fill its quotas.

    api() { curl -s -X "$1" "127.0.0.1:8080$2" -H 'Authorization: Bearer [REDACTED]' ${3:+--json "$3"}; echo; }
    api POST /credentials '{"name":"root-2015","endpoint":"old.example.com","valid_from":"2015-01-01","expires_on":"2045-01-01"}'
    api POST /credentials '{"name":"root-2024","endpoint":"new.example.com","valid_from":"2024-01-01","expires_on":"2054-01-01"}'
    api PUT /firmware/cam-1.0 '{"product":"cam","released_on":"2018-01-01","trusts":["root-2015"]}'
    api PUT /firmware/cam-2.0 '{"product":"cam","released_on":"2025-01-01","trusts":["root-2024"]}'
    api POST /upgrades '{"from":"cam-1.0","to":"cam-2.0","credential":"root-2015"}'
    api PUT /batches/lot-7 '{"firmware":"cam-1.0","units":4000,"supported_through":"2035-12-31"}'

    api GET '/batches/lot-7/path?on=2030-01-01'                      # one step, at old.example.com
    api PUT /credentials/root-2015/retirement '{"on":"2033-01-01"}'  # refused: it strands 4,000 units
    api GET /endpoints                                               # keep both open through 2035-12-31
    api PUT /credentials/root-2015/retirement '{"on":"2036-01-01"}'  # accepted
    api POST /credentials/root-2015/revocation                       # cuts off lot-7 today

## Routes
Dates are days in UTC, and `?on=` is today if it's left out. A credential is valid from `valid_from`
up to the day before it expires, is retired or is revoked. Support includes `supported_through`.

| Route | What it does |
|-|-|
| `POST /credentials` | Records a credential, and the endpoint that presents it |
| `PUT /firmware/:name` | Records or corrects a version. With `"is_bridge":true` it's only a step on the way, and never current |
| `POST /upgrades` | Records an upgrade, once for each credential that it's served under |
| `PUT /batches/:name` | Records or corrects a batch |
| `GET /credentials`, `/firmware`, `/upgrades`, `/batches` | Lists the records |
| `DELETE /credentials/:name`, `/firmware/:name`, `/batches/:name`, `/upgrades/:from/:to/:credential` | Removes a record that no other mentions |
| `GET /batches/:name/path?on=` | Gives a shortest path to current firmware, or null |
| `GET /stranded?on=` | Lists the batches that have no path, and counts their units |
| `GET /credentials/:name/impact?on=` | Tries a retirement out. It gives `is_allowed`, `earliest_allowed`, and the batches that are `stranded` or `at_risk`, each with its first such day |
| `PUT /credentials/:name/retirement` | Plans or moves a retirement, or answers 409 `still_needed` with its `impact` |
| `DELETE /credentials/:name/retirement` | Cancels one that hasn't taken effect |
| `GET /retirements` | Tests each pending plan against today's records |
| `GET /endpoints` | Gives each endpoint's `keep_open_through`, or null if it can close today. The dates are safe to follow all together |
| `POST /credentials/:name/revocation` | Revokes it today. It reports the batches that are `cut_off` now, and those `cut_off_later`, when their other way runs out |
| `GET /credentials/:name/revocation` | Gives that report again |

Every route but `GET /healthz` needs a token. An error has a code in `error`, and a `message`.

## What's proved
These hold for any fleet and any day, of the functions that work out the answers:
- Every step of a path is a recorded upgrade to released firmware, under a credential that's valid
  that day and trusted by the installed firmware. It ends at current firmware that can connect.
- A path is found whenever there is one.
- A retirement is allowed exactly when no batch is stranded or at risk from then through its last
  day of support. So an allowed one takes no path from a supported batch.
- A retirement's or a revocation's list has every batch that loses a path by it and no other, each
  with the first day that it does. A revoked credential is never valid again.
- Retiring a credential on its `earliest_allowed` day takes no path from a supported batch. Nor does
  retiring all of them together, each after its `needed_through` day in the endpoints' report.

## What's only tested, or checked as it runs
- Loading the stored records into those functions, saving what they decide, and making the replies
  are only tested. That includes counting units and grouping credentials by endpoint. The tests
  compare the server with a plain model that tries every day, in small random fleets.
- It's only tested that searches finish, that a path is a shortest one, that `earliest_allowed` is
  the first day that's accepted, and that no credential could go sooner given the others' dates.
- It's only tested that a revocation always goes through: at every quota, beside other requests, and
  across crashes. It does need room to work. With no memory or disk left it gets 503 or 507, saves
  nothing, and has to be sent again.
- It's only tested that strangers are kept out, and that acknowledged changes survive a crash.
- Every change is checked before it's saved: a new plan is safe, a revocation and its report are
  never undone, nor is a retirement that has taken effect, and every name that's mentioned exists.
