# Notes

## Rules that must always hold
1. Every step of a path uses a credential that's valid that day and that the installed firmware
   trusts, and the path ends at current firmware.
2. A batch is called stranded on a day only if it has no path at all. The forecast lists it exactly
   when that's so on some remaining day of its support.
3. No retirement, and no closing of endpoints as advised, strands a batch on any day of its support,
   or costs it a day that the rescue could have won back. A plan that would is refused, whatever
   becomes of the other pending plans, and an endpoint's plans are judged together. The advice is
   safe whether the pending plans are canceled, or are all safe and still stand.
4. A pending plan shows as safe just if a new plan for that day would be accepted. It takes effect
   only if it was safe at the last moment before its day, in UTC, and otherwise it lapses. No later
   record changes either outcome.
5. An endpoint's retirement plans all of its credentials that aren't retired or revoked, and no
   other credential, or it changes nothing.
6. Two well-formed spellings are one endpoint exactly when they have the same host and port.
7. An emergency revocation always goes through. It reports exactly the batches that it cuts off or
   puts at risk, each once in a list, and the report never changes.
8. A revocation, or a retirement that has taken effect, is never undone, not even by a renewal.
9. A renewal changes no path on an earlier day.
10. Following the rescue wins back every day that can be won back, and costs no batch a path.
11. Neither a version nor a batch ever moves to another product, and an upgrade stays within one. So
    a path never ends at another product's firmware.
12. Only the maker's engineers can read or change the records, and what's acknowledged is kept.

## Other rules
- A chain of updates takes one day.
- A batch has 1 to 1,000,000,000 units.
- A name has 1 to 64 letters, digits or `.-_+`, and starts with a letter or a digit. Firmware names
  are unique across products.
- An endpoint has up to 255 lower-case letters, digits or `.-_:/`. In a new credential it starts with
  a letter or a digit, so a host like `_ota.example.com` needs its scheme there.
- A malformed endpoint that an earlier release recorded is listed as it was then, except that one
  with an empty port goes with its place: `http://a.example:` is listed under `a.example:80`. It
  belongs to the endpoint that it's listed under, so retiring `a.example` also plans a credential at
  `a.example:`. If its listing is malformed too, its credentials can only be planned one by one.
- A path ends under the first credential by name that's valid and that current firmware trusts.
- A credential's endpoint and `valid_from` can't be edited.
- A product has at most one release on a day, bridges aside.
- An upgrade may go to an older version. One under a credential that the installed firmware doesn't
  trust is recorded, and never used.
- A retirement can't be dated in the past. One dated today takes effect at once, and is final.
- A retirement that only strands batches which are out of support is allowed, and still counts them.
- Facts are never refused for being bad news. Support dates can be corrected in either direction.
- An answer about a later day never supposes that an unsafe plan will lapse. Paths, stranded units,
  the forecast and other plans are worked out with every pending plan in place.
- A plan whose day came before the first start of a release that judges plans is in effect, even if
  it was unsafe, and even if that day passed while the server was down for the upgrade.
- A revoked credential's plan is never judged, so it isn't listed as lapsed.
- A request that waits for the day's plans to be judged may get 503, unless it's a revocation. If the
  disk takes no writes at all, it gets 507.
- A revocation covers the whole of its day. It doesn't count a batch as cut off on days when it had
  no path anyway, even with the credential's own pending plan canceled. So a batch can be cut off
  from one day and at risk from another. Sending it again gets 200 and the first report.
- A revocation ignores any query or body that's sent with it, even one with a date. Only a body of
  over a quarter of the server's memory limit is refused, with 413.
- A revocation waits its turn behind other changes, with no time limit, even if its caller hangs up.
- Where endpoints stand in for each other, the advice first closes those whose credentials have a
  planned retirement, and then the oldest. It ignores the dates of pending plans, so a
  `needed_through` on or after `retired_on` means that the plan should be moved.
- The advice retires the oldest credentials, and doesn't try to close the most endpoints. So a
  stand-in's endpoint may be kept open so that an older credential can go, though that one's endpoint
  stays open for another. To close the stand-in instead, plan its retirement. If the old endpoint has
  to stay and current firmware trusts it too, it's the newest that's advised to close.
- A credential that the rescue lists may be retired if renewing another would do as well. The rescue
  then lists that one. A path that a batch has on record is never given up for such a renewal.
- An entry's `units` suppose that the other entries are followed through their dates and no longer.
- No credential can expire after 9999-12-31, so no rescue wins back that day.
- An outage is never shortened. If the clock is set back into one, no rescue wins back its days.
- An endpoint's retirement judges a plan again even if it already has that day, so sending it again
  may be refused. Its refusals come in the order 404, `already_withdrawn`, `past_date`, `still_needed`.
