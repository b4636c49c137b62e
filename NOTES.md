# Notes

## Open questions about the spec
1. **Is a device that already runs current firmware safe, whatever it trusts?** Taken as no. A path
   has to end at current firmware that trusts a credential which is valid that day.
2. **May a credential be retired while a supported batch has no path anyway?** Only if that batch
   can't use the credential. Otherwise it's refused, and the batch is listed as `at_risk`. Read to
   the letter, the spec would allow it, but then a gap in the records, such as a release whose
   upgrades aren't entered yet, would let any retirement through.
3. **What if a later record or revocation makes an accepted retirement unsafe?** Facts are never
   refused for being bad news, and the plan isn't canceled by itself. `GET /retirements` tests every
   pending plan again, so look at it after such a change.
4. **What is current firmware?** Taken as the latest release of the same product on that day,
   leaving out versions that are marked as bridges.
5. **How long does a chain of updates take?** Taken as one day, starting from the firmware that the
   batch shipped with. A unit that updates halfway and goes back in its box isn't tracked.

## Rules that must always hold
1. Every step of a path uses a credential that's valid that day and that the installed firmware
   trusts, and the path ends at current firmware.
2. A batch is called stranded only if it has no path at all.
3. A planned retirement is refused if it strands a batch on any day while it's under support.
4. An emergency revocation always goes through, and is never undone.
5. A revocation reports exactly the batches that it cuts off.
6. Closing endpoints as the service advises strands no batch that's under support.
7. Only the maker's engineers can read or change the records, and what's acknowledged is kept.
