# Devices Left in Boxes
An HTTP service that decides when an old server credential can be retired, given devices that still
need a chain of updates before they trust the new one. SPEC.md is the brief.
