# Notes

## Open questions
SPEC.md is a short brief, so these were decided here. Each is the owner's to change.

- **What do the real feeds and displays speak?** The brief names no protocol. Both use lines of JSON
  over plain TCP, with no sign-in, so they belong on a private network or in a tunnel.
- **Does every feed give the number plate?** It's the only thing by which two feeds' reports are
  known to be of one minibus.
- **Are the distances and times right for Nairobi?** They're estimates, and haven't been tried on
  real traces.

## Rules that must always hold
1. A minibus appears only once on a display, however many feeds report it.
2. A minibus that's still loading at the terminus never gets a countdown.
3. A minibus that has passed my stop, or has turned back, is gone at the next refresh.
4. A minibus that has stopped reporting is gone at the next refresh.
5. Every message expires by itself, and a display that reconnects gets only the current picture.
6. A broken feed or a stuck display doesn't hold up the others.
