# Notes

## Open questions about the spec
- **Who may send or ask?** The spec names no sign-in, so there is none. Whoever can reach the UDP port can raise or cancel any alert.
- **Is "at any point" a place or a time?** It's read as a place, at the present time. The past of one alert can be asked for by its ID.
- **When does an update that's issued in the future take over?** At its issue time. Until then the lower revision stays in force, whichever arrived first, since a broadcaster's fast clock would otherwise blank a live warning.
- **Is a superseded alert gone for good?** No. It's shown once nothing stronger covers it, if it's still active. A display that had it before is told that it resumes, and isn't sent it as a new alert.

## Rules that must always hold
1. An alert is dropped as superseded only if its whole polygon lies within that of one active, higher-priority alert for the same hazard.
2. An alert is active from its issue time, and up to but not at its expiry.
3. The same ID and revision is forwarded once, however often it arrives, even across a restart.
4. A lower revision never replaces a higher one.
5. Nobody under a live warning is left without one for that hazard, even when the stronger alert ends first.
6. A sign or a siren shows each hazard only once.

## Other rules
- IDs are shared by all broadcasters, and their case matters. A hazard's case doesn't.
- If two different alerts have the same ID and revision, the first to arrive counts.
