# Notes
No question about the spec is open.

## Rules that must always hold
1. An alert is dropped as superseded only if its whole polygon lies within that of one active, higher-priority alert for the same hazard.
2. An alert is active from its issue time, and up to but not at its expiry. The only exception is that a revision which has replaced a lower one counts as issued, whatever the clock says later.
3. The same ID and revision is forwarded once, however often it arrives, even if the server restarts between the copies.
4. A lower revision never replaces a higher one. Once replaced, it never comes back, even if the clock is set.
5. Wherever a real alert is active, every display has a real one for that hazard, even when a stronger one ends first, and whatever drills there are. A sign or a siren shows each hazard only once.
6. No gateway is ever sent a drill, through any update, restart or change of the clock.
7. Once a broadcaster has been told `OK`, the displays get that alert's effect, whatever the disk does next. A disk that's slow or hangs may hold up the feed until it answers, but no error from it ends the feed.
8. Once a failing disk works again, `WHY` and the log have each change that the feed made meanwhile, in order, unless the server stopped first. `WHY` dates each to within a second.
9. Only an expired alert is ever dropped to make room, even if old data or the clock leaves more than 1,000 waiting, and expired alerts never cause `ERR full`. A warning that only seemed to expire is back once the clock is put right, unless it was replaced or its room was needed.
10. A named display is told `RESUME` only for an alert that it acknowledged at that place, or was already sent on this connection. After `SAVED`, it's never told `ALERT` for those alerts again, through any restart or change of the clock, unless it moves or is forgotten.
11. The feed and the acknowledgments never hold each other up. An `ACK` that has arrived is never lost or kept waiting because of what's being sent, and it never changes which alerts a display shows.

## Other rules
These are the ones that neither SPEC.md nor README.md gives.

**Alerts**
- IDs are shared by all broadcasters. Case matters in an ID or a display's name, but not in a hazard.
- If two different alerts have the same ID and revision, the first to arrive counts.
- An update may change anything but the ID. It takes over at its issue time, and until then the lower revision stays in force, whichever arrived first.
- A revision has "replaced a lower one" once its issue time has come and any lower revision has arrived, even one that had expired or left, or that came late and was `stale`.
- An alert that expires at or before its issue time is accepted, and is never active.
- A polygon includes its border, so an equal polygon counts as covered. A corner that repeats the one before it is ignored, and so is a last one that repeats the first.
- If several alerts supersede one, any of them may be named, and not always the same one.
- With 2,000 alerts active or waiting, even one that has already expired gets `ERR full`, unless it's an update.
- Of expired alerts with the same expiry, the first to arrive is let go first. One that has just arrived expired is let go at once if its expiry is the earliest.
- A real alert that an older build saved as superseded by a drill is forwarded as soon as this one starts.

**Displays**
- Equally strong alerts with different IDs are two alerts, even if all else is equal. A gateway gets both, unless they're drills. A sign shows the first to be issued, and then the first by ID. It's sent the other as new if that comes to win the tie or outlasts the first, so a siren may sound twice.
- A display is sent the latest state, so it misses an alert that came and went before it could be told.
- An `ACK` that covers every overdue batch ends a silence as soon as it arrives, though its alerts only count as acknowledged once it's saved.
- An `ACK` with nothing new to save gets `SAVED` at once, even while the disk fails. That's when the name, its place and all the alerts that it covers are on disk already, as they usually are for a heartbeat.
- An `ACK` that has arrived is still saved if its connection ends or is replaced, unless the name moves or is forgotten first. One that's read after the takeover is ignored.
- A named display that sends a bad line in the middle of a batch gets the rest of the batch, and then `ERR request`. No `ACK` after that line counts.
- The first batch of a new or moved name waits up to a quarter of a second for that to be saved. If the server stops before the disk has it, the name is as it was before.
- `FORGET` gets `ERR down` if it isn't saved within three seconds. The name is gone all the same, but is back if the server stops before the disk works again.

**`WHY` and the log**
- `WHY` has only the first `duplicate`, `stale` or `full` of each revision, though the log has them all. A malformed alert is only logged, with its ID and revision if those can be read.
- An expired revision that's then updated gets no `replaced`, and there's no note when one is let go.
- A display that falls silent is logged within a second, and `DISPLAYS` has it at once.
- While the disk fails, `WHY` may be behind the feed, wait or get `ERR down`. `ACTIVE` still agrees with the displays.
- If the saved data can't be read, or lacks an alert that was confirmed, a running server tries to load it again every second. Until that works, alerts and `WHY` get `ERR down`.
