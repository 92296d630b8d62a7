# Reviews

## 2027-01-07, at 244ebbc
**Tried,** on the built server with real sockets:
- About 32,000 random steps against a separate model: revisions, ties, drills, concave areas, real expiries, named displays that acknowledge, move and take over, and restarts by kill or SIGTERM. Every answer agreed.
- Odd text, extreme numbers and dates, bursts of copies, 1,900 of the largest alerts, an `ACK` during a flood or just before a close, half a line, and five idle minutes.
- Failing writes, full memory, a log that nobody reads, a second server on the same data, and data that's cut short, changed, removed or reached through a link.
- The server's clock put back and ahead. Hung syncs and power failures weren't tried.

### Bugs, worst first
1. **A clock that's wrong for two seconds can stop the whole server for six minutes.**
   - Input: one live fire alert, and 1,999 past floods. Flood i has priority i mod 3, was issued (2000 − i) × 6 hours ago and lasted an hour, so no two were ever active together. All have the same outline, a circle of radius 1,000,000 with 256 corners, as a county's might. `DISPLAY g` is connected. Set the clock back two years, put it right two seconds later, and send a tornado alert.
   - Right: it's forwarded within seconds. NOTES.md says that displays are told within a second if the clock is set, and none of the floods is active at either time.
   - Seen: `OK` came after 364 s, and `g` had no batch until then. With 1,000 floods it was 90 s.
   - README.md gives this cost under Speed. But any server that has run long enough keeps 2,000 expired alerts, so it needs no unusual load.
   - With 500 such floods (priority i mod 5) that only seemed to expire, putting the clock right took 65 s. An `ACTIVE` or `DISPLAY s 5,5` that was sent just then waited that long, and was then reset with no `ERR`. The log has "task stopped: it used its 10000 ms".
2. **An alert that's forwarded while the disk is full can be missing from both `WHY` and the log.**
   - Input: the floods `big 1`, of priority 2 and lasting 3 s, and `small 1`, of priority 1 and lasting 6 s, over the same square. A gateway subscribes. Writes fail for the next 7 s (by a limit on file size), and then work again.
   - Right: there's a record that `small 1` was forwarded, since the gateway got `ALERT small 1` at 3 s. README.md and NOTES.md only excuse a decision that's in `WHY` and not in the log.
   - Seen: both have just `superseded by big 1` and then `expired`, for good. An operator would conclude that it never reached the phones. While it was showing, `ACTIVE` said `forwarded` and `WHY` said `superseded`.
3. **Minor: a byte that isn't UTF-8 is reported as too few fields.**
   - Input: a complete alert whose hazard is `überflutung` in Latin-1.
   - Right: `ERR hazard`, which the same word gets in UTF-8. README.md says that `ERR fields` means too few.
   - Seen: `ERR fields`, and `field="fields"` in the log.

### For the owner to decide
README.md, NOTES.md or the ticket allows each of these. Each was seen, and could hurt someone.
- **A drill can keep a real warning off a siren.** `drill:m 1` is active, and a real flood of the same priority arrives. The siren is sent nothing, `REACH` of the flood is empty, and `DISPLAYS` has `online 0`. This is the second open question in NOTES.md.
- **Drills can keep a real warning from everyone.** With 2,000 active drills, a real flood gets `ERR full`. With 1,000 scheduled for next month, so does one whose broadcaster's clock is two seconds fast, until that time comes. The ticket asks for shared limits, but rule 5 says "A drill never keeps a real alert from a gateway".
- **A clock that's set back sends old warnings to the phones, and clears live ones.** With the clock a year back, a gateway got `CLEAR` for a live fire, and `ALERT` for a flood that had been updated once and had expired a month before. That flood's issue time was 11 months ahead of the clock, which SPEC.md rules out and rule 2 allows.
- **A clock that jumps ahead can end a live warning for good,** if its cancellation was scheduled. It stayed gone when the clock was put right.
- **Once old IDs fill memory, nothing can be raised or cancelled.** Under a limit of 32 MB, that took 75,728 IDs.
- **One warning under two IDs is shown twice.** A gateway gets both `radio-1` and `tv-1`, though all else is equal. When `radio-1` is updated with a later issue time, a siren is sent `tv-1` as new. SPEC.md wants each hazard once, even "from several sources".
- **There's no sign-in.** One datagram that cancels an ID at revision 9223372036854775807 makes every later revision `stale`. Any caller can take over a siren's name and move it.
- **Not every `ACK` ends a silence,** though the ticket and NOTES.md say that one does. `ACK 1` after 45 s leaves the display `silent`, since batch 2 is overdue too. That's README.md's rule.

### What's called proved
Two of README.md's sentences said more than their claims, and are corrected. In a scratch copy with both of these slips, the claims of src/roll.stet and src/board.stet were still proved:
- `Names.is_current` accepts any connection under a connected name. A replaced connection can then acknowledge.
- `Contents.publish` gives displays an empty `kept`. An alert that returns with the clock is then sent as new.
