# Reviews

## 2027-01-07, at 244ebbc
**Tried,** on the built server with real sockets:
- About 32,000 random steps against a separate model: revisions, ties, drills, concave areas, real expiries, named displays that acknowledge, move and take over, and restarts by kill or SIGTERM. Every answer agreed.
- Odd text, extreme numbers and dates, bursts of copies, 1,900 of the largest alerts, an `ACK` during a flood or just before a close, half a line, and five idle minutes.
- Failing writes, full memory, a log that nobody reads, a second server on the same data, and data that's cut short, changed, removed or reached through a link.
- The server's clock put back and ahead. Hung syncs and power failures weren't tried.

### Bugs, worst first
1. **A clock that's wrong for two seconds can stop the whole server for six minutes.**
   - Input: one live fire alert, and 1,999 past floods. Flood i has priority i mod 3, was issued (2000 − i) × 6 hours ago and lasted an hour, so no two were ever active together. All have the same outline, a circle of radius 1,000,000 with 256 corners, as a county's might. `DISPLAY g` is connected. Set the clock back two years, put it right two seconds later, and send a tornado alert.
   - Right: it's forwarded within seconds. NOTES.md says that displays are told within a second if the clock is set, and none of the floods is active at either time.
   - Seen: `OK` came after 364 s, and `g` had no batch until then. With 1,000 floods it was 90 s.
   - README.md gives this cost under Speed. But any server that has run long enough keeps 2,000 expired alerts, so it needs no unusual load.
   - With 500 such floods (priority i mod 5) that only seemed to expire, putting the clock right took 65 s. An `ACTIVE` or `DISPLAY s 5,5` that was sent just then waited that long, and was then reset with no `ERR`. The log has "task stopped: it used its 10000 ms".
2. **An alert that's forwarded while the disk is full can be missing from both `WHY` and the log.**
   - Input: the floods `big 1`, of priority 2 and lasting 3 s, and `small 1`, of priority 1 and lasting 6 s, over the same square. A gateway subscribes. Writes fail for the next 7 s (by a limit on file size), and then work again.
   - Right: there's a record that `small 1` was forwarded, since the gateway got `ALERT small 1` at 3 s. README.md and NOTES.md only excuse a decision that's in `WHY` and not in the log.
   - Seen: both have just `superseded by big 1` and then `expired`, for good. An operator would conclude that it never reached the phones. While it was showing, `ACTIVE` said `forwarded` and `WHY` said `superseded`.
3. **Minor: a byte that isn't UTF-8 is reported as too few fields.**
   - Input: a complete alert whose hazard is `überflutung` in Latin-1.
   - Right: `ERR hazard`, which the same word gets in UTF-8. README.md says that `ERR fields` means too few.
   - Seen: `ERR fields`, and `field="fields"` in the log.

### For the owner to decide
README.md, NOTES.md or the ticket allows each of these. Each was seen, and could hurt someone.
- **A drill can keep a real warning off a siren.** `drill:m 1` is active, and a real flood of the same priority arrives. The siren is sent nothing, `REACH` of the flood is empty, and `DISPLAYS` has `online 0`. This is the second open question in NOTES.md.
- **Drills can keep a real warning from everyone.** With 2,000 active drills, a real flood gets `ERR full`. With 1,000 scheduled for next month, so does one whose broadcaster's clock is two seconds fast, until that time comes. The ticket asks for shared limits, but rule 5 says "A drill never keeps a real alert from a gateway".
- **A clock that's set back sends old warnings to the phones, and clears live ones.** With the clock a year back, a gateway got `CLEAR` for a live fire, and `ALERT` for a flood that had been updated once and had expired a month before. That flood's issue time was 11 months ahead of the clock, which SPEC.md rules out and rule 2 allows.
- **A clock that jumps ahead can end a live warning for good,** if its cancellation was scheduled. It stayed gone when the clock was put right.
- **Once old IDs fill memory, nothing can be raised or cancelled.** Under a limit of 32 MB, that took 75,728 IDs.
- **One warning under two IDs is shown twice.** A gateway gets both `radio-1` and `tv-1`, though all else is equal. When `radio-1` is updated with a later issue time, a siren is sent `tv-1` as new. SPEC.md wants each hazard once, even "from several sources".
- **There's no sign-in.** One datagram that cancels an ID at revision 9223372036854775807 makes every later revision `stale`. Any caller can take over a siren's name and move it.
- **Not every `ACK` ends a silence,** though the ticket and NOTES.md say that one does. `ACK 1` after 45 s leaves the display `silent`, since batch 2 is overdue too. That's README.md's rule.

### What's called proved
Two of README.md's sentences said more than their claims, and are corrected. In a scratch copy with both of these slips, the claims of src/roll.stet and src/board.stet were still proved:
- `Names.is_current` accepts any connection under a connected name. A replaced connection can then acknowledge.
- `Contents.publish` gives displays an empty `kept`. An alert that returns with the clock is then sent as new.

## 2027-01-07, at 64f2052
The code is as in the review above, so that one's bugs still stand. This one looked elsewhere.

**Tried,** on the built server with real sockets:
- Syncs, writes and reads that hang or fail, while running and at a start. `strace -f -p PID -e inject=…` made the faults, so no real disk failed, and there was no power failure.
- 40 rounds of random write and sync errors, each ended by a kill or SIGTERM. Of 101,885 `OK`s, none was lost.
- Data from five older builds, stopped cleanly or killed. Nothing was lost.
- Displays that read slowly, half-close or reset, 5,000 unnamed signs, 40 `DISPLAYS` at once, and a full listener.
- Bursts of nested updates, star-shaped areas, 2,000 expiries at one instant, snapshots of a million IDs, and replies from a wildcard UDP address.

### Bugs, worst first
1. **A disk that can't be read or written for three seconds makes the server exit.**
   - Input: the floods `big 1`, of priority 9 and expiring in 4 s, and `small 1`, of priority 1, over the same square. A fire `later 1` is issued in 10 s. All get `OK`, and a gateway subscribes. From 3 s to 6 s, reads and writes fail (`inject=pwrite64,preadv2:error=EIO`). Nothing more is sent.
   - Right: the gateway stays connected, and gets `ALERT later 1` at 10 s. Rule 7 promises that "whatever the disk does next", and only excuses a sync that hangs for 30 seconds.
   - Seen: at 5 s the gateway was disconnected, and the server exited with code 1 and "the journal can't be read". No display gets the fire until it's started again. A new alert during the fault has the same effect as the expiry. If only writes fail, or only syncs, the feed goes on.
2. **A slow disk stops the whole feed, though no sync takes 30 seconds.**
   - Input: confirmed alerts that expire a second apart, a gateway, and one of the faults below.
   - Right: each `CLEAR` comes on time, by rule 7. NOTES.md also says that confirmed alerts "still start, expire and resume" while the disk fails.
   - Seen, when each sync takes 10 s and then fails (`inject=fdatasync,fsync:delay_enter=10s:error=EIO`), with a new alert every few seconds: the feed stopped for 10 to 30 s at a time, and `CLEAR` was up to 29 s late.
   - Seen, when each sync takes 2 s and succeeds, with one 256-corner alert updated 20 times a second: after 100 s, the feed stopped for 9 s.
   - Seen, when one write takes 20 s (`inject=pwrite64:delay_enter=20s:when=1`), with the three alerts of bug 1 and one new one: the feed, heartbeats and `ACTIVE` stopped for all 20 s. `small 1` came 18 s late. One sync that takes 20 s holds up none of those.
3. **An `ACK` that has arrived can be lost, or go unnoticed while a large batch is sent.**
   - Input: `a 1` is active, and another alert is updated every few milliseconds. Each of 500 named displays in turn reads batch 1, sends `ACK 1` 10 ms later, and closes with later batches unread.
   - Right: `REACH a` has all 500 as `acked`. NOTES.md says that an `ACK` that has arrived is still saved if its connection ends.
   - Seen: 14 stayed `unacked`. With no updates going on, none of 100 did.
   - It was also lost when a gateway had stopped reading, with 100 alerts of 256 corners on their way, and closed five seconds after its `ACK 1`. Its next connection got `ALERT a 1` in place of `RESUME`, so the phones would ring again.
   - Input: a `silent` gateway reads at 20 kB/s. Just as batch 6 begins, with 200 alerts of 256 corners, it sends `ACK 5`.
   - Right: it's `online` at once, since the ticket says that an `ACK` ends a silence as soon as it arrives, and this one covers every overdue batch.
   - Seen: for 25 s more, `DISPLAYS` had it `silent`, and `REACH a` had it `unacked`.

### For the owner to decide
Each was seen. README.md and NOTES.md don't mention the first three.
- **With a limit of 1,024 open files, only 704 connections are let in.** Of 1,000 named signs, 296 got `ERR full`. So did an operator, and a sign that tried to take over its own name. The log says which limit to raise.
- **After a kill or a crash, a newer build won't start,** and exits with code 2. Its message gives two ways out, and `DATA_NEW_RULES=1` worked. But that rewrites the past: `WHY` lost a `superseded by drill:big 1` that the broadcaster had been told.
- **The server won't start while syncs fail,** so displays get none of the saved alerts. It does start, and feeds them, if writes fail for lack of room.
- **Updated IDs fill memory five times as fast as README.md suggests.** It has 300 MB for a million. Under 32 MB, 102,200 IDs fitted if each was sent once, but 20,200 if each had five revisions that were sent twice. After that, every alert is refused.
