# How the code fits together
The server has two halves. What's saved belongs to a state machine, and every call of that waits for the disk. The displays are fed from copies in memory, so they go on while the disk fails.

## What's saved
`State`, in src/state.stet, has these. src/engine.stet runs its commands, and the rest of the server sends them through src/storage.stet.

| Part | What it has |
|-|-|
| The **book** | The roster, and the highest revision of each ID that has left it. It decides which alerts are let in. |
| The **roster**, inside the book | The alerts that are *held*, as active or waiting, and those that are *kept* after expiring, in case the clock is put back. It also has the *links* that say which cover which. For any time, it gives a *picture* of where each held alert stands. |
| The **journal** | What became of each alert and when, for `WHY`. |
| The **register** | The named displays, their places and their acknowledgments. |

## What's only in memory
| Part | What it has |
|-|-|
| The **board** | A copy of the roster, and its latest picture, which is published as a numbered *edition*. It feeds the displays and `ACTIVE`. |
| The **backlog**, inside the board | The *sightings*, which are the changes that the board has published and the journal has yet to be told of. |
| The **roll** | A copy of the register, the edits to it that aren't saved yet, and which names are connected. |
| A **display**, for each subscriber | What it has been told, and so what to tell it next. A named one's is inside a **session**, which numbers its batches. |

Each part is in the file of its name. src/timekeeper.stet has the background tasks that keep the two halves in step.

## Three paths through it
- **An alert arrives.** src/intake.stet has it saved, so the book admits it and the journal notes its verdict. The timekeeper copies the roster to the board, and only then is the broadcaster told `OK`.
- **Time passes.** The timekeeper has the board publish an edition, and src/feed.stet and src/named_feed.stet send each display the difference. The backlog keeps a sighting of it until that's saved in the journal.
- **A display acknowledges.** Its session finds the alerts that the `ACK` covers, and the roll takes those as an edit. The timekeeper saves the edits to the register in numbered *rounds*, and `SAVED` waits for its round.

Each TCP connection starts in src/talk.stet, which also answers operators.

## Tests
| Where | What |
|-|-|
| src/*.tests | The tests of each module. samples.tests has their sample alerts and the plain models, and peers.tests runs the server beside scripted peers. |
| src/scenes/ | The whole server on a simulated network, disk and clock, with a file for each subject. harness.tests has what they share. |
| test/ | Scripts that run the built server. helpers/ has what they share, and old_data/ has data that earlier builds saved. |
| slow/ | The same scripts at sizes that take too long for the gate. |
