// The background work that keeps the board and the journal up with the alerts and the clock, and
// saves what the named displays do.
import error
import logging
import tasks
import server/state_machine
import ./backlog
import ./board { Board }
import ./picture { next_change }
import ./roll { Roll }
import ./storage

// A sleep doesn't notice when the date is set, so none is longer than this.
const max_sleep = 1s
const retry_delay = 1s

// Returns when it's canceled.
pub fn run() {
  _ = tasks.all(
    publish_pictures,
    log_silences,
    () => after_each(state_machine.on_change(), copy_to_board),
    () => after_each(backlog.added, storage.save_sightings),
    () => after_each(board.published, () => Roll.wake_connected()),
    () => after_each(roll.edited, save_edits),
  )
}

// This never calls the engine, or a disk that hangs would hold up expiries.
fn publish_pictures() {
  while not tasks.is_canceled() {
    now = Clock.now()
    picture = Board.publish(now)
    wake_at = min(next_change(picture, now) else now + max_sleep, now + max_sleep)
    _ = board.roster_copied.wait(wake_at - Clock.now())
  }
}

fn log_silences() {
  while tasks.sleep(max_sleep) is :woke { Roll.log_silences() }
}

fn copy_to_board() {
  (saved, noted) = storage.copy_roster()
  Board.set_roster(saved, noted)
}

fn save_edits() {
  while Roll.begin_save() is some(edits) {
    storage.save_edits(edits)

    // The board may be behind the engine, and still show an alert that's gone there.
    Roll.end_save(stored: Board.serials())
  }
}

// Does `work` now and after each wake of `key`, and tries again if it fails.
fn after_each(key: tasks.Notify, work: fn() fails error.Error) {
  while not tasks.is_canceled() {
    key.watch(watch => {
      work() catch e {
        if not tasks.is_canceled() {
          logging.error("the saved state isn't available", [("error", "{e}")])
        }

        _ = tasks.sleep(retry_delay)
        return
      }

      _ = watch.wait()
    })
  }
}
