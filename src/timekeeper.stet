// Publishes a new picture whenever an alert has been saved, or an issue time or an expiry comes.
import logging
import tasks
import server/state_machine
import ./feed { Board }
import ./roster
import ./state

// A sleep doesn't notice when the date is set, so none is longer than this.
const max_sleep = 1s

// Returns when it's canceled.
pub fn run() {
  while not tasks.is_canceled() {
    state_machine.on_change().watch(watch => {
      wake_at = catch_up() catch e {
        if not tasks.is_canceled() {
          logging.error("can't keep up with the clock", [("error", "{e}")])
        }

        _ = tasks.sleep(max_sleep)
        return
      }

      _ = watch.wait(wake_at - Clock.now())
    })
  }
}

// Returns when to do it again.
fn catch_up() -> Moment {
  survey = state.survey()

  // This comes first, so that alerts still expire on time when the disk is full.
  Board.publish(survey.picture)
  if survey.needs_settling { state.settle() }
  latest = survey.now + max_sleep
  min(roster.next_change(survey.picture, survey.now) else latest, latest)
}
