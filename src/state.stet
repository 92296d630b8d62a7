// What the server saves. Each command is on disk before it's answered, and a restart runs it again.
import bytes { Bytes }
import error
import server/state_machine
import ./alert { Alert }
import ./book { Book, Refusal, Standing }

pub type State { book: Book }
pub type Command = receive(alert: Alert, now: Moment)

pub State is Bytes
pub Command is Bytes

pub shared port Engine = state_machine.Machine<State, Command, (), Standing, Refusal, ()>

fn State.execute(edit self, command: Command) -> Standing fails Refusal {
  :receive(alert, now) = command
  @book.admit(alert, now)
  entries = @book.picture_at(now).values()
  @book.retire(now)
  entries.first_where(entry => entry.alert.name() == alert.name())?.standing
    else panic("the alert was admitted")
}

// Loads what's saved in `folder`, and carries out commands for as long as `serve` runs.
pub fn run(folder: Path, serve: concurrent fn() fails error.Error) {
  state_machine.run(
    Engine,
    folder,
    () => State { book: Book.new() },
    execute: (state, command) => state.execute(command),
    look_up: (_, _) => (),
    serve: serve,
  )
}

pub fn receive(alert: Alert) -> Standing {
  state_machine.execute(Engine, :receive(alert, Clock.now()))
}
