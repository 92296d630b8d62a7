// What the server saves. Each command is on disk before it's answered, and a restart runs it again.
import bytes { Bytes }
import error
import server/state_machine
import ./alert { Alert, AlertId, Revision }

pub type State { revisions: Map<AlertId, Revision> = Map() }
pub type Command = receive(Alert)
pub type Verdict = forwarded | duplicate | stale

// No command is refused, since even an alert that's dropped gets a verdict.
pub data Refusal {}

pub State is Bytes
pub Command is Bytes

pub shared port Engine = state_machine.Machine<State, Command, (), Verdict, Refusal, ()>

fn State.execute(edit self, command: Command) -> Verdict {
  :receive(alert) = command
  if @revisions.get(alert.id) is some(seen) and alert.revision <= seen {
    return if alert.revision == seen { :duplicate } else { :stale }
  }

  @revisions[alert.id] = alert.revision
  :forwarded
}

// Loads what's saved in `folder`, and carries out commands for as long as `serve` runs.
pub fn run(folder: Path, serve: concurrent fn() fails error.Error) {
  state_machine.run(
    Engine,
    folder,
    () => State {},
    execute: (state, command) => state.execute(command),
    look_up: (_, _) => (),
    serve: serve,
  )
}

pub fn receive(alert: Alert) -> Verdict { state_machine.execute(Engine, :receive(alert)) }
