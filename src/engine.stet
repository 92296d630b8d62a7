// Runs the state machine, and passes calls on to it. An error from the disk can end a state
// machine, so the rest of the server lives outside it, and it's opened again until that works.
import error
import logging
import tasks
import server/mailbox
import server/state_machine
import ./book { Refusal }
import ./journal { Change }
import ./picture { Serial }
import ./state { Command, Query, QueryResult, State }

const retry_delay = 1s

pub type Call = state_machine.Call<Command, Query>
pub type Reply = state_machine.Reply<List<Change>, Refusal, QueryResult>

pub shared port Engine = mailbox.Mailbox<List<Call>, List<Reply>>

shared port Machine =
  state_machine.Machine<State, Command, Query, List<Change>, Refusal, QueryResult>

shared port Progress = Mark { reached, advance }

// How far the saved alerts are known to go, by the answers to `:next_serial`. An alert is only
// confirmed after one of those. It's none until they've first been loaded.
type Mark { next_serial: Serial? = none }

fn Mark.reached(self) -> Serial? { @next_serial }

fn Mark.advance(edit self, to: Serial) { @next_serial = max(to, @next_serial else to) }

// ## Calls

// Like `state_machine.call_all`.
pub fn call_all(take calls: List<Call>) -> List<Reply> { mailbox.call(Engine, calls) }

pub fn look_up(query: Query) -> QueryResult { result_in(call_all([:look_up(query)]).remove(0)) }

// For the reply to a command that wasn't refused.
pub fn changes_in(take reply: Reply) -> List<Change> {
  if reply is :failed(e) { fail e }
  :answered(changes) = take reply else wrong_reply()
  changes
}

// For the reply to a query.
pub fn result_in(take reply: Reply) -> QueryResult {
  if reply is :failed(e) { fail e }
  :looked_up(found) = take reply else wrong_reply()
  found
}

pub fn wrong_reply() -> never { panic("a reply is of its call's kind") }

// ## Running

// Loads what's saved in `folder`, and carries out calls for as long as `serve` runs. It only fails
// if that first loading does, or `serve` itself.
pub fn run(folder: Path, serve: fn() fails error.Error) {
  (failure, _) = tasks.all(
    () => {
      failure: error.Error? = {
        serve()
        none
      } catch e {
        e
      }

      Engine.close()
      failure
    },
    () => {
      with Progress = Mark {} { keep_open(folder) }
    },
  )
  if failure is some(e) { fail e }
}

fn keep_open(folder: Path) {
  loop {
    run_machine(folder) catch e {
      if Progress.reached() is none { fail e }
      logging.error("the saved state will be loaded again", [("error", "{e}")])
      if refuse_calls(retry_delay, e) { continue }
    }

    return
  }
}

// Returns false if the server has stopped.
fn refuse_calls(duration: Duration, why: error.Error) -> Bool {
  ending = tasks.within(duration, () => {
    while mailbox.receive(Engine) is some((ticket, calls)) {
      Engine.reply(ticket, calls.map(_ => Reply.failed(why)))
    }
  })

  ending is :cut_short(_) and not tasks.is_canceled()
}

fn run_machine(folder: Path) {
  with Machine = state_machine.new() {
    state_machine.run(
      Machine,
      folder,
      () => State.new(),
      state_machine.Config<Command> { may_grow: state.may_grow },
      execute: (saved, command) => saved.execute(command),
      look_up: (saved, query) => saved.look_up(query),
      serve: pass_calls_on,
      precheck: (saved, command) => saved.precheck(command),
    )
  }
}

fn pass_calls_on() {
  // A folder that has vanished with its disk opens as a new one, which would clear every display.
  :next_serial(loaded) = state_machine.look_up(Machine, :next_serial) else wrong_reply()
  if Progress.reached() is some(known) and loaded < known {
    fail error.other("the data folder lacks alerts that were confirmed")
  }

  Progress.advance(loaded)
  tasks.workers<(mailbox.Ticket, List<Call>)>(
    () => if mailbox.receive(Engine) is some(request) { :ok(request) } else { :done },
    ((ticket, calls)) => {
      replies = state_machine.call_all(Machine, calls)
      for reply in replies {
        if reply is :looked_up(:next_serial(saved)) { Progress.advance(saved) }
      }

      Engine.reply(ticket, replies)
    },
  )
}
