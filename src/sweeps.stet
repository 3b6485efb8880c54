// A request is *abandoned* when its unnamed holder has gone, and a *sweep* returns such requests to
// their queues. The lobby keeps track of whether one is due.
import tasks
import ./engine { Call }
import ./lobby { Lobby }
import ./request { Sender }

const retry_interval = 1s

// Returns each request whose holder has no name and isn't connected. That one rule covers a
// disconnect, a restart, and a request that was taken just as its connection ended. What can't be
// saved now is still held, so the next sweep finds it again. Only one sweep may run at a time.
pub fn sweep() {
  claim before return_abandoned() { Lobby.begin_sweep called }
  claim Lobby.begin_sweep.calls.size == 1
  claim before Lobby.end_sweep(is_saved) {
    last return_abandoned() returned found and found == is_saved
  }

  Lobby.begin_sweep()
  Lobby.end_sweep(return_abandoned())
}

// Its lookups also correct the lobby's lengths, if a caller was stopped before it could.
pub fn keep_sweeping() {
  while not tasks.is_canceled() {
    lobby.wait_until_sweep_is_due(retry_interval)
    sweep()
  }
}

// Returns whether all of that was saved.
fn return_abandoned() -> Bool {
  // It takes nothing from a caseworker who has a name, or who's still there.
  claim before engine.call_all(calls) {
    every call in calls {
      if call is :execute(command) {
        command is :hand_back(sender, _)
          and sender.name is none
          and Lobby.is_present(sender.connection) returned false
      }
    }
  }

  // It reports success only once it has handed back the request of every unnamed holder who isn't.
  claim if result {
    last engine.unnamed_holds() returned holds and every connection, number in holds {
      Lobby.is_present(connection) returned true or any engine.call_all(calls) returned replies {
        calls.has(:execute(:hand_back(Sender { connection }, number)))
          and every reply in replies { reply is not :failed(_) }
      }
    }
  }

  holds = engine.unnamed_holds() catch _ { return false }
  var calls = List<Call>()
  for connection, number in holds {
    invariant every holder, held in holds {
      _rest.has(holder)
        or Lobby.is_present(holder) returned true
        or calls.has(:execute(:hand_back(Sender { connection: holder }, held)))
    }

    invariant every call in calls {
      call is :execute(:hand_back(sender, _))
        and sender.name is none
        and Lobby.is_present(sender.connection) returned false
    }

    if not Lobby.is_present(connection) {
      calls.push(:execute(:hand_back(Sender { connection }, number)))
    }
  }

  calls.is_empty() or engine.call_all(calls).all(reply => reply is not :failed(_))
}
