// Keeps signals from stopping a command between two steps that belong together.
import sockets { Signals }
import unix { SignalKind }
import ./failure { Failure }

// These cancel a command, which then has `grace` to clean up.
pub const canceling: List<SignalKind> = [:int, :term, :hup]
pub const grace = 5s

// These are the only signals that `Signals.catch` can drop: the ones that ask a program to stop.
// Ctrl-\ and the CPU limit are among them, though they end a command without a cleanup.
const stopping: List<SignalKind> = canceling + [:quit, :xcpu]

// `Signals` keeps a stack of handlers, which it calls levels. A signal goes to the newest first,
// and they have to be released in that order.
pub type Shield {
  levels: List<Int> = [],  // those that this shield has added, oldest first
  watcher: Int? = none,    // the one that notes a signal before `raise`
}

// Once `work` raises the shield, and until it ends, every signal that can be caught is ignored.
// Unlike `sockets.ignore_signals`, that can begin inside a save's closure and outlast it.
pub fn with_shield<E>(work: fn(edit Shield) fails E) fails E {
  var shield = Shield {}
  shield.watcher = shield.catch_signals(canceling, mutes: false)
  work(edit shield) catch failure {
    shield.lower()
    fail failure
  }

  shield.lower()
}

// Fails if a signal has come already, which may yet cancel or end the command at any step.
pub fn Shield.raise(edit self) {
  _ = @catch_signals(stopping, mutes: true)

  // The others can only be queued, and nothing reads the queue.
  others = SignalKind.all.filter(kind => kind.can_be_received and not stopping.has(kind))
  if Signals.open_queue(others) is some(level) { @levels.push(level) }

  if @watcher is some(level) and Signals.received(level, 0) is not :quiet {
    fail Failure.interrupted
  }
}

// Where signals can't be caught, it goes on without, as `sockets.until_signal` does.
fn Shield.catch_signals(edit self, these: [SignalKind], mutes: Bool) -> Int? {
  :held(level, _) = Signals.catch(these, mutes, grace.ms()) else return none
  @levels.push(level)
  level
}

fn Shield.lower(self) {
  for level in reverse @levels { _ = Signals.release(level, false) }
}
