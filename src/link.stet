// A command's connection to the server. It signs in, and connects again after trouble until too
// long has passed without progress.
import backoff
import net
import settings
import tasks
import ./failure { Failure, Trouble }
import ./protocol { Refusal }

const bytes_per_read = 256 << 10

// The pause before the next try doubles with each trouble in a row.
const first_pause = 50ms
const longest_pause = 2s

// The server may be silent for half of the wait, so that there's time for another try, but within
// these bounds.
const min_patience = 3s
const max_patience = 15s

// This only keeps the shift in range, since the deadline comes long before the last doubling.
const max_doublings = 20

// A try that began closer to the deadline than this doesn't show that the server has gone silent.
const shortest_fair_try = 500ms

pub type Link {
  server: settings.Peer,
  pub readonly token: settings.Secret,
  wait: Duration,  // how long to go on without progress
  deadline: MonotonicTime,
  troubles: List<Trouble> = [],            // those since the last progress
  pub readonly is_retrying: Bool = false,  // whether the work under way has met trouble before
  socket: net.Conn? = none,
  patience: Duration = 0s,  // how long the server may be silent during this request
  input: List<u8> = [],
  consumed: Size = 0,  // how much of `input` has been used
}

pub fn Link.new(server: settings.Peer, wait: Duration) -> Link {
  token = settings.secret("TOKEN") else fail Failure.no_token

  // A second line would be taken for a request.
  if token.expose().has('\n') { fail Failure.no_token }
  Link { server, token, wait, deadline: Clock.monotonic() + wait }
}

pub fn Link.note_progress(edit self) {
  @deadline = Clock.monotonic() + @wait
  @troubles.clear()
}

// Starts the wait again, and lets it last for `longest` at most from now on.
pub fn Link.limit_wait(edit self, longest: Duration) {
  @wait = min(@wait, longest)
  @note_progress()
}

// Runs `work` on a connection that's signed in. After any trouble it pauses, and runs it on a new
// one.
pub fn Link.keep_trying<T: Owned>(edit self, work: fn(edit Link) -> T fails Trouble | Failure) -> T
    fails Failure {
  @is_retrying = false
  loop {
    began = Clock.monotonic()
    return ({
      if @socket is none { @connect() }
      work(edit self)
    }) catch Trouble(trouble) {
      @socket = none
      @is_retrying = true

      // The last trouble is the one that's reported, so the deadline mustn't hide the real one.
      was_cut_off = trouble is :silent and @deadline - began < shortest_fair_try
      if @troubles.is_empty() or not was_cut_off { @troubles.push(trouble) }
      @pause()
      continue
    }
  }
}

fn Link.pause(edit self) {
  delay = backoff.delay_after(@troubles.size, first_pause, longest_pause)
  if tasks.sleep(min(delay, @time_left())) is not :woke { fail Failure.interrupted }
  if @time_left() == 0s { fail Failure.gave_up(@troubles[@troubles.size - 1]) }
}

fn Link.time_left(self) -> Duration { max(@deadline - Clock.monotonic(), 0s) }

fn Link.connect(edit self) {
  @socket = tasks.limit_waits(@time_left(), () => net.connect(@server.host, @server.port)) catch e {
    fail if e.cause is :timed_out | :stopped { Trouble.silent } else { Trouble.unreachable }
  }

  @input.clear()
  @consumed = 0
  @request("AUTH {@token.expose()}\n")
  @read_ok()
}

// Sends a request. `extra_time` is for one that the server may be slow to answer.
pub fn Link.request(edit self, bytes: [u8], extra_time: Duration = 0s) {
  // A dead connection looks like a slow server, so each silence in a row gets twice as long.
  silences = min(@troubles.count(trouble => trouble is :silent), max_doublings)
  @patience = (max(min_patience, min(@wait / 2, max_patience)) + extra_time) * (1 << silences)

  socket = @socket else panic("requests are only made in keep_trying")
  (ending, _) = tasks.limit_waits(@time_left(), () => net.write_counted(socket, bytes, @patience))
  match ending {
    :sent => {}
    :closed | :malformed => fail Trouble.dropped
    :timed_out | :canceled => fail Trouble.silent
  }
}

// Returns a reply's next line, or none at its OK. It fails if the reply ends with ERR.
pub fn Link.read_line(edit self) -> Text? {
  loop {
    rest = @input[@consumed..]
    if rest.first_items(protocol.max_line_size).find('\n') is some(size) {
      line = copy rest[..size].utf8() else fail Failure.bad_reply
      @consumed += size + 1
      if protocol.parse_reason(line) is some(reason) { fail_for(reason) }
      return if protocol.is_ok(line) { none } else { line }
    }

    if rest.size >= protocol.max_line_size { fail Failure.bad_reply }
    @receive()
  }
}

pub fn Link.read_ok(edit self) {
  if @read_line() is not none { fail Failure.bad_reply }
}

pub fn Link.read_exact(edit self, size: Size) -> List<u8> {
  while @input.size - @consumed < size { @receive() }
  @consumed += size
  copy @input[@consumed - size..@consumed]
}

fn Link.receive(edit self) {
  @input.remove_range(0, @consumed)
  @consumed = 0
  socket = @socket else panic("replies are only read in keep_trying")
  ending = tasks.limit_waits(@time_left(), () => {
    net.read_or_idle(socket, edit @input, bytes_per_read, @patience)
  })

  match ending {
    :ok(_) => {}
    :closed | :malformed => fail Trouble.dropped
    :timed_out | :canceled => fail Trouble.silent
  }
}

fn fail_for(reason: Str) -> never {
  match Refusal.from_name(reason) {
    some(:try_later) => fail Trouble.try_later
    some(:incomplete) => fail Trouble.incomplete
    some(refusal) => fail Failure.refused(refusal)
    none => fail Failure.bad_reply
  }
}
