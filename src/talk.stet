// Handles one connection: it signs the client in, and then answers its requests in order.
import error
import io
import net
import sha256
import tasks
import server/auth_throttle
import server/config
import server/listener { Connection }
import ./protocol { Refusal, Request, Span }
import ./state { Key }
import ./uploads { Uploads, Wanted }

pub const options: listener.Options = listener.Options {
  shutdown_timeout: 4s,
  request_read_timeout: 5m,
  memory_per_connection: 2 * protocol.max_piece_size,
  limits: tasks.Limits { cpu: :per_slice(10s), memory: 64 << 20 },
}

pub fn handle_connection(edit connection: Connection, tokens: config.Tokens, uploads: Uploads) {
  // Every request is carried out for the user whose token began the connection.
  claim before respond(_, _, user, _) {
    any sign_in(_, _) returned name { name == user }
  }

  user = sign_in(edit connection, tokens) else return refuse(edit connection, :denied)
  connection.send(protocol.ok_line)
  loop {
    // A bad line closes the connection, since there's no telling where the next request starts.
    request = protocol.parse_request(next_line(edit connection))
      else return refuse(edit connection, :bad_request)

    respond(edit connection, uploads, user, request) catch e {
      match e {
        listener.EndReason(reason) => fail reason
        Refusal(refusal) => refuse(edit connection, refusal)
        io.Error(failure) => {
          Log.line("can't use an upload's file: {failure}")
          refuse(edit connection, :try_later)
        }
        error.Error(failure) => {
          Log.line("can't save a change: {failure}")
          refuse(edit connection, :try_later)
        }
      }
    }
  }
}

fn next_line(edit connection: Connection) -> List<u8> {
  connection.mark_idle()  // A shutdown doesn't wait for a connection that is between requests.
  connection.read_line(protocol.max_line_size)
}

// Returns the user's name.
fn sign_in(edit connection: Connection, tokens: config.Tokens) -> Text? {
  claim if succeeds and result is some(user) {
    auth_throttle.verify_token_text returned :valid(user)
  }

  line = next_line(edit connection)
  token = try protocol.parse_sign_in(line)
  :valid(user) = auth_throttle.verify_token_text(connection.socket, token, tokens) else return none
  user
}

fn respond(edit connection: Connection, uploads: Uploads, user: Str, request: Request) {
  // A request only reaches its own user's uploads.
  claim before Uploads.open(_, wanted, _, _) { wanted.key.user == user }
  claim before Uploads.begin(_, key, _, _, _) { key.user == user }
  claim before Uploads.add_piece(_, wanted, _, _) { wanted.key.user == user }
  claim before Uploads.read(_, wanted, _, _) { wanted.key.user == user }
  claim before Uploads.finish(_, wanted) { wanted.key.user == user }
  claim before Uploads.delete(_, wanted) { wanted.key.user == user }
  claim before Uploads.tag(_, key) { key.user == user }
  claim before Uploads.list(_, owner) { owner == user }

  // A damaged piece goes no further.
  claim before Uploads.add_piece(_, _, _, piece) {
    request is :piece(_, _, _, checksum) and sha256.sha256(piece) == checksum
  }

  match request {
    :open(which, size, id) =>
      send_needed(edit connection, uploads.open(Wanted(user, which), size, id))
    :begin(name, size, id, spared) => {
      (upload, needed) = uploads.begin(Key { user, name }, size, id, spared)
      connection.send(protocol.tag_line(upload.tag) + protocol.rules_line(upload.rules))
      send_needed(edit connection, needed)
    }
    :piece(which, offset, size, checksum) => {
      piece = connection.read_exact(size)
      if sha256.sha256(piece) != checksum { fail Refusal.checksum }
      uploads.add_piece(Wanted(user, which), offset, piece)
    }
    :read(which, offset, size) => {
      text = uploads.read(Wanted(user, which), offset, size)
      connection.send(protocol.text_lines(text))
    }
    :finish(which) => match uploads.finish(Wanted(user, which)) {
      :finished(positions) => send_file(edit connection, positions)
      :incomplete(needed) => {
        send_needed(edit connection, needed)
        fail Refusal.incomplete
      }
    }
    :delete(which) => uploads.delete(Wanted(user, which))
    :tag(name) => connection.send(protocol.tag_line(uploads.tag(Key { user, name })))
    :list => connection.send(uploads.list(user).map(summary => summary.line()).join(""))
  }

  connection.send(protocol.ok_line)
}

fn send_needed(edit connection: Connection, spans: [Span]) {
  connection.send(spans.map(protocol.need_line).join(""))
}

fn send_file(edit connection: Connection, file: io.File) {
  file.read_with(chunk => connection.send(chunk)) catch io.Error(failure) {
    // Part of a line may have been sent, so it's too late for a refusal.
    Log.line("can't read an upload's file: {failure}")
    fail listener.EndReason.aborted
  }
}

fn refuse(edit connection: Connection, refusal: Refusal) { connection.send(refusal.line()) }

pub fn send_goodbye(socket: net.Conn, reason: listener.EndReason) {
  match reason {
    :full => _ = Net.write(socket, Refusal.try_later.line())
    :too_long => _ = Net.write(socket, Refusal.bad_request.line())
    :draining | :idle | :stopped(_) | :closed | :aborted => {}
  }
}
