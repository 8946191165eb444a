// Handles one instrument's connection: it reads the calls, and sends the replies.
import net
import tasks
import server/listener { Connection }
import ./bench { Bench }
import ./protocol { Call, Farewell, Goodbye, Open, Opened, Refused, Reply, parse_call }
import ./session { NoRoomYet, Quota, Session }

const max_line_size = 1 << 20

// An instrument may send this much before it reads any reply.
const max_read_ahead = 64 << 20

// How long an instrument that has opened a wafer may be silent, or leave its replies unread.
const max_silence = 30m

pub const options: listener.Options = listener.Options {
  shutdown_timeout: 4s,
  read_timeout: 60s,
  files_per_connection: 0,
  memory_per_connection: 128 << 20,
  limits: tasks.Limits { cpu: :per_slice(2m), memory: 1 << 30 },
}

pub fn handle_connection(edit connection: Connection) {
  var held: Call? = none
  loop {
    connection.mark_idle()

    // With no wafer to lose, a bad line ends the connection: it may be some other protocol.
    call = (held.take() else read_call(edit connection)) catch Refused(refused) {
      return send(edit connection, :refused(refused))
    }

    if call is :open(open) {
      held = serve_wafer(edit connection, open)
    } else {
      send(edit connection, :refused(Refused { reason: :no_open_wafer, spot: call.spot() }))
    }
  }
}

fn read_call(edit connection: Connection) -> Call {
  parse_call(connection.read_line(max_line_size))
}

// Serves a wafer until its map is sent, and returns a call that was read ahead, if there's one.
// The bench ends with the wafer, so none of its work can turn up in the next.
fn serve_wafer(edit connection: Connection, open: Open) -> Call? {
  send(edit connection, :opened(Opened { wafer: open.wafer }))
  with Bench = bench.new() {
    tasks.cancel_when(() => converse(edit connection, open.wafer), () => bench.work(open.criteria))
  }
}

fn converse(edit connection: Connection, title: Str, quota: Quota = Quota {}) -> Call? {
  claim before Session.new(named, _) { named == title and Session.new never called }

  // Apart from refusals, what's sent is just what the session said, and none of that is held back.
  claim before send(_, reply) {
    reply is :refused(_)
      or (last Session.handle returned some(ready) and identical(ready, reply))
      or (last Session.next_reply returned some(due) and identical(due, reply))
  }

  claim after Session.handle(_, _) returned some(ready) { send(reply: ready) called }
  claim after Session.next_reply(_) returned some(due) { send(reply: due) called }

  allow_long_silences(edit connection)
  var session = Session(title, quota)
  loop {
    send_due_replies(edit connection, edit session)
    if session.phase is :closed { return none }

    match next_event(edit connection, session.is_searching()) {
      :report => {}
      :bad_line(refused) => send(edit connection, :refused(refused))
      :call(call) if session.phase is :open or call is :cancel(_) =>
        serve_call(edit connection, edit session, call)

      // A wafer that's closing only takes cancels. Any other call waits until its map is sent.
      :call(call) => {
        finish_searches(edit connection, edit session)
        return call
      }
      :end_of_calls => {
        finish_searches(edit connection, edit session)
        return none
      }
    }
  }
}

fn allow_long_silences(edit connection: Connection) {
  connection.idle_timeout = max_silence
  connection.read_timeout = max_silence
  connection.write_timeout = max_silence
}

// After `end_of_calls` the instrument may still be reading, if it closed only its sending side.
type Event = report | call(Call) | bad_line(Refused) | end_of_calls

fn next_event(edit connection: Connection, is_searching: Bool) -> Event {
  input = read_line_or_report(edit connection, is_searching) catch ending {
    match ending {
      :too_long => {
        connection.skip_line()
        return :bad_line(Refused { reason: :line_too_long })
      }
      :closed => return :end_of_calls
      else => fail ending
    }
  }

  line = input else return :report
  :call(parse_call(line) catch refused { return :bad_line(refused) })
}

// Returns none if a report comes first.
fn read_line_or_report(edit connection: Connection, is_searching: Bool) -> List<u8>? {
  connection.mark_idle()
  patience = if is_searching { forever } else { max_silence }
  match connection.wait_for_input_or(bench.report_ready, patience, () => Bench.has_report()) {
    :input => connection.read_line_or(max_line_size, bench.report_ready, () => Bench.has_report())
    :condition_met => none
    :timed_out => fail listener.EndReason.idle
  }
}

// While a measure waits for room in the backlog, answers go out, but no other call is read.
fn serve_call(edit connection: Connection, edit session: Session, call: Call) {
  proved require session.phase is :open or call is :cancel(_)
  claim after Session.handle(_, _) returned some(ready) { send(reply: ready) called }
  claim after Session.next_reply(_) returned some(due) { send(reply: due) called }

  // The call isn't dropped while it waits.
  claim if succeeds { Session.handle returned _ or Session.handle failed Refused }

  loop {
    reply = session.handle(call) catch failure {
      match failure {
        Refused(refused) => some(Reply.refused(refused))
        NoRoomYet(_) => {
          wait_for_room(edit connection)
          send_due_replies(edit connection, edit session)
          continue
        }
      }
    }

    if reply is some(ready) { send(edit connection, ready) }
    return
  }
}

// The wafer is still open, so a shutdown would abandon it whatever came of this wait. Nothing wakes
// the wait for one, so it has to look.
fn wait_for_room(edit connection: Connection) {
  connection.mark_idle()
  while not Bench.has_report() {
    if listener.is_draining() { fail listener.EndReason.draining }
    wait_for_report(edit connection, 250ms)
  }
}

// Sends every reply that can come without another call. This doesn't look for a shutdown, since the
// last replies and the map may yet be sent before `shutdown_timeout` ends the connection.
fn finish_searches(edit connection: Connection, edit session: Session) {
  loop {
    send_due_replies(edit connection, edit session)
    if not session.is_searching() { return }
    wait_for_report(edit connection, forever)
  }
}

// This also returns, once, if the instrument closes its sending side.
fn wait_for_report(edit connection: Connection, timeout: Duration) {
  _ = connection.wait_for(bench.report_ready, timeout, () => Bench.has_report())
}

fn send_due_replies(edit connection: Connection, edit session: Session) {
  while session.next_reply() is some(reply) { send(edit connection, reply) }
}

fn send(edit connection: Connection, reply: Reply) {
  connection.send_while_reading(reply.line(), max_read_ahead)
}

pub fn send_goodbye(socket: net.Conn, ending: listener.EndReason) {
  reason: Farewell = match ending {
    :full => :server_full
    :draining => :shutting_down
    :idle => :idle
    :too_long => :line_too_long
    :stopped(_) | :closed | :aborted => return
  }

  _ = Net.write(socket, Reply.goodbye(Goodbye { reason }).line())
}
