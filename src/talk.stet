// Handles one instrument's connection: it reads the calls, and sends the replies.
import net
import server/listener
import ./protocol { Farewell, Goodbye, Reply }
import ./session { Session }

const max_line_size = 1 << 20

pub const options: listener.Options = listener.Options {
  shutdown_timeout: 4s,
  files_per_connection: 0,
}

pub fn handle_connection(edit connection: listener.Connection) {
  var session = Session()
  loop {
    connection.mark_idle()
    line = connection.read_line(max_line_size)
    reply = session.handle(protocol.parse_call(line)) catch refused { Reply.refused(refused) }
    connection.send(reply.line())

    // A stranger may be speaking some other protocol, but a slip mustn't cost an open wafer.
    if reply is :refused(refused) and refused.reason is :bad_call and not session.has_wafer() {
      return
    }
  }
}

pub fn send_goodbye(socket: net.Conn, ending: listener.EndReason) {
  reason: Farewell = match ending {
    :full => :server_full
    :draining => :shutting_down
    :idle => :idle
    :too_long | :stopped(_) | :closed | :aborted => return
  }

  _ = Net.write(socket, Reply.goodbye(Goodbye { reason }).line())
}
