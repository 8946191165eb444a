// film-thickness --listen HOST:PORT
//
// Fits coating thicknesses to the light that a wafer's spots reflect. README.md has the protocol.

import cli
import net
import tasks
import server/listener
import ./bench
import ./session
import ./talk

// Jobs and reports only pass through the functions whose claims say what's in them.
claim never uses bench.Bench.add_job except [session.Session.handle, session.Session.next_reply]
claim never uses bench.Bench.add_report except [bench.run]
claim never uses bench.Bench.next_report except [session.Session.next_reply]

data Options is cli.Cli {
  listen: net.Address,  // where instruments connect
}

// The exit code is 2 for a bad option, and 1 for any other failure.
fn main() {
  Options { listen: address } = cli.read<Options>("film-thickness")
  has_listened = listener.serve(
    address.host,
    address.port,
    talk.options,
    port => Console.line("listening on {address.line_with_port(port)}"),
    connection => talk.handle_connection(edit connection),
    talk.send_goodbye,
  )
  if not has_listened { tasks.quit(1) }
}
