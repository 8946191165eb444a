// These tests run the real main on a simulated network and clock.
import server/scenarios { checkpoint, send_sigterm, write_bytes }

const open = `{"call":"open","wafer":"w"}`
const close = `{"call":"close"}`

fn with_server(scenario: fn()) {
  scenarios.run(main, settings: ["--listen", "127.0.0.1:8090"], scenario)
}

// Sends calls on the named connection, all at once, and returns the lines that come back.
fn send(connection: Str, calls: [Text]) -> List<Text> {
  received =
    write_bytes(connection, calls.map(call => "{call}\n").join(""), 1s).bytes().utf8_lossy()
  received.lines().map(line => "{line}")
}

test "a connection has one wafer open at a time" with scenarios {
  with_server(() => {
    expect send("a", [open]) == [`{"reply":"opened","wafer":"w"}`]
    expect send("a", [open]) == [`{"reply":"refused","reason":"wafer_already_open"}`]
    expect send("b", [close]) == [`{"reply":"refused","reason":"no_open_wafer"}`]
    expect send("a", [close]) == [`{"reply":"map","wafer":"w"}`]
    expect send("a", [open]) == [`{"reply":"opened","wafer":"w"}`]
  })
}

test "a bad line closes the connection, unless a wafer is open" with scenarios {
  with_server(() => {
    reply = write_bytes("stranger", "hello\n{open}\n", 1s)
    expect reply.bytes().starts_with(`{"reply":"refused","reason":"bad_call"`)
    expect reply.is_closed() and not reply.bytes().contains("opened")

    replies = send("a", [open, "hello", close])
    expect replies[1].contains("bad_call") and replies[2].starts_with(`{"reply":"map"`)
  })
}

test "a shutdown says goodbye, and doesn't wait for an open wafer" with scenarios {
  with_server(() => {
    _ = send("a", [open])
    since = checkpoint()
    send_sigterm()
    expect since.exit_codes() == [0]
    expect checkpoint().at - since.at < 1000
    expect send("a", []) == [`{"reply":"goodbye","reason":"shutting_down"}`]
  })
}
