// Checks that work which nobody wants is stopped. Searches take no time in a simulation, so this
// watches the built server. It counts CPU time and not seconds, so a busy machine doesn't matter.
import cores
import exec
import io
import net
import settings
import tasks
import /src/sample { Layer, Material, Sample }
import ./support/instrument { cancel, close, measure, open }

type Server { port: net.Port, pid: Int }
type Ending = cancel | reset | reset_after_close | hang_up

fn main() {
  program = Env.get("PROGRAM") else panic("PROGRAM isn't set")
  port = settings.port("PORT") else panic("PORT isn't set")
  if not io.exists("/proc/self/stat") {
    skip_file = Env.get("SKIP_FILE") else panic("SKIP_FILE isn't set")
    return io.save("{skip_file}", "there's no /proc to read CPU time from")
  }

  command = exec.any_program(program, ["--listen", "127.0.0.1:{port}"])
  :started(child) = exec.start(command, exec.Start { output: :pipe, error: :inherit })
    else panic("the server didn't start")
  if Exec.stream(child, :output)?.next() is none { panic("the server didn't start") }

  server = Server { port, pid: Exec.pid(child) }
  one_search = server.ticks_for_one_search()
  if one_search < 20 { panic("a search is too quick to show whether it's stopped") }

  for ending in Ending.all {
    // A hang-up looks like closing only the sending side, until a reply can't be delivered.
    allowed = if ending is :hang_up { 8 * cores.count() * one_search } else { one_search / 2 }
    spent = server.ticks_after(ending, one_search / 4)
    Log.line("{ending.name}: {spent} ticks, where a search takes {one_search}")
    if spent > allowed { panic("the searches went on") }
  }

  if exec.stop(child, :term, 10s) is not :exited(0) { panic("the server didn't stop cleanly") }
}

fn Server.ticks_for_one_search(self) -> Int {
  before = @ticks()
  client = @open_wafer(1)
  read_until(client, `"reply":"doubtful"`)
  @ticks() - before
}

// Starts many searches, ends them once they've had `head_start`, and returns what's spent after
// that.
fn Server.ticks_after(self, ending: Ending, head_start: Int) -> Int {
  spots = 32 * cores.count()
  started = @ticks()
  client = @open_wafer(spots)
  if ending is :reset_after_close { send(client, close) }
  while @ticks() < started + head_start { _ = tasks.sleep(10ms) }

  match ending {
    :cancel => {
      for number in reverse 0..spots { send(client, cancel("{number}")) }
      read_until(client, `{"reply":"canceled","spot":"0"}`)
    }
    :reset | :reset_after_close => net.reset(client)
    :hang_up => Net.close(client)
  }

  ended = @ticks()
  spent = @ticks_when_quiet() - ended

  // After the cancels, the wafer is still open, so it wasn't a disconnect that stopped the work.
  if ending is :cancel {
    send(client, close)
    read_until(client, "\"canceled\":{spots}}")
  }

  spent
}

// No thickness fits these readings, so each search uses its whole budget.
fn Server.open_wafer(self, spots: Int) -> net.Conn {
  material = Material { n: [2.0] }
  sample = Sample {
    wavelengths_nm: List.filled(64, 500.0),
    reflectance: List.filled(64, 0.9),
    noise: 0.002,
    layers: List.filled_by(3, at => Layer { name: "{at}", material, min_nm: 0.0, max_nm: 1e6 }),
    substrate: material,
  }

  client = net.connect("127.0.0.1", @port)
  send(client, open)
  read_until(client, "\n")
  for number in 0..spots { send(client, measure("{number}", sample)) }

  client
}

// Returns the CPU time of all the server's threads, in the kernel's ticks.
fn Server.ticks(self) -> Int {
  stat = io.read_text("/proc/{@pid}/stat")
  fields = (stat.cut_last(')').1 else panic("no program name")).words().list()
  fields[11..13].sum(field => field.to_int() else panic("not a number"))
}

fn Server.ticks_when_quiet(self) -> Int {
  loop {
    before = @ticks()
    _ = tasks.sleep(500ms)
    if @ticks() == before { return before }
  }
}

fn send(client: net.Conn, call: Str) { client.add("{call}\n".bytes) }

fn read_until(client: net.Conn, wanted: Str) {
  var received = List<u8>()
  while not received.contains(wanted) {
    received.extend(client.next() else panic("the server hung up"))
  }
}
