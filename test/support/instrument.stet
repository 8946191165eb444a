// What an instrument writes and reads, for the tests and the scripts. Calls are spelled out here,
// so that they don't change along with the server's types.
import json
import net
import /src/protocol { Reply }
import /src/wafer_map { WaferMap }

pub const open = `{"call":"open","wafer":"w"}`
pub const close = `{"call":"close"}`

pub fn open_with(criteria: Str) -> Text {
  `{"call":"open","wafer":"w","criteria":` + criteria + "}"
}

pub fn measure<T: json.Json>(spot: Str, sample: T, x_mm: F64 = 0.0, y_mm: F64 = 0.0) -> Text {
  measure_verbatim(spot, json.encode(sample), x_mm, y_mm)
}

// The sample is sent just as it's written, even if that isn't JSON.
pub fn measure_verbatim(spot: Str, sample: Str, x_mm: F64 = 0.0, y_mm: F64 = 0.0) -> Text {
  `{"call":"measure","spot":`
    + json.quote(spot)
    + ",\"x_mm\":{x_mm},\"y_mm\":{y_mm},\"sample\":{sample}}"
}

pub fn cancel(spot: Str) -> Text { `{"call":"cancel","spot":` + json.quote(spot) + "}" }

// Puts spaces inside a sample until it has just this many bytes.
pub fn padded_to(bytes: Int, sample: Str) -> Text {
  sample[..1] + " ".repeat(bytes - sample.size) + sample[1..]
}

pub fn as_lines(calls: [Text]) -> Text { calls.map(call => "{call}\n").join("") }

pub fn lines_in(received: [u8]) -> List<Text> {
  received.utf8_lossy().lines().map(line => "{line}")
}

// Returns the lines that come before the server hangs up.
pub fn read_to_end(client: net.Conn) -> List<Text> {
  var received = List<u8>()
  while client.next() is some(bytes) { received.extend(bytes) }
  lines_in(received)
}

pub fn replies_in(lines: [Text]) -> List<Reply> { lines.map(line => json.decode<Reply>(line)) }

// Returns the last reply to a spot.
pub fn answer_to(spot: Str, lines: [Text]) -> Reply {
  line = lines.last_where(each_line => json.parse(each_line).at("spot").as_text() == spot)
  json.decode<Reply>(line else panic("the spot has no reply"))
}

pub fn map_in(lines: [Text]) -> WaferMap {
  :map(map) = json.decode<Reply>(lines[lines.size - 1]) else panic("the last line isn't a map")
  map
}
