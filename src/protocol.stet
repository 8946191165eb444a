// What goes over the wire: one JSON object on each line, in both directions.
import json { Json }
import ./units { Name }

pub type Call = open(Open) | close
pub Call is Json { tag = :member("call") }

pub data Open { wafer: Name }

pub type Reply = opened(Opened) | map(WaferMap) | refused(Refused) | goodbye(Goodbye)
pub Reply is Json { tag = :member("reply") }

pub data Opened { wafer: Name }
pub data WaferMap { wafer: Name }

// A call that's refused changes nothing.
pub data Refused { reason: Refusal, detail: Text? = none }
pub type Refusal = bad_call | no_open_wafer | wafer_already_open

pub data Goodbye { reason: Farewell }
pub type Farewell = server_full | shutting_down | idle

pub fn parse_call(line: [u8]) -> Call {
  json.decode_strict<Call>(line) catch e { fail Refused { reason: :bad_call, detail: "{e}" } }
}

pub fn Reply.line(self) -> Text { "{json.encode(self)}\n" }
