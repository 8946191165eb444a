// What each of an instrument's calls does to the wafer that it has open.
import ./protocol { Call, Opened, Refused, Reply, WaferMap }
import ./units { Name }

pub type Session { wafer: Name? = none }

pub fn Session.new() -> Session { Session {} }

pub fn Session.has_wafer(self) -> Bool { @wafer is not none }

pub fn Session.handle(edit self, call: Call) -> Reply {
  match call {
    :open(open) => {
      if @has_wafer() { fail Refused { reason: :wafer_already_open } }
      @wafer = open.wafer
      :opened(Opened { wafer: open.wafer })
    }
    :close => {
      wafer = @wafer.take() else fail Refused { reason: :no_open_wafer }
      :map(WaferMap { wafer })
    }
  }
}
