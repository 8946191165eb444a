// The record of a wafer's spots, from when each is submitted until it has its one answer.
import ./neighbors { ClearSpot }
import ./rules { has_no_repeats }
import ./sample { Sample }
import ./units { Estimate, Position }

pub type Wafer { pub readonly spots: Map<Text, Spot> = Map() }
  // No spot is ever dropped or moved, and no answer ever changes.
  claim every method { keeps_spots(old @spots, @spots) }

pub data Spot { position: Position, stage: Stage }
pub type Stage = searching(Request) | doubtful(Request) | answered(Outcome)

// An estimate is held by a pointer to keep spots small, since each call looks through them all.
pub type Outcome =
  | clear(Frozen<Estimate>)
  | guided(Frozen<Estimate>)
  | ambiguous
  | failed
  | canceled

// What's kept of a spot's call until it's answered.
pub data Request { sample: Frozen<Sample>, bytes: Size }

pub spec fn keeps_spots(before: Map<Text, Spot>, after: Map<Text, Spot>) -> Bool {
  every name, was in before {
    after.get(name) is some(now)
      and identical(now.position, was.position)
      and (was.stage is not :answered(_) or identical(now.stage, was.stage))
  }
}

pub fn Wafer.new() -> Wafer { Wafer {} }

// Returns false if the wafer already has a spot of that name.
pub fn Wafer.submit(edit self, name: Str, take spot: Spot) -> Bool {
  claim result == not (old @spots).has(name)
  claim @spots.has(name) and @spots.size == old @spots.size + if result { 1 } else { 0 }

  if @spots.has(name) { return false }
  @spots[name] = spot
  true
}

pub fn Wafer.is_unanswered(self, name: Str) -> Bool {
  @spots.get(name) is some(spot) and spot.stage is not :answered(_)
}

pub fn Wafer.answer(edit self, name: Str, take outcome: Outcome) {
  proved require @is_unanswered(name)
  claim @spots.get(name) is some(spot)
    and spot.stage is :answered(kept)
    and identical(kept, old outcome)
  claim @spots.size == old @spots.size

  @spots[name].stage = :answered(outcome)
}

// Sets a spot that was being searched aside, to wait for its neighbors.
pub fn Wafer.defer(edit self, name: Str) {
  :searching(request) = @spots[name].stage else panic("only a search finds a spot doubtful")
  @spots[name].stage = :doubtful(request)
}

// Marks a spot as being searched again if it's doubtful, and then returns its request.
pub fn Wafer.resume(edit self, name: Str) -> Request? {
  :doubtful(request) = copy @spots[name].stage else return none
  @spots[name].stage = :searching(request)
  request
}

// These are all of the spots that were clear by themselves. One that was guided is never among
// them.
pub spec fn are_clear_spots_of(clear: [ClearSpot], wafer: Wafer) -> Bool {
  (every found in clear {
    wafer.spots.get(found.name) is some(spot)
      and spot.stage is :answered(:clear(estimate))
      and identical(found.thickness, estimate.thickness_nm)
      and identical(found.position, spot.position)
  })
    and every name, spot in wafer.spots {
      spot.stage is not :answered(:clear(_)) or any found in clear { found.name == name }
    }
}

pub fn Wafer.clear_spots(self) -> List<ClearSpot> {
  claim are_clear_spots_of(result, self) and has_no_repeats(result)

  @spots.filter_map((name, spot) => {
    :answered(:clear(estimate)) = spot.stage else return none
    some(ClearSpot { name, position: spot.position, thickness: estimate.thickness_nm })
  })
}

pub fn Wafer.is_searching(self) -> Bool { @spots.any((_, spot) => spot.stage is :searching(_)) }

// The backlog is the samples of all the spots that have no answer yet.
pub fn Wafer.backlog_bytes(self) -> Int {
  claim result == @backlog_bytes_spec()

  var total = 0
  for _, spot in @spots { total += spot.stage.bytes() }
  total
}

// This is the part of the backlog that no search will free before the close.
pub fn Wafer.doubtful_bytes(self) -> Int {
  claim result == @doubtful_bytes_spec()

  var total = 0
  for _, spot in @spots {
    if spot.stage is :doubtful(request) { total += request.bytes }
  }

  total
}

// Returns how large the sample that's being kept was, as the instrument sent it.
pub fn Stage.bytes(self) -> Size {
  match self {
    :searching(request) | :doubtful(request) => request.bytes
    :answered(_) => 0
  }
}

// The rest are for claims, and never run.

pub spec fn Stage.request(self) -> Request? {
  if self is :searching(request) | :doubtful(request) { request } else { none }
}

pub spec fn Wafer.backlog_bytes_spec(self) -> Int {
  @spots.values()
    .sum(spot => if spot.stage.request() is some(request) { Int(request.bytes) } else { 0 })
}

pub spec fn Wafer.doubtful_bytes_spec(self) -> Int {
  @spots.values().sum(spot => if spot.stage is :doubtful(request) { Int(request.bytes) } else { 0 })
}
