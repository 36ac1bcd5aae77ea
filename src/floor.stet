// Where each body is, as far as the scans say, and which slots the line has passed.
import ./plan { Slot }

// A holding lane, from 0.
pub type Lane = Size

pub type Checkpoint = paint | repair | out | lane(Lane) | line

// `conveyor` runs from the paint shop to the lanes, and holds the time that the body left paint.
pub type Place = unpainted | repair | out | conveyor(Moment) | lane(Lane) | built

pub type Decision = skip | cancel

pub data Status {
  place: Place = :unpainted,
  // The time on its last scan that counted.
  scanned: Moment? = none,
  is_acknowledged: Bool = false,
  is_canceled: Bool = false,
}

pub type Floor {
  pub readonly cars: List<Status>,
  // The bodies in each lane and on the conveyor, front first.
  pub readonly lanes: List<List<Slot>>,
  pub readonly conveyor: List<Slot> = [],
  // The order in which bodies left the paint shop, including those that have since been built.
  pub readonly painted: List<Slot> = [],
  // The line has passed every slot before this one.
  pub readonly line_at: Slot = 0,
  // The latest time on the build that last moved the line, or on one that was reported after it.
  // `takt_start` needs it for builds from the future, since `cars` doesn't say which came first.
  latest_since_advance: Moment? = none,
}
  claim @line_at <= @cars.size

  // No car is passed over without being listed.
  claim every slot in 0..@cars.size {
    if @cars[slot].place is :built { slot < @line_at }
  }

  // And the line has passed no slot unless a later car is built.
  claim @line_at == 0 or @cars[@line_at - 1].place is :built

  claim (@latest_since_advance is none) == (@line_at == 0)
  claim if @latest_since_advance is some(time) {
    any car in @cars { car.place is :built and car.scanned == time }
  }

  // A body has a place once it's scanned, and its time on the conveyor runs from that scan.
  claim every car in @cars { (car.place is :unpainted) == (car.scanned is none) }
  claim every car in @cars {
    if car.place is :conveyor(since) { car.scanned == since }
  }

  // Only building or canceling a car takes it off the list.
  claim every method { keeps_skipped(old self, self) }

  // A lane or the conveyor only holds cars whose place it is, so a built car is in none of them.
  claim every lane, bodies in @lanes {
    every body in bodies {
      body < @cars.size and @cars[body].place is :lane(own) and own == lane
    }
  }

  claim every body in @conveyor { body < @cars.size and @cars[body].place is :conveyor(_) }

  // It holds all of those cars.
  claim every slot, car in @cars {
    if car.place is :lane(lane) { lane < @lanes.size and @lanes[lane].has(slot) }
  }

  claim every slot, car in @cars {
    if car.place is :conveyor(_) { @conveyor.has(slot) }
  }

  // A body that's in repair or taken out isn't in the painted order.
  claim every body in @painted {
    body < @cars.size and @cars[body].place is :conveyor(_) | :lane(_) | :built
  }

  claim every bodies in @lanes { has_no_repeats(bodies) }
  claim has_no_repeats(@conveyor) and has_no_repeats(@painted)

pub spec fn has_no_repeats(bodies: [Slot]) -> Bool {
  every j in 0..bodies.size {
    every i in 0..j { bodies[i] != bodies[j] }
  }
}

pub spec fn keeps_skipped(before: Floor, after: Floor) -> Bool {
  after.cars.size == before.cars.size and every slot in 0..before.cars.size {
    if before.is_skipped(slot) {
      after.is_skipped(slot) or after.cars[slot].place is :built or after.cars[slot].is_canceled
    }
  }
}

pub fn Floor.new(car_count: Size, lane_count: Size) -> Floor {
  claim result.cars.size == car_count and every car in result.cars { car == Status {} }
  claim result.lanes.size == lane_count and result.line_at == 0

  Floor { cars: List.filled(car_count, Status {}), lanes: List.filled(lane_count, List<Slot>()) }
}

// A floor that has only had this one's decisions.
pub fn Floor.without_scans(self) -> Floor {
  claim result.cars.size == @cars.size and result.lanes.size == @lanes.size
  claim every slot, car in @cars {
    result.cars[slot] == Status { ..car, place: :unpainted, scanned: none }
  }

  Floor {
    cars: @cars.map(car => Status { ..car, place: :unpainted, scanned: none }),
    lanes: List.filled(@lanes.size, List<Slot>()),
  }
}

// Whether the car still has to be built.
pub fn Floor.is_owed(self, slot: Slot) -> Bool {
  require slot < @cars.size

  @cars[slot].place is not :built and not @cars[slot].is_canceled
}

pub fn Floor.is_skipped(self, slot: Slot) -> Bool {
  require slot < @cars.size

  @is_owed(slot) and (slot < @line_at or @cars[slot].is_acknowledged)
}

// Whether the line still expects this car in its own slot.
pub fn Floor.is_open(self, slot: Slot) -> Bool {
  require slot < @cars.size

  claim result
    == (slot >= @line_at and not @cars[slot].is_acknowledged and not @cars[slot].is_canceled)

  @is_owed(slot) and not @is_skipped(slot)
}

// The time that the next takt runs from. A missed scan may be added after newer ones, so that's the
// latest of any build. One that's dated in the future only counts until the line has moved on,
// which is when `latest_since_advance` drops it.
pub fn Floor.takt_start(self, now: Moment) -> Moment? {
  claim (result is none) == (@line_at == 0)
  claim if result is some(last) {
    (any car in @cars { car.place is :built and car.scanned == last })
      and if @latest_since_advance is some(future) and future > now {
        last == future
      } else {
        last <= now
      }
  }

  claim every car in @cars {
    if car.place is :built and car.scanned is some(built) and built <= now {
      result is some(last) and last >= built
    }
  }

  var last = try @latest_since_advance
  for car in @cars {
    if car.place is :built and car.scanned is some(built) and last < built <= now { last = built }
  }

  last
}

pub fn Floor.skipped(self) -> List<Slot> {
  claim every slot in 0..@cars.size { result.has(slot) == @is_skipped(slot) }
  claim has_no_repeats(result)
  claim every slot in result {
    slot < @cars.size and @cars[slot].place is not :built and not @cars[slot].is_canceled
  }

  // A car that a planner has skipped is on the list, unless it's built or canceled.
  claim every slot, car in @cars {
    if car.is_acknowledged { result.has(slot) or car.place is :built or car.is_canceled }
  }

  // So is one that a later car was built ahead of.
  claim every slot in 0..@cars.size {
    every later in slot..@cars.size {
      if @cars[later].place is :built {
        result.has(slot) or @cars[slot].place is :built or @cars[slot].is_canceled
      }
    }
  }

  var slots = List<Slot>()
  for slot in 0..@cars.size {
    if @is_skipped(slot) { slots.push(slot) }
  }

  slots
}

pub table Refusal | message: Str {
  already_built   | "that car is already built"
  no_such_lane    | "there's no such lane"
  repeated        | "it repeats that car's last scan"
  outdated        | "it's dated before that car's last scan"
}

spec fn place_after(checkpoint: Checkpoint, time: Moment) -> Place {
  match checkpoint {
    :paint => :conveyor(time)
    :repair => :repair
    :out => :out
    :lane(lane) => :lane(lane)
    :line => :built
  }
}

fn is_repeat(place: Place, checkpoint: Checkpoint) -> Bool {
  match checkpoint {
    :paint => place is :conveyor(_)
    :repair => place is :repair
    :out => place is :out
    :lane(lane) => place == :lane(lane)
    :line => place is :built
  }
}

// Fails with the reason that this scan wouldn't count.
pub fn Floor.check_scan(self, slot: Slot, checkpoint: Checkpoint, time: Moment) {
  require slot < @cars.size

  if @cars[slot].place is :built { fail Refusal.already_built }
  if checkpoint is :lane(lane) and lane >= @lanes.size { fail Refusal.no_such_lane }
  if is_repeat(@cars[slot].place, checkpoint) { fail Refusal.repeated }
  if checkpoint is not :line and @cars[slot].scanned is some(last) and time < last {
    fail Refusal.outdated
  }
}

spec fn others(bodies: [Slot], slot: Slot) -> [Slot] { bodies.filter(body => body != slot) }

// Moves a body to where it was scanned. Scanners miss bodies, so it can come from anywhere, and a
// lane can end up with more than it holds.
pub fn Floor.scan(edit self, slot: Slot, checkpoint: Checkpoint, time: Moment) {
  require slot < @cars.size

  claim if fails { identical(self, old self) }
  claim every other in 0..@cars.size { other == slot or @cars[other] == (old @cars)[other] }
  claim @cars[slot].is_canceled == (old @cars)[slot].is_canceled
  claim (@cars[slot].place is :built) == ((old @cars)[slot].place is :built or checkpoint is :line)
  claim @cars[slot].is_acknowledged == (old @cars)[slot].is_acknowledged

  // A scan is believed, unless the car is built, there's no such lane, it repeats the car's last
  // one, or it's older than that and isn't `line`.
  spec car = (old @cars)[slot]
  claim fails
    == (car.place is :built
      or (checkpoint is :lane(lane) and lane >= @lanes.size)
      or (car.scanned is some(last)
        and (car.place == place_after(checkpoint, last)
          or (time < last and checkpoint is not :line))))
  claim if succeeds {
    @cars[slot].place == place_after(checkpoint, time) and @cars[slot].scanned == time
  }

  // The body leaves its queue and joins the back of its new one. The others keep their order.
  claim @lanes.size == old @lanes.size
  claim if succeeds {
    every lane, bodies in old @lanes {
      if checkpoint is :lane(entered) and entered == lane {
        @lanes[lane] == others(bodies, slot) + [slot]
      } else {
        @lanes[lane] == others(bodies, slot)
      }
    }
  }

  claim if succeeds {
    @conveyor == others(old @conveyor, slot) + if checkpoint is :paint { [slot] } else { [] }
  }

  claim if succeeds {
    match checkpoint {
      :paint => @painted == others(old @painted, slot) + [slot]
      :repair | :out => @painted == others(old @painted, slot)
      :lane(_) | :line => @painted == old @painted
    }
  }

  // No scan lets a body pass another that stays in the same lane.
  claim every lane, bodies in old @lanes {
    if bodies.has(slot) and @lanes[lane].has(slot) { @lanes[lane] == bodies }
  }

  // Only a build moves the line, and never backward.
  claim if succeeds and checkpoint is :line {
    @line_at == max(old @line_at, slot + 1)
      and @latest_since_advance
        == if slot < old @line_at { max((old @latest_since_advance) else time, time) } else { time }
  } else {
    @line_at == old @line_at and @latest_since_advance == old @latest_since_advance
  }

  // News of a slot that the line has passed never brings the next takt forward.
  claim every now: Moment {
    if slot < old @line_at and (old self).takt_start(now) is some(before) {
      @takt_start(now) is some(after) and after >= before
    }
  }

  @check_scan(slot, checkpoint, time)

  place = @cars[slot].place
  @cars[slot].scanned = time
  if place is :conveyor(_) { remove_body(edit @conveyor, slot) }
  if place is :lane(lane) { remove_body(edit @lanes[lane], slot) }

  // A body that goes back to be repaired or painted gives up its position in the painted order.
  if place is not :unpainted and checkpoint is :paint | :repair | :out {
    remove_body(edit @painted, slot)
  }

  match checkpoint {
    :paint => {
      @cars[slot].place = :conveyor(time)
      @conveyor.push(slot)
      @painted.push(slot)
    }
    :repair => @cars[slot].place = :repair
    :out => @cars[slot].place = :out
    :lane(lane) => {
      @cars[slot].place = :lane(lane)
      @lanes[lane].push(slot)
    }
    :line => {
      @cars[slot].place = :built

      is_belated = slot < @line_at and @latest_since_advance is some(last) and time < last
      if not is_belated { @latest_since_advance = time }
      @line_at = max(@line_at, slot + 1)
    }
  }
}

fn remove_body(edit bodies: List<Slot>, slot: Slot) {
  proved require has_no_repeats(bodies)
  claim bodies == others(old bodies, slot)
  claim has_no_repeats(bodies)

  if bodies.find(slot) is some(at) { _ = bodies.remove(at) }
}

// The result doesn't depend on how decisions fall among the scans, so each can have its own file.
pub fn Floor.decide(edit self, slot: Slot, decision: Decision) {
  require slot < @cars.size

  claim every other in 0..@cars.size { other == slot or @cars[other] == (old @cars)[other] }
  claim @cars[slot].place == (old @cars)[slot].place
  claim @cars[slot].is_canceled == ((old @cars)[slot].is_canceled or decision is :cancel)
  claim if decision is :skip and @is_owed(slot) { @is_skipped(slot) }
  claim @cars[slot].is_acknowledged == ((old @cars)[slot].is_acknowledged or decision is :skip)

  // A decision moves no body, and doesn't move the line.
  claim @lanes == old @lanes and @conveyor == old @conveyor and @painted == old @painted
  claim @line_at == old @line_at and @latest_since_advance == old @latest_since_advance

  match decision {
    :skip => @cars[slot].is_acknowledged = true
    :cancel => @cars[slot].is_canceled = true
  }
}
