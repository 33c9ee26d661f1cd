// The simulated drone that the tests fly. Places are meters east (x) and north (y) of a corner.

import ../coverage { PassReport, Recorder, Spot, ground_of }
import ../src/boundary { Place }
import ../src/ground { Coverage }
import ../src/ledger { Microliters }
import ../src/patches { Patch }
import ../src/plane { Point, direction_of, point }
import ../src/samples { place, rectangle, sprayer }
import ../src/settings { Settings }
import ../src/track { Millis }
import ./draws { Leg }

pub type Outage = no_fix | no_positions | wild_fixes | no_headings | no_heights | no_flow | no_radio

pub const positioning_outages = [Outage.no_fix, :no_positions, :wild_fixes, :no_radio]

pub type Reading = position(Place?) | heading(F64) | height(F64) | total(Microliters)

// A reading that's on its way to the station.
pub data Packet { arrives: Int, time: Millis, reading: Reading }

pub fn push(edit recorder: Recorder, time: Millis, reading: Reading) {
  match reading {
    :position(at) => recorder.push_position(time, at)
    :heading(degrees) => recorder.push_heading(time, degrees)
    :height(meters) => recorder.push_height(time, meters)
    :total(total) => recorder.push_flow(time, total)
  }
}

// A drone that flies at 5 m/s, and in each tick pushes every sensor's reading and polls.
pub data Drone {
  recorder: Recorder,
  settings: Settings,
  at: Point,
  heading: F64 = 0.0,
  height: F64 = 3.0,
  outage: Outage? = none,
  // What the receiver gives in place of the drone's true position.
  false_place: Place? = none,
  is_meter_silent: Bool = false,
  are_headings_and_heights_silent: Bool = false,
  tick_ms: Int = 100,
  time: Millis = 0,
  meter: Microliters = 0,
  reports: List<PassReport> = [],
  // The radio delays each reading by the next of these, over and over.
  delays: List<Int> = [0],
  // It delays each height by this much more.
  height_delay: Int = 0,
  sent_count: Size = 0,
  packets: List<Packet> = [],
  // When the liquid that has passed the meter in this flight lands.
  landings: Set<Int> = Set(),
}

// The microliters in a tenth of a second that meet the target of 50 L/ha.
pub const full_flow = 15_000

// A drone at this place, which hasn't been heard yet.
pub fn Drone.new(
  corners: [Place],
  x: F64 = 0.0,
  y: F64 = 0.0,
  settings: Settings = sprayer(),
) -> Drone {
  Drone { recorder: Recorder.new(corners, settings), settings, at: point(x, y) }
}

// A drone that has been heard once at this place.
pub fn drone_over(corners: [Place], x: F64, y: F64, settings: Settings = sprayer()) -> Drone {
  var drone = Drone.new(corners, x, y, settings)
  drone.tick(0)
  drone
}

pub fn with_top_speed(m_per_s: F64) -> Settings {
  Settings { ..sprayer(), top_speed_m_per_s: m_per_s }
}

// ---- Sending readings

pub fn Drone.tick(edit self, flow: Microliters) {
  @time += @tick_ms
  @meter += flow
  if flow > 0 { @landings.add(@time + @settings.spray_delay_ms) }
  if @outage == :no_radio { return }

  @push_motion()
  if @outage != :no_flow and not @is_meter_silent { @send(:total(@meter)) }
  @reports.append(@recorder.poll())
}

pub fn Drone.push_motion(edit self) {
  match @outage {
    some(:no_fix) => @send(:position(none))
    some(:wild_fixes) => @send(:position(place(F64(@time % 300), 500.0)))
    some(:no_positions | :no_radio) => {}
    else => @send(:position(@false_place else place(@at.x, @at.y)))
  }

  if @are_headings_and_heights_silent { return }
  if @outage != :no_headings { @send(:heading(@heading)) }
  if @outage != :no_heights { @send(:height(@height)) }
}

fn Drone.send(edit self, reading: Reading) {
  var arrives = @time + @delays[@sent_count % @delays.size]
  if reading is :height(_) { arrives += @height_delay }
  @sent_count += 1

  // The meter's totals stay in order, since one that goes back is refused.
  if reading is :total(_)
      and @packets.last_where(packet => packet.reading is :total(_)) is some(last) {
    arrives = max(arrives, last.arrives)
  }

  at = @packets.partition_point(packet => packet.arrives <= arrives)
  @packets.insert(at, Packet { arrives, time: @time, reading })
  @deliver_until(@time)
}

fn Drone.deliver_until(edit self, time: Int) {
  while not @packets.is_empty() and @packets[0].arrives <= time {
    packet = @packets.remove(0)
    push(edit @recorder, packet.time, packet.reading)
  }
}

pub fn Drone.end_flight(edit self) {
  @deliver_until(Int.max_value())
  @landings = Set()
  @reports.append(@recorder.end_flight())
}

// What a receiver with no fix may give for one reading. A stray fix is far from the drone.
pub type Flicker = nothing | true_fix | stray_fix

pub fn Drone.flicker(edit self, flicker: Flicker) {
  match flicker {
    :nothing => {}
    :true_fix => @send(:position(place(@at.x, @at.y)))
    :stray_fix => @send(:position(place(@at.x + 200.0, @at.y)))
  }
}

// ---- Flying

pub fn Drone.fly_to(edit self, x: F64, y: F64, flow: Microliters = full_flow) {
  start = copy @at
  ticks = ((point(x, y) - start).length() / 0.5).round().to_int_clamped(1)
  for i in 1..=ticks {
    @at = start.mix(point(x, y), F64(i) / F64(ticks))
    @tick(flow)
  }
}

// Flies straight on during an outage, which ends on arrival.
pub fn Drone.fly_in(edit self, outage: Outage, x: F64, y: F64, flow: Microliters = full_flow) {
  @outage = outage
  @fly_to(x, y, flow)
  @outage = none
}

// Hovers with the pump off, for long enough that the pass is reported.
pub fn Drone.rest(edit self) {
  for _ in 0..45 { @tick(0) }
}

// Hovers with the pump off, and returns points on the ground where liquid landed meanwhile.
pub fn Drone.hover(edit self, ticks: Int) -> List<Point> {
  var sprayed = List<Point>()
  for _ in 0..ticks {
    @tick(0)
    sprayed.append(@wet_points())
  }

  sprayed
}

// Flies a leg, and returns points on the ground where liquid landed meanwhile.
pub fn Drone.fly_leg(edit self, leg: Leg) -> List<Point> {
  var sprayed = List<Point>()
  @heading = F64(leg.heading) * 360.0 / 256.0
  for _ in 0..leg.ticks {
    @at += direction_of(F64(leg.bearing) * 360.0 / 256.0).scale(F64(leg.m_per_s) / 10.0)
    @tick(if leg.is_wet { full_flow } else { 0 })
    sprayed.append(@wet_points())
  }

  sprayed
}

// Points across the spray, if liquid is landing now.
fn Drone.wet_points(self) -> List<Point> {
  if not @landings.has(@time) { return [] }

  // The spray's ends are drawn in by what rounding the coordinates could add.
  half_spray = direction_of(@heading + 90.0).scale((3.0 + @height) / 2.0 - 0.03)
  [-1.0, -0.5, 0.0, 0.5, 1.0].map(part => @at + half_spray.scale(part))
}

// Begins another flight, and sprays one line.
pub fn Drone.spray_again(edit self, x: F64, from_y: F64, to_y: F64) {
  @at = point(x, from_y)
  @tick(0)
  @fly_to(x, to_y)
  @end_flight()
}

// Starts from rest at one end of a line, and sprays along it with the nose ahead. There's no fix
// after the first distance in `blind`, up to and including the second.
pub fn Drone.start_line(
  edit self,
  from: Point,
  to: Point,
  height_m: F64,
  volume_ul: Int,
  blind: (F64, F64) = (0.0, 0.0),
) {
  length = (to - from).length()
  ticks = (length / 0.5).round().to_int_clamped(1)
  start = copy @meter
  (@heading, @height) = ((to.x - from.x).atan2(to.y - from.y).to_degrees(), height_m)
  for tick in 0..=ticks {
    part = F64(tick) / F64(ticks)
    @at = from.mix(to, part)
    @outage = if blind.0 < length * part <= blind.1 { :no_fix } else { none }
    @tick(start + volume_ul * tick / ticks - @meter)
  }
}

// Sprays a line at a rate, as a flight of its own.
pub fn Drone.spray_line(
  edit self,
  from: Point,
  to: Point,
  l_per_ha: F64 = 50.0,
  height_m: F64 = 3.0,
  blind: (F64, F64) = (0.0, 0.0),
) {
  volume = (to - from).length() * @settings.width_at(height_m) * l_per_ha * 100.0
  @start_line(from, to, height_m, volume.round().to_int_clamped(0), blind)
  @end_flight()
}

// Sprays north along a lane of 100 m, with no fix from 40 to 60.
pub fn Drone.spray_blind_lane(edit self, x: F64) {
  @fly_to(x, 0.0, 0)
  @fly_to(x, 40.0)
  @fly_in(:no_fix, x, 60.0)
  @fly_to(x, 100.0)
}

// Covers a field that's 60 m square, in flights of its own. Each runs on past the field's edge, for
// the liquid that's still in the air.
pub fn Drone.cover_field(edit self) {
  (@heading, @height, @outage, @is_meter_silent, @delays) = (0.0, 3.0, none, false, [0])
  lead = F64(@settings.spray_delay_ms) / 200.0
  for lane in 0..10 {
    x = 3.0 + 6.0 * F64(lane)
    @at = point(x, -lead)
    @tick(0)
    @fly_to(x, 60.0 - lead)
    @fly_to(x, 60.0, 0)
    @end_flight()
  }
}

// Flies a field 40 m long, up and down these lanes, with the pump off between them.
pub fn drone_after_lanes(field_width: F64, lanes: [F64]) -> Drone {
  var drone = drone_over(rectangle(field_width, 40.0), lanes[0], 0.0)
  for i, x in lanes {
    drone.fly_to(x, drone.at.y, 0)
    drone.fly_to(x, if i % 2 == 0 { 40.0 } else { 0.0 })
    drone.rest()
  }

  drone
}

// Two lanes, with no fix for the last 20 m of the first and the first 20 m of the second.
pub fn drone_after_blind_turn(settings: Settings = sprayer()) -> Drone {
  var drone = drone_over(rectangle(12.0, 100.0), 3.0, 0.0, settings)
  drone.fly_to(3.0, 80.0)
  drone.fly_in(:no_fix, 3.0, 100.0)
  drone.fly_in(:no_fix, 9.0, 100.0, 0)
  drone.fly_in(:no_fix, 9.0, 80.0)
  drone.fly_to(9.0, 0.0)
  drone.end_flight()
  drone
}

// ---- Looking at the map and the reports

pub fn Drone.spot(self, x: F64, y: F64) -> Spot {
  @recorder.spot(place(x, y)) else panic("the test looks within the field")
}

// The coverage at each of these distances north, on the line that's `x` east.
pub fn Drone.coverages(self, x: F64, ys: [F64]) -> List<Coverage> {
  ys.map(y => @spot(x, y).coverage)
}

pub fn Drone.shows_as_covered(self, at: Point) -> Bool {
  @recorder.spot(place(at.x, at.y))?.coverage == :covered
}

// The mean rate over 10 m northward, which evens out the centimeter steps of the coordinates.
pub fn Drone.rate_from(self, x: F64, y: F64) -> F64 {
  var total = 0.0
  for i in 0..20 { total += @spot(x, y + F64(i) / 2.0).l_per_ha }
  total / 20.0
}

// The areas that are covered, have too little, have too much and are unverified.
pub fn Drone.areas(self) -> [F64; 4] {
  survey = @recorder.survey()
  [survey.covered_m2, survey.too_little_m2, survey.too_much_m2, survey.unverified_m2]
}

pub fn outlines(found: [Patch]) -> List<(Coverage, F64, F64, F64)> {
  found.map(
    patch => (patch.coverage, patch.area_m2, patch.length_m.round(), patch.l_per_ha.round())
  )
}

pub fn Drone.findings(self) -> List<List<(Coverage, F64, F64, F64)>> {
  @reports.map(report => outlines(report.patches))
}

// The area of gap that each run of the latest pass covers.
pub fn Drone.last_gaps(self) -> List<F64> {
  (@reports.last() else panic("there's a pass")).runs.map(run => run.gap_m2)
}

// Whether two jobs have the same liquid and marks on every cell, and have made the same reports.
pub fn Drone.agrees_with(self, other: Drone) -> Bool {
  ground_of(@recorder).ledger == ground_of(other.recorder).ledger
    and @recorder.survey() == other.recorder.survey()
    and @reports == other.reports
}
