// Priming and rinsing on the ground. Each job is one flight over a field of three lanes.

import ../coverage { Spot }
import ../src/ground { Coverage }
import ../src/ledger { Volumes }
import ../src/plane { Point, point }
import ../src/samples { place, rectangle, sprayer }
import ../src/settings { Settings }
import ./draws { DelayTicks }
import ./drone { Drone, full_flow }

const pad = point(9.0, -10.0)

// How the meter fares once the pump has run for a second on the ground. One that's dead stays
// silent in the lane that follows.
type MeterFate = works | pauses | is_zeroed | is_mistimed | dies

type Receiver = has_fix | no_fix | false_fix
type Centimeters = Int where 0 <= it <= 30
type Seconds = Int where 1 <= it <= 4
type BucketFlow = Int where 1 <= it <= 50_000

// A landing, and the short lane that follows it.
data Stop {
  height: Centimeters,
  receiver: Receiver,
  meter: MeterFate,
  flow_ul: BucketFlow,
  seconds: Seconds,
  is_lane_blind: Bool,
}

type BelowZero = Int where 1 <= it <= 500

fn parked_at(height: F64?) -> Settings { Settings { ..sprayer(), parked_height_m: height } }

fn drone_on_pad(has_fix: Bool, settings: Settings = parked_at(0.3), height: F64 = 0.0) -> Drone {
  var drone = Drone.new(rectangle(18.0, 100.0), pad.x, pad.y, settings)
  drone.height = height
  drone.set_fix(has_fix)
  drone.tick(0)
  drone
}

fn Drone.set_fix(edit self, has_fix: Bool) {
  @outage = if has_fix { none } else { :no_fix }
}

fn Drone.pump(edit self, volume_ul: Int, seconds: Int) {
  for _ in 0..10 * seconds { @tick(volume_ul / (10 * seconds)) }
}

fn Drone.wait(edit self, seconds: Int) { @pump(0, seconds) }

fn Drone.change_height(edit self, height: F64) {
  @wait(2)
  @height = height
  @wait(2)
}

fn Drone.take_off(edit self) {
  if @outage == :no_fix { @outage = none }
  @change_height(3.0)
}

fn Drone.spray_lanes(edit self, lanes: [F64] = [3.0, 9.0, 15.0]) {
  for x in lanes {
    @fly_to(x, 0.0, 0)
    @fly_to(x, 100.0)
  }
}

fn Drone.land_at(edit self, at: Point, height: F64 = 0.0) {
  @fly_to(at.x, at.y, 0)
  @change_height(height)
}

fn Drone.unverified_m2(self) -> F64 { @recorder.survey().unverified_m2 }

// What's known of each cell, row by row.
fn Drone.map(self, cell_m: F64 = 0.5) -> List<Spot?> {
  var spots = List<Spot?>()
  for row in 0..(100.0 / cell_m).to_int_clamped(0) {
    for column in 0..(18.0 / cell_m).to_int_clamped(0) {
      spots.push(@recorder.spot(place((F64(column) + 0.5) * cell_m, (F64(row) + 0.5) * cell_m)))
    }
  }

  spots
}

fn Drone.expect_perfect_job(self, unknown_ul: Int) {
  survey = @recorder.survey()
  expect @reports.map(pass => (pass.volumes.metered_ul, pass.volumes.unknown_ul))
    == List.filled(3, (3_000_000, 0))
  expect @reports.all(pass => pass.patches.is_empty()) and survey.covered_m2 == 1800.0

  Volumes { metered_ul, field_ul, outside_ul, .. } = survey.volumes
  expect metered_ul == 9_000_000 + unknown_ul and survey.volumes.unknown_ul == unknown_ul
  expect field_ul + outside_ul == 9_000_000 and outside_ul < 20_000
}

// Pumps for 5 s, and then waits 40 s for its first fix.
fn Drone.prime(edit self, volume_ul: Int = 200_000) {
  @pump(volume_ul, 5)
  @is_meter_silent = false
  @wait(40)
}

fn Drone.do_job(edit self) {
  @take_off()
  @spray_lanes()
  @end_flight()
}

fn drone_after_stop_in_field(height: F64) -> Drone {
  var drone = drone_on_pad(has_fix: true)
  drone.take_off()
  drone.spray_lanes([3.0])
  drone.land_at(point(9.0, 50.0), height)
  drone.pump(200_000, 5)
  drone.take_off()
  drone.spray_lanes([9.0, 15.0])
  drone.end_flight()
  drone
}

// The first lane has no fix from y = 40 to 60.
fn drone_after_outage(primed_ul: Int) -> Drone {
  var drone = drone_on_pad(has_fix: false)
  drone.prime(primed_ul)
  drone.take_off()
  drone.fly_to(3.0, 0.0, 0)
  for (y, has_fix) in [(40.0, true), (60.0, false), (100.0, true)] {
    drone.set_fix(has_fix)
    drone.fly_to(3.0, y)
  }

  drone.spray_lanes([9.0, 15.0])
  drone.end_flight()
  drone
}

fn Drone.pump_at_stop(edit self, stop: Stop, flow_ul: Int) {
  spot = copy @at
  @set_fix(stop.receiver != :no_fix)
  if stop.receiver == :false_fix { @at += point(500.0, 0.0) }
  @pump(10 * flow_ul, 1)
  @is_meter_silent = stop.meter != :works
  @pump(10 * flow_ul * stop.seconds, stop.seconds)
  if stop.meter == :is_mistimed { @recorder.push_flow(9_000_000, @meter) }
  if stop.meter == :is_zeroed { @zero_meter() }
  (@at, @is_meter_silent) = (spot, stop.meter == :dies)
}

fn Drone.zero_meter(edit self) {
  @meter = 0
  @recorder.restart_meter(0)
}

// Returns the drone, and the map before each take-off and at the end.
fn job_with_stops(stops: [Stop], delay: Int, uses_bucket: Bool) -> (Drone, List<List<Spot?>>) {
  settings = Settings { ..parked_at(0.3), cell_m: 2.0, spray_delay_ms: 100 * delay }
  var drone = drone_on_pad(true, settings, 3.0), maps = List<List<Spot?>>()
  drone.at = point(9.0, 0.0)
  for stop in stops {
    drone.change_height(F64(stop.height) / 100.0)
    if drone.is_meter_silent { drone.zero_meter() }
    drone.is_meter_silent = false

    // Until the record gets to a restart, the doubt from the flying before it is only a guess.
    drone.wait(3)
    drone.pump_at_stop(stop, if uses_bucket { stop.flow_ul } else { 0 })
    maps.push(drone.map(2.0))
    drone.take_off()
    drone.set_fix(not stop.is_lane_blind)
    drone.fly_to(9.0, drone.at.y + 10.0)
  }

  drone.end_flight()
  maps.push(drone.map(2.0))
  (drone, maps)
}

test "priming before the first fix casts no doubt, even if the meter is silent for it" {
  var drone = drone_on_pad(has_fix: false)
  drone.is_meter_silent = each(false, true)
  drone.prime()
  expect drone.unverified_m2() == 0.0
  drone.do_job()
  drone.expect_perfect_job(200_000)
}

test "priming is blind spraying with no parked height, or in a hover" {
  (parked, height): (F64?, F64) = each((none, 0.0), (0.3, 3.0))
  var drone = drone_on_pad(false, parked_at(parked), height)
  drone.prime()
  drone.do_job()
  expect drone.unverified_m2() == 1800.0
}

test "priming in the field, at or below the parked height, makes no pass and no patch" {
  drone_after_stop_in_field(each(0.0, 0.3)).expect_perfect_job(200_000)
}

test "pumping from just above the parked height is spraying" {
  drone = drone_after_stop_in_field(0.31)
  expect drone.reports.size == 4 and drone.recorder.volumes().unknown_ul == 0
  expect drone.recorder.spot(place(9.0, 50.0))?.coverage == :too_much
}

test "priming leaves the doubt from an outage in flight just as it was" {
  (primed, unprimed) = (drone_after_outage(200_000), drone_after_outage(0))
  expect primed.map() == unprimed.map() and primed.reports == unprimed.reports
  expect primed.unverified_m2().is_near(790.0, 7.9)
  expect primed.recorder.volumes().unknown_ul == 200_000 + 41 * full_flow
}

test "rinsing with no fix casts no doubt" {
  var drone = drone_on_pad(has_fix: true)
  drone.take_off()
  drone.spray_lanes()
  drone.land_at(pad)
  drone.outage = :no_fix
  drone.pump(500_000, 10)
  drone.wait(2)
  drone.end_flight()
  drone.expect_perfect_job(500_000)
}

test "no survey shows doubt while the drone is parked, even if its heights come late" {
  var drone = drone_on_pad(true, Settings { ..parked_at(0.3), cell_m: 2.0 })
  drone.at = point(9.0, 0.0)
  drone.pump(40_000, 1)
  (drone.outage, drone.is_meter_silent) = (:no_fix, each(false, true))
  drone.height_delay = each(0, 2000)
  for _ in 0..100 {
    drone.tick(4000)
    expect drone.unverified_m2() == 0.0
  }

  drone.end_flight()
  expect drone.unverified_m2() == 0.0 and drone.reports.is_empty()
}

test "parking with no fix neither clears nor widens the doubt that's there" {
  var drone = drone_on_pad(has_fix: true)
  drone.take_off()
  drone.fly_to(9.0, 0.0, 0)
  drone.outage = :no_fix
  drone.fly_to(9.0, 10.0)
  drone.change_height(0.0)
  before = drone.map()
  drone.is_meter_silent = each(false, true)
  drone.pump(500_000, 10)
  expect drone.map() == before and 0.0 < drone.unverified_m2() < 1800.0
  drone.end_flight()
  expect drone.map() == before
}

test "a landing ends a pass after the pause, even if the pump stays on" {
  (ticks, pass_count) = each((5, 1), (20, 2))
  var drone = drone_on_pad(has_fix: true)
  drone.take_off()
  drone.fly_to(9.0, 0.0, 0)
  drone.fly_to(9.0, 50.0)
  drone.height = 0.0
  for _ in 0..=ticks { drone.tick(full_flow) }
  drone.height = 3.0
  drone.fly_to(9.0, 100.0)
  drone.end_flight()
  expect drone.reports.size == pass_count
    and drone.recorder.volumes().unknown_ul == ticks * full_flow
  expect drone.reports.sum(pass => pass.volumes.metered_ul) == 201 * full_flow
}

test "a flight that's never heard between two low heights isn't taken for parking" {
  var drone = drone_on_pad(has_fix: true)
  drone.wait(2)
  drone.outage = :no_radio
  drone.take_off()
  drone.spray_lanes([9.0])
  drone.land_at(pad)
  drone.outage = none
  drone.do_job()
  expect drone.unverified_m2() == 1800.0
}

test "a flight whose heights are silent from take-off to landing is recorded as ever" {
  [with_setting, without] = [parked_at(0.3), parked_at(none)].map(settings => {
    var drone = drone_on_pad(true, settings)
    drone.outage = :no_heights
    drone.take_off()
    drone.spray_lanes()
    drone.land_at(pad)
    drone.outage = none
    drone.wait(2)
    drone.end_flight()
    drone
  }) else panic("there are two")

  expect with_setting.reports == without.reports and with_setting.reports.size == 3
  expect with_setting.unverified_m2() == 1800.0
}

test "what's pumped into the bucket changes no cell and no pass, whatever the fix and meter do" (
  stops: [Stop; 3],
  spray_delay: DelayTicks,
) {
  (primed, maps) = job_with_stops(stops, spray_delay, uses_bucket: true)
  (unprimed, dry_maps) = job_with_stops(stops, spray_delay, uses_bucket: false)
  expect maps == dry_maps and primed.reports == unprimed.reports

  counted_ul = stops.sum(stop => {
    10 * stop.flow_ul * (if stop.meter is :is_zeroed | :dies { 1 } else { 1 + stop.seconds })
  })

  dry = unprimed.recorder.volumes()
  expect primed.recorder.volumes() == Volumes {
    ..dry,
    metered_ul: dry.metered_ul + counted_ul,
    unknown_ul: dry.unknown_ul + counted_ul,
  }
}

test "a meter that dies in priming leaves a known path alone, unlike one that dies in spraying" {
  (height, expected) = each((0.0, Coverage.too_little), (3.0, Coverage.unverified))
  var drone = drone_on_pad(true, height: height)
  drone.pump(200_000, 5)
  drone.is_meter_silent = true

  // The pump may have run right up to the take-off.
  drone.wait(each(0, 2))
  drone.height = 3.0
  drone.fly_to(9.0, 100.0, 0)
  drone.end_flight()
  expect drone.recorder.spot(place(9.0, 50.0))?.coverage == expected
}

test "a flight that's never heard is in doubt if the pump was left on, even from priming" {
  var drone = drone_on_pad(has_fix: true)
  drone.pump(200_000, 5)
  drone.outage = :no_radio
  drone.take_off()
  drone.spray_lanes([9.0])
  drone.land_at(pad)
  drone.zero_meter()
  drone.outage = none
  drone.do_job()
  expect drone.unverified_m2() == 1800.0
}

test "a meter whose clock fails on the pad leaves doubt on the lane that it then counts" {
  var drone = drone_on_pad(has_fix: true)
  drone.pump(each(0, 200_000), 5)
  drone.is_meter_silent = true
  drone.take_off()
  drone.spray_lanes([9.0])
  drone.recorder.push_flow(0, drone.meter)
  drone.end_flight()
  expect drone.recorder.spot(place(9.0, 50.0))?.coverage == :unverified
}

test "a meter that dies in spraying leaves doubt on each side of a stop, and none from it" {
  var drone = drone_on_pad(has_fix: true)
  drone.take_off()
  drone.fly_to(9.0, 0.0, 0)
  drone.fly_to(9.0, 20.0)
  drone.is_meter_silent = true
  for (height, y) in [(3.0, 40.0), (0.0, 70.0), (3.0, 100.0)] {
    drone.height = height
    drone.fly_to(9.0, y, 0)
  }

  drone.end_flight()
  expect [10.0, 30.0, 55.0, 85.0].map(y => drone.recorder.spot(place(9.0, y))?.coverage)
    == [:covered, :unverified, :too_little, :unverified]
}

test "a height from -0.5 m up to 0 counts as 0, with or without a parked height" (
  millimeters: BelowZero,
  has_parked_height: Bool,
  has_fix: Bool,
) {
  settings = Settings { ..parked_at(if has_parked_height { 0.0 } else { none }), cell_m: 2.0 }
  [below, level] = [-F64(millimeters) / 1000.0, 0.0].map(height => {
    var drone = drone_on_pad(has_fix, settings, height)
    drone.fly_to(9.0, 10.0)
    drone.take_off()
    drone.fly_to(9.0, 20.0)
    drone.end_flight()
    drone
  }) else panic("there are two")

  expect below.map(2.0) == level.map(2.0) and below.reports == level.reports
}
