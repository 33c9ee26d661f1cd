// **Ground that's sprayed in a positioning outage is never shown as covered,** on drawn paths.

import ../src/plane { Point, point }
import ../src/samples { rectangle, sprayer }
import ../src/settings { Settings }
import ./draws { DelayTicks, FlyingHeight, Leg, Meter, Radio, RadioDelay, SilentTicks }
import ./drone { Drone, Flicker, drone_over, positioning_outages, with_top_speed }

type OutageKind = Int where 0 <= it < 4
type FixCount = Int where 0 <= it <= 2

// What came just before the meter fell silent. In all of them, the pump was off.
type Prelude = new_job | new_flight | flying | no_radio(SilentTicks)

test "ground that's sprayed blind is never shown as covered, whatever the path" (
  legs: [(Leg, Flicker); 4],
  height: FlyingHeight,
  kind: OutageKind,
  fixes_before: FixCount,
  fixes_after: FixCount,
  meter: Meter,
  is_looked_at_blind: Bool,
  is_covered_first: Bool,
  spray_delay: DelayTicks,
  radio: Radio,
) {
  // Nothing can be known of a flight with no fix at all, or outside its first and last readings.
  outage = positioning_outages[kind]
  if fixes_before + fixes_after == 0 { return }
  if outage == :no_radio and min(fixes_before, fixes_after) == 0 { return }

  // The top speed is as close as it can be, so that it leaves no room for other mistakes.
  fastest = legs.map(((leg, _)) => leg.m_per_s).max() else panic("there are legs")
  settings = Settings {
    ..with_top_speed(max(F64(fastest), 0.1)),
    cell_m: 1.0,
    spray_delay_ms: 100 * spray_delay,
  }

  var drone = drone_over(rectangle(60.0, 60.0), 0.0, 0.0, settings)
  drone.end_flight()
  if is_covered_first {
    drone.cover_field()
    expect drone.recorder.survey().covered_m2 == 3600.0
  }

  (drone.at, drone.height) = (point(30.0, 30.0), F64(height))
  drone.delays = radio.delays()
  drone.is_meter_silent = meter.is_silent(-1)
  for _ in 0..fixes_before { drone.tick(0) }
  drone.outage = outage
  if fixes_before == 0 { drone.tick(0) }

  // The meter's silence is only an outage once it has lasted for over a second.
  for _ in 0..if meter is :starts(_) { 11 } else { 0 } { drone.tick(0) }

  var sprayed = List<Point>()
  for i, (leg, flicker) in legs {
    if i > 0 and outage == :no_fix { drone.flicker(flicker) }
    drone.is_meter_silent = meter.is_silent(i)
    sprayed.append(drone.fly_leg(leg))
  }

  if meter is :stops(_) { sprayed.append(drone.hover(11)) }
  if is_looked_at_blind and meter is not :stops(_) and fixes_before > 0 and outage != :no_radio {
    // The map trails the drone by 3 s, and the radio and the falling liquid add to that.
    sprayed.append(drone.hover(45 + spray_delay + (drone.delays.max() else 0) / 100))
    expect sprayed.first_where(at => drone.shows_as_covered(at)) is none
  }

  drone.outage = none
  for _ in 0..fixes_after { drone.tick(0) }
  drone.end_flight()
  if not is_covered_first { drone.cover_field() }
  expect sprayed.first_where(at => drone.shows_as_covered(at)) is none
}

test "blind spraying is on the map within 4 s, as long as any sensor is heard" (
  legs: [Leg; 3],
  has_positions: Bool,
  has_headings_and_heights: Bool,
  meter: Meter,
  does_fix_return: Bool,
  spray_delay: DelayTicks,
) {
  if not has_positions and not has_headings_and_heights and meter != :works { return }

  settings = Settings { ..sprayer(), cell_m: 1.0, spray_delay_ms: 100 * spray_delay }
  var drone = drone_over(rectangle(60.0, 60.0), 0.0, 0.0, settings)
  drone.cover_field()
  (drone.at, drone.is_meter_silent) = (point(30.0, 30.0), meter.is_silent(-1))
  _ = drone.hover(12)

  drone.outage = if has_positions { :no_fix } else { :no_positions }
  drone.are_headings_and_heights_silent = not has_headings_and_heights

  // Positions that are only a second apart have had no outage, so this makes the shortest longer.
  drone.tick(0)
  var sprayed = List<Point>()
  for i, leg in legs {
    drone.is_meter_silent = meter.is_silent(i)
    sprayed.append(drone.fly_leg(leg))
  }

  sprayed.append(drone.hover(spray_delay))
  if does_fix_return { drone.outage = none }
  _ = drone.hover(41)
  for _ in 0..40 {
    expect sprayed.first_where(at => drone.shows_as_covered(at)) is none
    drone.tick(0)
  }
}

test "ground that's sprayed blind is never shown as covered, if the drone also skims the ground" (
  legs: [(Leg, Bool); 4],
  kind: OutageKind,
  is_meter_silent: Bool,
  spray_delay: DelayTicks,
  radio: Radio,
) {
  settings = Settings {
    ..sprayer(),
    cell_m: 1.0,
    spray_delay_ms: 100 * spray_delay,
    parked_height_m: 0.3,
  }

  var drone = drone_over(rectangle(60.0, 60.0), 0.0, 0.0, settings)
  drone.cover_field()
  (drone.at, drone.height, drone.delays) = (point(30.0, 30.0), 0.0, radio.delays())
  _ = drone.hover(2)

  // With no radio, nothing shows that the drone was low, so its lowest spray counts too.
  (drone.outage, drone.is_meter_silent) = (positioning_outages[kind], is_meter_silent)
  var sprayed = List<Point>()
  for (leg, is_low) in legs {
    drone.height = if is_low { 0.3 } else { 3.0 }
    points = drone.fly_leg(leg)
    if not is_low or drone.outage == :no_radio { sprayed.append(points) }
  }

  (drone.outage, drone.is_meter_silent, drone.height) = (none, false, 0.0)
  _ = drone.hover(20)
  drone.end_flight()
  expect sprayed.first_where(at => drone.shows_as_covered(at)) is none
}

test "ground that's sprayed blind is never shown as covered, however the meter loses count" (
  prelude: Prelude,
  ticks_before: SilentTicks,
  leg: Leg,
  ticks_after: SilentTicks,
  spray_delay: DelayTicks,
  lag: RadioDelay,
  is_next_time_wild: Bool,
) {
  settings = Settings { ..sprayer(), cell_m: 1.0, spray_delay_ms: 100 * spray_delay }
  var drone = Drone.new(rectangle(60.0, 60.0), 30.0, 30.0, settings)
  if prelude != :new_job { _ = drone.hover(20) }
  if prelude == :new_flight { drone.end_flight() }
  if prelude is :no_radio(ticks) {
    drone.outage = :no_radio
    _ = drone.hover(ticks)
  }

  // The meter's silence is only an outage once it has lasted for over a second.
  (drone.outage, drone.is_meter_silent, drone.delays) = (none, true, [lag])
  _ = drone.hover(2 + ticks_before)
  drone.outage = :no_fix
  var sprayed = drone.fly_leg(Leg { ..leg, is_wet: true })
  sprayed.append(drone.hover(6 + ticks_after))

  // Its next total overtakes the other sensors' readings.
  if prelude != :new_job { drone.recorder.restart_meter(drone.meter) }
  drone.recorder.push_flow(if is_next_time_wild { 9_000_000 } else { drone.time + 1 }, drone.meter)
  (drone.outage, drone.is_meter_silent) = (none, false)
  _ = drone.hover(20)
  drone.end_flight()
  drone.cover_field()
  expect sprayed.first_where(at => drone.shows_as_covered(at)) is none
}
