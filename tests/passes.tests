// Where a pass ends, and when it's reported.

import ../src/ledger { Volumes }
import ../src/samples { place, rectangle, sprayer }
import ../src/settings { Settings }
import ./drone { Outage, drone_over, full_flow }

test "a pass is reported once the pump has stopped, without waiting for the landing" {
  var drone = drone_over(rectangle(30.0, 40.0), 10.0, 5.0)
  drone.fly_to(10.0, 35.0)
  expect drone.reports.is_empty()
  drone.outage = each(none, Outage.no_flow)
  drone.rest()
  [report] = drone.reports else panic("there's one pass")
  expect (report.number, report.started_ms, report.ended_ms) == (1, 100, 6100)
  expect report.from == place(10.0, 5.0) and report.to == place(10.0, 35.0)
  expect report.volumes == Volumes { metered_ul: 900_000, field_ul: 900_000 }
}

test "a stutter of the pump or an outage doesn't end a pass" {
  var drone = drone_over(rectangle(30.0, 60.0), 2.0, 0.0)
  drone.fly_to(2.0, 10.0)
  drone.fly_to(2.0, 14.0, 0)
  drone.fly_in(each(Outage.no_fix, :no_radio), 2.0, 50.0)
  drone.fly_to(2.0, 60.0)
  drone.end_flight()
  expect drone.reports.map(report => report.volumes) == [drone.recorder.volumes()]
}

test "a pass ends when the pump has been off for the pause that's set" {
  (pause_ms, passes) = each((2000, 2), (2100, 1))
  var drone = drone_over(rectangle(30.0, 60.0), 3.0, 0.0, Settings { ..sprayer(), pause_ms })
  drone.fly_to(3.0, 20.0)
  drone.fly_to(3.0, 30.0, 0)
  drone.fly_to(3.0, 60.0)
  drone.end_flight()
  expect drone.reports.size == passes
}

test "lanes are separate passes even if the pump stays on between them" {
  var drone = drone_over(rectangle(30.0, 60.0), 3.0, 0.0)
  for (x, y) in [(3.0, 60.0), (9.0, 60.0), (9.0, 0.0), (15.0, 0.0), (15.0, 60.0)] {
    drone.fly_to(x, y)
  }

  drone.end_flight()
  expect drone.reports.map(report => report.number) == [1, 2, 3]
  expect drone.reports.sum(report => report.volumes.metered_ul) == 384 * full_flow
}
