//! Checks that the sample station follows a change of battery, however soon after a flight's end.

mod three_lanes;

use three_lanes::{Drone, Job};

#[test]
fn a_change_of_battery_just_after_the_flight_is_ended_is_followed() {
    for pad_ms in [1000, 3000, 10_000] {
        let (mut job, mut drone) = (Job::new(), Drone::on_pad());
        drone.time_ms = 500_000;
        drone.spray_lane(3.0);
        drone.land();
        drone.wait(552_500 - drone.time_ms);
        job.receive(&drone.sent());
        job.end_flight();
        drone.wait(pad_ms);

        drone.time_ms = 130;
        drone.wait(499_400);
        drone.spray_lane(9.0);
        drone.wait(3700);
        drone.spray_lane(15.0);
        drone.land();
        job.receive(&drone.sent());
        job.finish().assert_perfect(0);
    }
}
