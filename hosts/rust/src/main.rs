//! Records a simulated job that has a missed strip, a doubled patch and a positioning outage, and
//! plans its touch-up.

use station::drone::{place, settings, Drone};
use station::Station;
use stet_coverage::{
    stet, Coverage, PassReport, Place, Recorder, Run, TouchUp, TouchUpRequest, Volumes,
};

fn main() -> Result<(), Box<dyn std::error::Error>> {
    let corners = [place(0.0, 0.0), place(72.0, 0.0), place(64.0, 36.0), place(0.0, 36.0)];
    let mut station = Station::new(Recorder::new(&corners, &settings())?);
    for packet in flawed_flight().packets() {
        station.receive(&packet)?.iter().for_each(print_pass);
    }
    station.recorder.end_flight()?.iter().for_each(print_pass);

    let survey = station.recorder.survey()?;
    println!("\nWhole field: {}", describe(&survey.volumes));
    print_map(&station.recorder)?;
    println!(
        ". covered {:.0} m2   - too little {:.0} m2   # too much {:.0} m2   ? unverified {:.0} m2\n",
        survey.covered_m2, survey.too_little_m2, survey.too_much_m2, survey.unverified_m2
    );
    survey.runs.iter().for_each(print_run);

    for sprays_unverified in [false, true] {
        let request = TouchUpRequest {
            refill: place(0.0, -10.0),
            tank_ul: 2_000_000,
            lowest_height_m: 0.5,
            sprays_unverified,
        };
        let choice = if sprays_unverified { "spraying" } else { "leaving" };
        println!("\nTouch-up, {choice} unverified ground:");
        print_touch_up(&station.recorder.plan_touch_up(&request)?);
    }
    Ok(())
}

fn flawed_flight() -> Drone {
    let mut drone = Drone::new(0.02);
    drone.spray((0.0, 3.0), (72.0, 3.0));
    drone.spray((70.0, 9.0), (0.0, 9.0));
    drone.spray((0.0, 17.0), (69.0, 17.0)); // This lane is 2 m off.
    drone.spray((68.0, 21.0), (0.0, 21.0));
    drone.spray((0.0, 27.0), (25.0, 27.0));
    drone.has_lost_fix = true;
    drone.fly_to(45.0, 27.0);
    drone.has_lost_fix = false;
    drone.fly_to(67.0, 27.0);
    drone.spray((65.0, 33.0), (0.0, 33.0));
    drone.fly_home();
    drone
}

fn print_pass(pass: &PassReport) {
    println!("Pass {}: {}", pass.number, describe(&pass.volumes));
    for patch in &pass.patches {
        println!(
            "  {:?}: {:.0} m2 at {:.0} L/ha, {:.0} m long, around {}",
            patch.coverage,
            patch.area_m2,
            patch.l_per_ha,
            patch.length_m,
            degrees(&patch.middle)
        );
    }
}

fn print_run(run: &Run) {
    let caution = if run.unverified_m2 > 0.0 { " (may be sprayed already)" } else { "" };
    println!(
        "Fly {} to {}: {:.0} m, {:.1} m wide, {:.0} L/ha{caution}",
        degrees(&run.from),
        degrees(&run.to),
        run.length_m,
        run.width_m,
        run.l_per_ha
    );
}

fn print_touch_up(plan: &TouchUp) {
    for (number, load) in (1..).zip(&plan.loads) {
        println!("Load {number}: {:.2} L, {:.0} m", load.volume_ul as f64 / 1e6, load.distance_m);
        for run in &load.runs {
            println!(
                "  {} to {}: {:.0} m at a height of {:.1} m, {:.1} m wide, {:.0} L/ha, {:.2} L",
                degrees(&run.from),
                degrees(&run.to),
                run.length_m,
                run.height_m,
                run.width_m,
                run.l_per_ha,
                run.volume_ul as f64 / 1e6
            );
        }
    }

    let after = &plan.forecast;
    println!(
        "Forecast: covered {:.0} m2, too little {:.0} m2, too much {:.0} m2, unverified {:.0} m2",
        after.covered_m2, after.too_little_m2, after.too_much_m2, after.unverified_m2
    );
}

fn print_map(recorder: &Recorder) -> Result<(), stet::CallError> {
    for row in (0..18).rev() {
        let mut line = String::new();
        for column in 0..72 {
            let spot =
                recorder.spot(&place(f64::from(column) + 0.7, f64::from(row) * 2.0 + 1.2))?;
            line.push(match spot.map(|spot| spot.coverage) {
                Some(Coverage::Covered) => '.',
                Some(Coverage::TooLittle) => '-',
                Some(Coverage::TooMuch) => '#',
                Some(Coverage::Unverified) => '?',
                None => ' ',
            });
        }
        println!("{}", line.trim_end());
    }
    Ok(())
}

fn describe(volumes: &Volumes) -> String {
    let [metered, field, outside, unknown] =
        [volumes.metered_ul, volumes.field_ul, volumes.outside_ul, volumes.unknown_ul]
            .map(|microliters| format!("{}.{:03}", microliters / 1000, microliters % 1000));
    format!("{metered} ml = {field} in the field + {outside} outside + {unknown} unknown")
}

fn degrees(place: &Place) -> String {
    format!("{:.7},{:.7}", place.latitude_e7 as f64 / 1e7, place.longitude_e7 as f64 / 1e7)
}
