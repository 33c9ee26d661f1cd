//! Plans touch-ups from Rust, and at their real size. Set SIDE_M to try another.

use station::drone::{place, settings, Drone};
use station::Station;
use std::time::{Duration, Instant};
use stet_coverage::{stet, Place, Recorder, Settings, TouchUp, TouchUpRefusal, TouchUpRequest};

/// The least that's allowed, which makes the most loads.
const SMALLEST_TANK_UL: i64 = 360_000;

fn side() -> f64 {
    std::env::var("SIDE_M").map_or(1002.0, |text| text.parse().unwrap())
}

fn square(side: f64) -> [Place; 4] {
    [place(0.0, 0.0), place(side, 0.0), place(side, side), place(0.0, side)]
}

fn request(tank_ul: i64, lowest_height_m: f64) -> TouchUpRequest {
    TouchUpRequest { refill: place(0.0, -10.0), tank_ul, lowest_height_m, sprays_unverified: false }
}

fn timed_plan(recorder: &Recorder, request: &TouchUpRequest) -> TouchUp {
    let start = Instant::now();
    let plan = recorder.plan_touch_up(request).unwrap();
    let runs: usize = plan.loads.iter().map(|load| load.runs.len()).sum();
    println!("{runs} runs in {} loads: {:?}", plan.loads.len(), start.elapsed());
    assert!(start.elapsed() < Duration::from_secs(10));
    assert!(plan.loads.iter().all(|load| load.volume_ul <= request.tank_ul));
    plan
}

/// Records the lines that `fly` sends the drone along, over a square field.
fn job(jitter: f64, fly: impl Fn(&mut dyn FnMut((f64, f64), (f64, f64)))) -> Recorder {
    let mut station = Station::new(Recorder::new(&square(side()), &settings()).unwrap());
    let mut drone = Drone::new(jitter);
    fly(&mut |from, to| {
        drone.spray(from, to);
        for packet in drone.packets() {
            station.receive(&packet).unwrap();
        }
    });
    station.recorder.end_flight().unwrap();
    station.recorder
}

#[test]
fn a_refusal_says_why() {
    let recorder = Recorder::new(&square(30.0), &settings()).unwrap();
    for height in [-1.0, 3.5] {
        let error = recorder.plan_touch_up(&request(40_000_000, height)).unwrap_err();
        assert!(matches!(error, stet::Error::Failed(TouchUpRefusal::HeightOutOfRange)));
    }

    let error = recorder.plan_touch_up(&request(350_000, 1.5)).unwrap_err();
    assert!(error.to_string().contains("360000 microliters"), "{error}");

    let parked = Settings { parked_height_m: Some(0.3), ..settings() };
    let recorder = Recorder::new(&square(30.0), &parked).unwrap();
    let error = recorder.plan_touch_up(&request(40_000_000, 0.3)).unwrap_err();
    assert!(error.to_string().contains("above parked_height_m"), "{error}");
}

#[test]
fn a_hundred_unsprayed_hectares_are_planned_in_under_ten_seconds() {
    let side = side();
    let radius = side / std::f64::consts::PI.sqrt();
    let angles = (0..360).map(|degrees| f64::from(degrees).to_radians());
    let circle: Vec<_> = angles.map(|at| place(radius * at.cos(), radius * at.sin())).collect();
    let slanted = [(0.0, 0.0), (0.8, 0.6), (0.2, 1.4), (-0.6, 0.8)]
        .map(|(east, north)| place(east * side, north * side));

    for corners in [&square(side)[..], &slanted, &circle] {
        let recorder = Recorder::new(corners, &settings()).unwrap();
        for tank_ul in [40_000_000, SMALLEST_TANK_UL] {
            let plan = timed_plan(&recorder, &request(tank_ul, 1.5));
            assert!(plan.forecast.covered_m2 > 0.995 * side * side, "{:?}", plan.forecast);
        }
    }
}

#[test]
fn a_hundred_hectares_with_thousands_of_patches_are_planned_in_under_ten_seconds() {
    let side = side();

    // Each lane has a hole every 50 m, and the fixes jitter by 30 cm.
    let recorder = job(0.3, |spray| {
        for lane in 0..(side / 6.0) as i32 {
            let east = f64::from(lane) * 6.0 + 3.0;
            for north in (lane * 17 % 50 - 50..side as i32).step_by(50).map(f64::from) {
                spray((east, north), (east, north + 42.0));
            }
        }
    });

    let survey = recorder.survey().unwrap();
    assert!(survey.patches.len() > 3000);
    let plan = timed_plan(&recorder, &request(40_000_000, 1.5));
    assert!(plan.forecast.too_little_m2 < survey.too_little_m2 / 4.0);
}

#[test]
fn a_hundred_hectares_whose_gaps_are_all_joined_are_planned_in_under_ten_seconds() {
    let side = side();

    // The lanes are too far apart and not quite parallel, and they're broken in a slanting pattern.
    let recorder = job(0.1, |spray| {
        for lane in 0..(side / 9.5) as i32 {
            let east = |north: f64| f64::from(lane) * 9.5 + north / side * f64::from(lane % 3);
            for north in (lane * 17 % 90 - 90..side as i32).step_by(90).map(f64::from) {
                spray((east(north), north), (east(north + 80.0), north + 80.0));
            }
        }
    });

    let survey = recorder.survey().unwrap();
    let plan = timed_plan(&recorder, &request(SMALLEST_TANK_UL, 0.5));
    assert!(plan.forecast.too_little_m2 < survey.too_little_m2 / 4.0);
}
