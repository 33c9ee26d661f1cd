//! Records a whole job at its real size. Set SIDE_M and JITTER_M to try others.

use station::drone::{place, settings, Drone};
use station::{Reading, Station};
use std::time::{Duration, Instant};
use stet_coverage::{Coverage, Recorder};

fn setting(name: &str, default: f64) -> f64 {
    std::env::var(name).map_or(default, |text| text.parse().unwrap())
}

#[test]
fn one_skipped_lane_is_found_in_a_hundred_hectares() {
    let lanes = (setting("SIDE_M", 1002.0) / 6.0) as i32;
    let side = f64::from(lanes) * 6.0;
    let corners = [place(0.0, 0.0), place(side, 0.0), place(side, side), place(0.0, side)];
    let mut station = Station::new(Recorder::new(&corners, &settings()).unwrap());

    let start = Instant::now();
    assert_eq!(station.recorder.survey().unwrap().runs.len(), lanes as usize);
    println!("survey of the unsprayed field: {:?}", start.elapsed());

    let mut drone = Drone::new(setting("JITTER_M", 0.02));
    let (mut passes, mut slowest, start) = (Vec::new(), Duration::ZERO, Instant::now());
    for lane in (0..lanes).filter(|lane| *lane != 7) {
        let east = f64::from(lane) * 6.0 + 3.0;
        let (from, to) = if lane % 2 == 0 { (-1.0, side + 1.0) } else { (side + 1.0, -1.0) };
        drone.spray((east, from), (east, to));
        if lane == lanes - 1 {
            drone.fly_home();
        }

        for packet in drone.packets() {
            let call = Instant::now();
            passes.extend(station.receive(&packet).unwrap());
            slowest = slowest.max(call.elapsed());
        }
    }
    passes.extend(station.recorder.end_flight().unwrap());
    println!("recording: {:?}, and its slowest packet: {slowest:?}", start.elapsed());

    let start = Instant::now();
    let survey = station.recorder.survey().unwrap();
    println!(
        "survey: {:?}, with {} patches and {} runs",
        start.elapsed(),
        survey.patches.len(),
        survey.runs.len()
    );

    let volumes = &survey.volumes;
    assert_eq!(volumes.field_ul + volumes.outside_ul + volumes.unknown_ul, volumes.metered_ul);
    assert_eq!((volumes.metered_ul, volumes.unknown_ul), (drone.meter_ul, 0));
    assert_eq!(passes.len(), lanes as usize - 1);

    let flawed: Vec<_> = passes.iter().filter(|pass| !pass.patches.is_empty()).collect();
    assert_eq!(flawed.iter().map(|pass| pass.number).collect::<Vec<_>>(), [8]);
    for (patches, runs) in [(&flawed[0].patches, &flawed[0].runs), (&survey.patches, &survey.runs)]
    {
        assert_eq!((patches.len(), runs.len()), (1, 1));
        assert_eq!(patches[0].coverage, Coverage::TooLittle);
        assert!((patches[0].area_m2 / (6.0 * side) - 1.0).abs() < 0.02);
        assert!((runs[0].length_m - side).abs() < 1.0);
    }
}

#[test]
fn ten_minutes_blind_over_a_hundred_hectares_take_under_ten_seconds() {
    let side = setting("SIDE_M", 1000.0);
    let corners = [place(0.0, 0.0), place(side, 0.0), place(side, side), place(0.0, side)];
    let mut drone = Drone::new(0.0);
    drone.spray((3.0, 0.0), (3.0, 100.0));
    drone.has_lost_fix = true;
    for (east, north) in [(3.0, side), (9.0, side), (9.0, 0.0), (15.0, 0.0), (15.0, side)] {
        drone.fly_to(east, north);
    }
    drone.has_lost_fix = false;
    drone.fly_home();

    let start = Instant::now();
    let mut station = Station::new(Recorder::new(&corners, &settings()).unwrap());
    for packet in drone.packets() {
        station.receive(&packet).unwrap();
    }
    station.recorder.end_flight().unwrap();
    println!("recording: {:?}", start.elapsed());

    let survey = station.recorder.survey().unwrap();
    println!("recording and survey: {:?}", start.elapsed());
    assert!(start.elapsed() < Duration::from_secs(10));
    assert_eq!(survey.unverified_m2, side * side);
    let spot = station.recorder.spot(&place(900.0, 900.0)).unwrap().unwrap();
    assert_eq!(spot.coverage, Coverage::Unverified);
}

#[test]
fn an_hour_with_a_silent_meter_and_a_flickering_fix_takes_under_ten_seconds() {
    let corners = [place(0.0, 0.0), place(1000.0, 0.0), place(1000.0, 1000.0), place(0.0, 1000.0)];
    let mut drone = Drone::new(0.0);
    for step in 1..=1800 {
        drone.has_lost_fix = step % 2 == 0;
        drone.fly_to(3.0, f64::from(step % 2) * 10.0);
    }

    let start = Instant::now();
    let mut station = Station::new(Recorder::new(&corners, &settings()).unwrap());
    for packet in drone.packets() {
        if !matches!(packet.reading, Reading::FlowTotal(_)) {
            station.receive(&packet).unwrap();
        }
    }
    println!("recording: {:?}", start.elapsed());

    // Until the flight is ended, its outages count as one.
    assert_eq!(station.recorder.survey().unwrap().unverified_m2, 1e6);
    station.recorder.end_flight().unwrap();

    // It ends with 2 s blind, so the reach is 23 m from the fix that's 10 m north.
    let found =
        [32.2, 33.7].map(|north| station.recorder.spot(&place(3.2, north)).unwrap().unwrap());
    assert_eq!(found.map(|spot| spot.coverage), [Coverage::Unverified, Coverage::TooLittle]);
    assert!(start.elapsed() < Duration::from_secs(10));
}
