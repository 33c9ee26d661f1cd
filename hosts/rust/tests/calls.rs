//! Checks what crosses between Rust and the library.

use station::drone::{place, settings};
use stet_coverage::{stet, Place, Recorder, RecorderNewFailure, Refusal, Settings};

fn field() -> [Place; 4] {
    [place(0.0, 0.0), place(30.0, 0.0), place(30.0, 40.0), place(0.0, 40.0)]
}

/// Flies 30 m north at 5 m/s and 50 L/ha, pushing the readings without polling.
fn fly(recorder: &mut Recorder) {
    for tick in 0..=30 {
        let time = tick * 200;
        recorder.push_position(time, Some(&place(10.0, 5.0 + tick as f64))).unwrap();
        recorder.push_heading(time, 0.0).unwrap();
        recorder.push_height(time, 3.0).unwrap();
        recorder.push_flow(time, tick * 30_000).unwrap();
    }
}

#[test]
fn a_pass_lands_on_the_field() {
    let mut recorder = Recorder::new(&field(), &settings()).unwrap();
    fly(&mut recorder);
    assert_eq!(recorder.volumes().unwrap().unknown_ul, 900_000);

    recorder.end_flight().unwrap();
    assert_eq!(recorder.volumes().unwrap().field_ul, 900_000);
    let spot = recorder.spot(&place(10.0, 20.0)).unwrap().unwrap();
    assert!((spot.l_per_ha - 50.0).abs() < 0.5);
}

#[test]
fn bad_readings_leave_the_record_as_it_was() {
    let mut recorder = Recorder::new(&field(), &settings()).unwrap();
    fly(&mut recorder);
    let off_the_globe = Place { latitude_e7: i64::from(i32::MAX), longitude_e7: 0 };
    assert!(recorder.push_position(3100, Some(&off_the_globe)).is_err());
    assert!(recorder.push_heading(3100, f64::NAN).is_err());
    assert!(recorder.push_heading(3100, 655.35).is_err());
    assert!(recorder.push_height(3100, f64::INFINITY).is_err());
    assert!(recorder.push_height(3100, -0.51).is_err());
    assert!(recorder.push_flow(-1, 950_000).is_err());
    assert!(matches!(
        recorder.push_flow(6200, 5),
        Err(stet::Error::Failed(Refusal::MeterWentBack))
    ));

    recorder.end_flight().unwrap();
    let volumes = recorder.volumes().unwrap();
    assert_eq!((volumes.metered_ul, volumes.field_ul), (900_000, 900_000));
}

#[test]
fn a_bad_job_is_refused_with_a_reason() {
    assert!(matches!(
        Recorder::new(&field()[..2], &settings()),
        Err(stet::Error::Failed(RecorderNewFailure::BadBoundary(_)))
    ));

    let wide_boom = Settings { boom_width_m: 7.0, ..settings() };
    let error = Recorder::new(&field(), &wide_boom).unwrap_err();
    assert!(error.to_string().contains("boom_width_m"), "{error}");
}

#[test]
fn the_parked_height_is_from_zero_to_below_the_spray_height() {
    assert_eq!(settings().parked_height_m, None);
    let job = |m| Recorder::new(&field(), &Settings { parked_height_m: Some(m), ..settings() });
    for meters in [0.0, 0.3, 2.99] {
        assert!(job(meters).is_ok(), "{meters} m");
    }
    for meters in [-0.1, 3.0, 3.1, f64::NAN] {
        let error = job(meters).unwrap_err();
        assert!(error.to_string().contains("parked_height_m"), "{error}");
    }
}

#[test]
fn the_top_speed_is_from_a_tenth_to_a_hundred() {
    assert_eq!(settings().top_speed_m_per_s, 10.0);
    for (speed, is_allowed) in [(0.0, false), (0.1, true), (100.0, true), (101.0, false)] {
        let job = Recorder::new(&field(), &Settings { top_speed_m_per_s: speed, ..settings() });
        assert_eq!(job.is_ok(), is_allowed, "{speed} m/s");
    }
}
