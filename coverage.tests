// These let the tests in tests/ see what the library's calls don't show.

pub fn ground_of(recorder: Recorder) -> read Ground { recorder.ground }

pub fn timeline_of(recorder: Recorder) -> read Timeline { recorder.timeline }

pub fn meter_of(recorder: Recorder) -> Microliters? { recorder.meter }
