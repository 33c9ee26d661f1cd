// Looks for positioning outages in the part of a flight that can't be recorded yet, because the
// meter is silent or only one sensor is heard. What it finds only stands until that part is.

import ./grid { Grid }
import ./reach { Reach }
import ./timeline { Timeline }
import ./trail { Trail }
import ./watch { Watch }

// Its watch takes all the outages as one, so a look at a cell costs the same however many there
// are.
pub type Lookout {
  // Where the record stopped.
  pub readonly held_at: Int?,
  until: Int,
  trail: Trail,
  watch: Watch,
}
  claim @watch.ends_by(@until)

// Carries on from the record's own trail and watch. Returns none if the record is keeping up.
pub fn Lookout.start(timeline: Timeline, trail: Trail, watch: Watch) -> Lookout? {
  proved require watch.ends_by(timeline.sliced_until)

  from = try timeline.held_up_from()
  Lookout { held_at: timeline.sliced_until, until: from, trail, watch }
}

pub fn Lookout.catch_up(edit self, grid: Grid, timeline: Timeline) {
  due = timeline.due_until()
  while @until < due {
    invariant @watch.ends_by(@until)

    (slices, until) = timeline.preview(@until, due)
    for i, unvetted in slices {
      invariant @watch.ends_by(if i < slices.size { slices[i].from } else { until })

      slice = @trail.vet(grid, unvetted)
      if slice.path is none or not @watch.is_blind() { @watch.follow(slice) }
    }

    @until = until
  }
}

pub fn Lookout.reach(self) -> Reach? { @watch.reach_so_far() }
