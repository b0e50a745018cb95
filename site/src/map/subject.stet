// What the diagram shows. Its arrows, stripes, key and replay follow this, and so do the charts
// under it.
import ../closure_state
import ../plan_state
import ../state

pub type Subject = kept_trips | closure | plan

// Until there's a stretch to close or a job, those two questions leave the kept trips on show.
pub live shown: Subject = match state.topic {
  :closure if not closure_state.closed.is_empty() => :closure
  :plan if not plan_state.jobs.is_empty() => :plan
  else => :kept_trips
}
