// The head chef, who checks the plate at the door.
import ./traces { Link, Traces, carries, every_trail_brings_sesame, leads_to }

// `unfinished` isn't a rejection: the player keeps the plate, and goes on cooking it.
pub type Verdict = served | unfinished | rejected(List<Link>)

pub fn inspect(traces: Traces, is_cooked: Bool) -> Verdict {
  // A spoiled plate is always stopped, and a clean one never is.
  claim (result is :rejected(_)) == carries(traces.log, :plate)
  claim (result is :served) == (is_cooked and not carries(traces.log, :plate))
  claim if result is :rejected(trail) { leads_to(traces.log, trail, :plate) }

  // The harm, worded without `carries`: there's no way that sesame could have reached the guest.
  claim every trail: List<Link> {
    if result is :served { not leads_to(traces.log, trail, :plate) }
  } by {
    every_trail_brings_sesame(traces.log, trail, :plate)
  }

  if traces.trail(:plate) is some(trail) { return :rejected(trail) }
  if is_cooked { :served } else { :unfinished }
}
