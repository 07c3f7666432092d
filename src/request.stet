// What's particular to one box, as the search sees it.

import ./geometry { Extent }
import ./options { Position }

// The extents that a box may have, and where it was last time.
pub data Request { extents: List<Extent>, previous: Position? = none }

pub fn Request.was_outside(self) -> Bool { @previous is some(:outside(_)) }

// A box that was outside has no previous position. One that was inside keeps it.
fn Request.forgetting_side(self) -> Request {
  Request { extents: @extents, previous: if @was_outside() { none } else { @previous } }
}

pub fn without_sides(requests: [Request]) -> List<Request> {
  requests.map(request => request.forgetting_side())
}

pub fn without_positions(requests: [Request]) -> List<Request> {
  requests.map(request => Request { extents: request.extents })
}
