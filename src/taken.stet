// What the earlier boxes inside a plot have used up, of its space and of the tolerance.

import ./geometry { Rect }
import ./options { SharedOptions }

pub data Taken { boxes: List<Rect> = [], share: F64 = 0.0 }

pub fn Taken.leaves_room_for(self, box: Rect, options: SharedOptions) -> Bool {
  @boxes.all(other => box.distance_from(other) >= options.spacing())
}

// Subtracting from the tolerance instead could round so that the total ends up over it.
pub fn Taken.can_hide(self, share: F64, options: SharedOptions) -> Bool {
  @share + share <= options.tolerance
}
