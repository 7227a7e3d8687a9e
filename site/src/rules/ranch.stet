// Everything that the foreman enters, which is also everything that's saved.
import json { Json }
import time { Date }
import ./group { Group }
import ./herd { Herd }

// Ages and waiting periods are worked out for `day`, the day of the sorting. `is_sample` only says
// that the herd began as the sample, and it may have had real animals added since.
pub data Ranch {
  day: Date,
  herd: Herd = Herd(),
  groups: List<Group> = [],
  rest_name: Text = "The rest",
  is_sample: Bool = false,
}

pub Ranch is Json

// A group's id also picks its color, so the lowest free one keeps the colors apart.
pub fn Ranch.free_group_id(self) -> Size {
  claim every group in @groups { group.id != result }

  var id: Size = 0
  while @groups.any(group => group.id == id) { id += 1 }
  id
}

// Does nothing if the group has gone.
pub fn Ranch.change_group(edit self, id: Size, change: fn(edit Group)) {
  if edit @groups.first_where(group => group.id == id) is some(group) { change(edit group) }
}
