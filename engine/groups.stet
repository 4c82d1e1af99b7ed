// Keeps each group of sliders from coming to more than 1.

import ./drivers { zero_if_faint }

// Which of a rig's sliders are in groups. A slider is known by its place in the rig's order.
pub type Groups {
  // Each group's sliders, as they were listed.
  pub readonly members: List<List<Size>> = [],
  // The group that each slider is in.
  pub readonly group_of: List<Size?> = [],
}

pub fn Groups.new() -> Groups { Groups {} }

pub fn Groups.add_slider(edit self) { @group_of.push(none) }

pub fn Groups.add(edit self, take sliders: List<Size>) {
  for slider in sliders { @group_of[slider] = @members.size }
  @members.push(sliders)
}

// Brings `values` up to date after one slider's setting has changed.
pub fn Groups.update(self, slider: Size, settings: [F32], edit values: [F32]) {
  if @group_of[slider] is some(group) {
    scale(@members[group], settings, edit values)
  } else {
    values[slider] = settings[slider]
  }
}

// The total is added up afresh each time, since a running one would round by the order of the sets.
fn scale(sliders: [Size], settings: [F32], edit values: [F32]) {
  var total = 0.0
  for slider in sliders { total += F64(settings[slider]) }

  divisor = max(F32(total), 1.0)
  for slider in sliders { values[slider] = zero_if_faint(settings[slider] / divisor) }
}
