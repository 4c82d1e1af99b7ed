// Keeps each group of sliders from coming to more than 1.

import ./drivers { zero_if_faint }

// Which of a rig's sliders are in groups. A slider is known by its place in the rig's order.
pub type Groups {
  // Each group's sliders, as they were listed.
  pub readonly members: List<List<Size>> = [],
  // The group that each slider is in. This stops at the last slider that's in one, so that a rig
  // with no groups pays nothing for them.
  pub readonly group_of: List<Size?> = [],
}

pub fn Groups.new() -> Groups { Groups {} }

pub fn Groups.add(edit self, take sliders: List<Size>) {
  for slider in sliders {
    @group_of.grow_to(slider + 1, none)
    @group_of[slider] = @members.size
  }

  @members.push(sliders)
}

pub fn Groups.has(self, slider: Size) -> Bool {
  slider < @group_of.size and @group_of[slider] is not none
}

// Works out the values of a slider's whole group from their settings. The total is added up afresh
// each time, since a running one would round by the order of the sets.
pub fn Groups.scale(self, slider: Size, settings: [F32], edit values: [F32]) {
  proved require @has(slider)

  sliders = @members[@group_of[slider] else never]

  var total = 0.0
  for member in sliders { total += F64(settings[member]) }

  divisor = max(F32(total), 1.0)
  for member in sliders { values[member] = zero_if_faint(settings[member] / divisor) }
}
