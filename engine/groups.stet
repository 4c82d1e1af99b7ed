// Keeps each group of sliders from coming to more than 1.

// Which of a rig's sliders are in groups. A slider is known by its place in the rig's order.
pub type Groups {
  // Each group's sliders, as they were listed.
  pub readonly members: List<List<Size>> = [],
  // The group that each slider is in.
  pub readonly group_of: List<Size?> = [],
}

pub fn Groups.new() -> Groups { Groups {} }

pub fn Groups.add_slider(edit self) { @group_of.push(none) }

pub fn Groups.add(edit self, take sliders: List<Size>) {
  for slider in sliders { @group_of[slider] = @members.size }
  @members.push(sliders)
}
