// Keeps each group of sliders from coming to more than 1.

import ./drivers { zero_if_faint }

part proofs/groups

// Which of a rig's sliders are in groups. A slider is known by its place in the rig's order.
pub type Groups {
  // Each group's sliders, as they were listed.
  pub readonly members: List<List<Size>> = [],
  // The group that each slider is in. This stops at the last slider that's in one, so that a rig
  // with no groups pays nothing for them.
  pub readonly group_of: List<Size?> = [],
}
  // A group has at least two sliders, and a slider is in at most one group, once.
  claim every group, sliders in @members {
    is_group(sliders)
      and every slider in sliders { slider < @group_of.size and @group_of[slider] == group }
  }
  claim every slider, own in @group_of {
    if own is some(group) { group < @members.size and @members[group].has(slider) }
  }

pub fn Groups.new() -> Groups {
  claim result.members.size == 0 and result.group_of.size == 0

  Groups {}
}

pub fn Groups.add(edit self, take sliders: List<Size>) {
  proved require is_group(sliders),
    every slider in sliders { slider < 1 << 48 and not @has(slider) }

  claim never panics
  claim @members == old @members + [old sliders]
  claim @group_of.size == old @group_of.size or (old sliders).has(@group_of.size - 1)

  spec before = @group_of
  for i, slider in sliders {
    invariant @group_of.size >= before.size and every j in 0..i { sliders[j] < @group_of.size }
    invariant every j, own in @group_of {
      if sliders[..i].has(j) {
        own == @members.size
      } else if j < before.size {
        own == before[j]
      } else {
        own is none
      }
    }

    @group_of.grow_to(slider + 1, none)
    @group_of[slider] = @members.size
  }

  @members.push(sliders)
}

pub fn Groups.has(self, slider: Size) -> Bool {
  slider < @group_of.size and @group_of[slider] is not none
}

// Works out the values of a slider's whole group from their settings. The total is added up afresh
// each time, since a running one would round by the order of the sets.
pub fn Groups.scale(self, slider: Size, settings: [F32], edit values: [F32]) {
  proved require @has(slider), @group_of.size == settings.size <= values.size

  spec whole = total_of(@group_with(slider), settings)

  claim never panics
  claim never allocates
  claim every i, value in values {
    identical(
      value,
      if @group_with(slider).has(i) { scaled(settings[i], whole) } else { (old values)[i] },
    )
  }

  sliders = @members[@group_of[slider] else never]

  var total = 0.0
  for i, member in sliders {
    invariant identical(total, total_of(sliders[..i], settings))

    total += F64(settings[member])
  }

  divisor = F32(total)
  for done, member in sliders {
    invariant every i, value in values {
      identical(
        value,
        if sliders[..done].has(i) { scaled(settings[i], whole) } else { (old values)[i] },
      )
    }

    setting = settings[member]
    values[member] = if divisor > 1.0 { zero_if_faint(setting / divisor) } else { setting }
  }
}

// Whether a slider can stand at this.
pub spec fn is_value(value: F32) -> Bool { value == 0.0 or 1e-9 <= value <= 1.0 }

pub spec fn is_group(sliders: [Size]) -> Bool {
  sliders.size >= 2 and every i in 0..sliders.size {
    every j in 0..i { sliders[i] != sliders[j] }
  }
}

// All the sliders of the group that this one is in, if any.
pub spec fn Groups.group_with(self, slider: Int) -> [Size] {
  if 0 <= slider < @group_of.size and @group_of[slider] is some(group) {
    @members[group]
  } else {
    []
  }
}

// Whether every group's values are its settings, scaled by their total.
pub spec fn Groups.are_scaled(self, values: [F32], settings: [F32]) -> Bool {
  @group_of.size == settings.size <= values.size and every i, own in @group_of {
    if own is some(group) {
      identical(values[i], scaled(settings[i], total_of(@members[group], settings)))
    }
  }
}

// Adds up some sliders' values in F64.
pub spec fn total_of(sliders: [Size], values: [F32]) -> F64 {
  last = sliders.last() else return 0.0
  total_of(sliders[..sliders.size - 1], values) + F64(values.get(last) else 0.0)
}

// What a setting becomes in a group whose settings come to `total`.
pub spec fn scaled(setting: F32, total: F64) -> F32 {
  if not F32(total) > 1.0 { return setting }
  share = setting / F32(total)
  if 0.0 < share < 1e-9 { 0.0 } else { share }
}
