part of groups

pub proof fn scaling_only_lowers(setting: F32, total: F64) {
  require is_value(setting)

  claim is_value(scaled(setting, total)) and scaled(setting, total) <= setting
}

pub proof fn a_total_only_depends_on_its_own(sliders: [Size], a: [F32], b: [F32]) {
  require a.size == b.size,
    every slider in sliders { slider < a.size and identical(a[slider], b[slider]) }
  decreases sliders.size

  claim identical(total_of(sliders, a), total_of(sliders, b))

  if sliders.size > 0 {
    a_total_only_depends_on_its_own(sliders[..sliders.size - 1], a, b)
  }
}

// After one setting has changed, only its own group has to be scaled again.
pub proof fn one_group_is_enough(
  groups: Groups,
  slider: Size,
  values: [F32],
  settings: [F32],
  old_values: [F32],
  old_settings: [F32],
) {
  spec sliders = groups.group_with(slider)

  require groups.has(slider), groups.are_scaled(old_values, old_settings)
  require settings.size == old_settings.size, values.size == old_values.size
  require settings.all(is_value), old_values.all(is_value)
  require every i, setting in settings { i == slider or identical(setting, old_settings[i]) }
  require every i, value in values {
    identical(
      value,
      if sliders.has(i) { scaled(settings[i], total_of(sliders, settings)) } else { old_values[i] },
    )
  }

  claim groups.are_scaled(values, settings) and values.all(is_value)

  prove every group, others in groups.members {
    groups.group_of[slider] == group
      or identical(total_of(others, settings), total_of(others, old_settings))
  } by {
    if groups.group_of[slider] != group {
      a_total_only_depends_on_its_own(others, settings, old_settings)
    }
  }

  prove every i, value in values { is_value(value) } by {
    if sliders.has(i) {
      scaling_only_lowers(settings[i], total_of(sliders, settings))
    }
  }
}
