part of groups

pub proof fn scaling_only_lowers(setting: F32, total: F64) {
  require is_value(setting)

  claim is_value(scaled(setting, total)) and scaled(setting, total) <= setting
}

pub proof fn a_total_only_depends_on_its_own(sliders: [Size], a: [F32], b: [F32]) {
  require every slider in sliders {
    slider < min(a.size, b.size) and identical(a[slider], b[slider])
  }

  decreases sliders.size

  claim identical(total_of(sliders, a), total_of(sliders, b))

  if sliders.size > 0 {
    a_total_only_depends_on_its_own(sliders[..sliders.size - 1], a, b)
  }
}

// After one setting has changed, only its own group has to be scaled again.
pub proof fn one_group_is_enough(
  groups: Groups,
  slider: Size,
  values: [F32],
  settings: [F32],
  old_values: [F32],
  old_settings: [F32],
) {
  spec sliders = groups.group_with(slider)

  require groups.has(slider), groups.are_scaled(old_values, old_settings)
  require settings.size == old_settings.size, values.size == old_values.size
  require settings.all(is_value), old_values.all(is_value)
  require every i, setting in settings { i == slider or identical(setting, old_settings[i]) }
  require every i, value in values {
    identical(
      value,
      if sliders.has(i) { scaled(settings[i], total_of(sliders, settings)) } else { old_values[i] },
    )
  }

  claim groups.are_scaled(values, settings) and values.all(is_value)

  // No other group has the slider, so their totals are as they were.
  prove every group, others in groups.members {
    groups.group_of[slider] == group
      or identical(total_of(others, settings), total_of(others, old_settings))
  }

  prove every i, value in values { is_value(value) } by {
    if sliders.has(i) {
      scaling_only_lowers(settings[i], total_of(sliders, settings))
    }
  }
}

// Rounding in the F64 totals is only small enough up to this many sliders.
pub const largest_proved_group = 100_000_000

// A scaled group comes to 1, apart from rounding and the values that were taken as 0.
pub proof fn scaled_values_add_up(sliders: [Size], values: [F32], settings: [F32]) {
  spec (whole, sum) = (total_of(sliders, settings), total_of(sliders, values))

  require sliders.size <= largest_proved_group, settings.size <= values.size, settings.all(is_value)
  require every slider in sliders {
    slider < settings.size and identical(values[slider], scaled(settings[slider], whole))
  }

  claim sum <= 1.000001
  claim if F32(whole) > 1.0 { sum >= 0.999999 - 1.1e-9 * F64(sliders.size) }

  a_total_is_in_range(sliders, settings)
  if F32(whole) > 1.0 {
    shares_add_up(sliders, values, settings, whole)
    all_shares_make_one(sum, whole, sliders.size)
  } else {
    a_total_only_depends_on_its_own(sliders, values, settings)
  }
}

proof fn a_total_is_in_range(sliders: [Size], settings: [F32]) {
  require sliders.size <= largest_proved_group, settings.all(is_value)
  decreases sliders.size

  claim 0.0 <= total_of(sliders, settings) <= 2.0 * F64(sliders.size)

  if sliders.size > 0 { a_total_is_in_range(sliders[..sliders.size - 1], settings) }
}

// Whether `sum` is `part` divided by `divisor`, apart from what `count` sliders can round or lose.
spec fn is_share(sum: F64, part: F64, divisor: F64, count: F64) -> Bool {
  opaque

  0.0 <= sum <= 1.0000001 * (part / divisor) + 5e-15 * count
    and sum >= 0.9999999 * (part / divisor) - 1.1e-9 * count
}

proof fn shares_add_up(sliders: [Size], values: [F32], settings: [F32], whole: F64) {
  spec part = total_of(sliders, settings)

  require sliders.size <= largest_proved_group, settings.size <= values.size, settings.all(is_value)
  require F32(whole) > 1.0, part <= whole <= 2e8
  require every slider in sliders {
    slider < settings.size and identical(values[slider], scaled(settings[slider], whole))
  }

  decreases sliders.size

  claim is_share(total_of(sliders, values), part, F32(whole), F64(sliders.size))

  last = sliders.last() else {
    unfold is_share(0.0, 0.0, F32(whole), 0.0)
    return
  }

  earlier = sliders[..sliders.size - 1]
  a_total_is_in_range(earlier, settings)
  shares_add_up(earlier, values, settings, whole)
  one_more_share(
    total_of(earlier, values),
    total_of(earlier, settings),
    settings[last],
    whole,
    earlier.size,
  )
}

proof fn one_more_share(sum: F64, part: F64, setting: F32, whole: F64, count: Int) {
  spec (divisor, value) = (F64(F32(whole)), F64(scaled(setting, whole)))

  require 0 <= count <= largest_proved_group, is_value(setting)
  require F32(whole) > 1.0, 0.0 <= part <= whole <= 2e8, is_share(sum, part, divisor, F64(count))

  claim is_share(sum + value, part + F64(setting), divisor, F64(count + 1))

  unfold is_share(sum, part, divisor, F64(count))
  unfold is_share(sum + value, part + F64(setting), divisor, F64(count + 1))
  (before, share, after) = (part / divisor, F64(setting) / divisor, (part + F64(setting)) / divisor)
  prove 1.0 <= divisor <= 3e8
  prove 0.0 <= before <= 1.0000001 and 0.0 <= share <= 1.0000001
  prove 0.0 <= value <= 1.00000007 * share + 1e-30
  prove value >= 0.99999993 * share - 1.01e-9
  prove (after - (before + share)).abs() <= 1.5e-15
  share_errors_add_up(sum, value, before, share, after, F64(count), F64(count + 1))
}

proof fn share_errors_add_up(
  sum: F64,
  value: F64,
  before: F64,
  share: F64,
  after: F64,
  count: F64,
  next: F64,
) {
  require 0.0 <= count <= 1e8, 0.999 <= next - count <= 1.001, 0.0 <= next <= 2e8
  require 0.0 <= before <= 1.0000001, 0.0 <= share <= 1.0000001, -1.0 <= after <= 3.0
  require 0.0 <= sum <= 1.0000001 * before + 5e-15 * count,
    sum >= 0.9999999 * before - 1.1e-9 * count
  require 0.0 <= value <= 1.00000007 * share + 1e-30, value >= 0.99999993 * share - 1.01e-9
  require (after - (before + share)).abs() <= 1.5e-15

  claim 0.0 <= sum + value <= 1.0000001 * after + 5e-15 * next
  claim sum + value >= 0.9999999 * after - 1.1e-9 * next
}

proof fn all_shares_make_one(sum: F64, whole: F64, count: Int) {
  require 0 <= count <= largest_proved_group, F32(whole) > 1.0, 0.0 <= whole <= 2e8
  require is_share(sum, whole, F32(whole), F64(count))

  claim 0.999999 - 1.1e-9 * F64(count) <= sum <= 1.000001
}
