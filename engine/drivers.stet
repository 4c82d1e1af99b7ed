// Says how much of each shape the sliders call for.

// A slider takes anything between 0 and this as 0. Easing toward 0 would otherwise never get there.
const faintest_value: F32 = 1e-9

// What brings a shape in: one slider, or for a corrective a pair of them.
pub type Driver = stop(Stop) | pair(Size, Size)

// A pose that was sculpted for one value of a slider, its `peak`. It fades in from the pose before
// it, at `low`, and out toward the one after it, at `high`. The last pose has both `peak` and
// `high` at 1.
pub data Stop { slider: Size, low: F32 = 0.0, peak: F32, high: F32 = 1.0 }
  where 0.0 <= low < peak <= high <= 1.0

// The driver of each of a rig's shapes.
pub type Drivers { pub readonly list: List<Driver> = [], pub readonly slider_count: Size = 0 }
  claim @slider_count <= @list.size and every driver in @list { driver.is_for(@slider_count) }
  claim every slider in 0..@slider_count { has_pose(@list, slider, 1.0) }
  // Each pose fades just as far as the poses on either side of it, whichever was added first.
  claim every driver in @list {
    if driver is :stop(stop) { stop.reaches_neighbors(@list) }
  }
  claim every i in 0..@list.size {
    every j in 0..i { not @list[i].has_role_of(@list[j]) }
  }
  // A shape stays with the sliders that it was added for.
  claim every method {
    @list.size == old @list.size + 1
      and every i, driver in old @list { @list[i].has_role_of(driver) }
  }

pub fn Drivers.new() -> Drivers {
  claim result.list.size == 0 and result.slider_count == 0

  Drivers {}
}

pub fn Drivers.add_slider(edit self) {
  claim never panics
  claim @slider_count == old @slider_count + 1
  claim @list[@list.size - 1].is_pose(old @slider_count, 1.0)

  @list.push(:stop(Stop { slider: @slider_count, peak: 1.0 }))
  @slider_count += 1
}

pub fn Drivers.add_in_between(edit self, slider: Size, at: F32) {
  proved require slider < @slider_count, 0.0 < at < 1.0, not has_pose(@list, slider, at)

  claim never panics
  claim @slider_count == old @slider_count and @list[@list.size - 1].is_pose(slider, at)

  spec before = @list
  var stop = Stop { slider, peak: at }
  for i, edit driver in @list {
    invariant stop.slider == slider and stop.peak == at and stop.ends_at_poses(before)
    invariant every j in 0..i { not stop.passes(before[j]) }
    invariant every j in 0..before.size {
      identical(@list[j], if j < i { before[j].with_room_for(slider, at) } else { before[j] })
    }

    if edit driver is :stop(other) {
      other.make_room_for(stop)
      stop.make_room_for(other)
    }
  }

  @list.push(:stop(stop))
  proof poses_are_kept(before, @list)
}

pub fn Drivers.add_corrective(edit self, first: Size, second: Size) {
  proved require first < second < @slider_count, not @list.has(:pair(first, second))

  claim never panics
  claim @slider_count == old @slider_count and @list[@list.size - 1] == :pair(first, second)

  @list.push(:pair(first, second))
}

// The shape that was sculpted for a slider at `value`.
pub fn Drivers.shape_at(self, slider: Size, value: F32) -> Int? {
  claim (result is not none) == has_pose(@list, slider, value)
  claim if result is some(shape) {
    0 <= shape < @list.size and @list[shape].is_pose(slider, value)
  }

  @list.find_where(driver => driver is :stop(stop) and stop.slider == slider and stop.peak == value)
}

pub fn zero_if_faint(value: F32) -> F32 {
  if 0.0 < value < faintest_value { 0.0 } else { value }
}

// `values` says where each slider stands.
pub fn Driver.weight(self, values: [F32]) -> F32 {
  proved require @is_for(values.size), values.all(value => 0.0 <= value <= 1.0)

  claim never panics
  claim 0.0 <= result <= 1.0
  claim if values.all(value => value == 0.0) { result == 0.0 }
  claim if self is :pair(a, b) {
    if values[a] == 0.0 or values[b] == 0.0 { result == 0.0 }
  }

  claim if self is :pair(a, b) {
    if values[a] >= 1e-9 and values[b] >= 1e-9 { result >= 1e-19 }
  }

  claim identical(result, @share(values))

  match self {
    :stop(stop) => stop.weight(values[stop.slider])
    :pair(a, b) => values[a] * values[b]
  }
}

fn Stop.weight(self, value: F32) -> F32 {
  claim 0.0 <= result <= 1.0

  if value == @peak {
    1.0
  } else if @low < value < @peak {
    prove 0.0 < value - @low <= @peak - @low <= 1.0
    (value - @low) / (@peak - @low)
  } else if @peak < value < @high {
    prove 0.0 < @high - value <= @high - @peak <= 1.0
    (@high - value) / (@high - @peak)
  } else {
    0.0
  }
}

// Shortens this stop's fade, if it would reach past the peak of another on the same slider.
fn Stop.make_room_for(edit self, other: Stop) {
  if other.slider != @slider { return }
  if @low < other.peak < @peak { @low = other.peak }
  if @peak < other.peak < @high { @high = other.peak }
}

// How much of its shape a driver calls for.
pub spec fn Driver.share(self, values: [F32]) -> F32 {
  match self {
    :stop(stop) => stop.fade(values.get(stop.slider) else 0.0)
    :pair(a, b) => (values.get(a) else 0.0) * (values.get(b) else 0.0)
  }
}

// A pose has all of its weight at its peak, and loses it in a straight line on either side.
pub spec fn Stop.fade(self, value: F32) -> F32 {
  if value == @peak { return 1.0 }
  if value <= @low or value >= @high { return 0.0 }
  if value < @peak { (value - @low) / (@peak - @low) } else { (@high - value) / (@high - @peak) }
}

pub spec fn Driver.is_for(self, slider_count: Int) -> Bool {
  match self {
    :stop(stop) => stop.slider < slider_count
    :pair(a, b) => a < b < slider_count
  }
}

pub spec fn Driver.is_pose(self, slider: Int, value: F32) -> Bool {
  self is :stop(stop) and stop.slider == slider and stop.peak == value
}

pub spec fn has_pose(drivers: [Driver], slider: Int, value: F32) -> Bool {
  any driver in drivers { driver.is_pose(slider, value) }
}

// Whether both are the same pose of one slider, or correct the same two sliders.
pub spec fn Driver.has_role_of(self, other: Driver) -> Bool {
  match other {
    :stop(stop) => @is_pose(stop.slider, stop.peak)
    :pair(a, b) => self is :pair(first, second) and first == a and second == b
  }
}

spec fn Stop.reaches_neighbors(self, drivers: [Driver]) -> Bool {
  @ends_at_poses(drivers) and every driver in drivers { not @passes(driver) }
}

spec fn Stop.ends_at_poses(self, drivers: [Driver]) -> Bool {
  (@low == 0.0 or has_pose(drivers, @slider, @low))
    and (@high == 1.0 or has_pose(drivers, @slider, @high))
}

spec fn Stop.passes(self, driver: Driver) -> Bool {
  driver is :stop(other)
    and other.slider == @slider
    and (@low < other.peak < @peak or @peak < other.peak < @high)
}

spec fn Driver.with_room_for(self, slider: Int, at: F32) -> Driver {
  :stop(stop) = self else return self
  if stop.slider == slider and stop.low < at < stop.peak { return :stop(Stop { ..stop, low: at }) }
  if stop.slider == slider and stop.peak < at < stop.high {
    return :stop(Stop { ..stop, high: at })
  }

  self
}

proof fn poses_are_kept(before: [Driver], after: [Driver]) {
  require before.size <= after.size, every i, driver in before { after[i].has_role_of(driver) }

  claim every slider: Size {
    every value: F32 {
      if has_pose(before, slider, value) { has_pose(after, slider, value) }
    }
  }
}
