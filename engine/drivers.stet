// Says how much of each shape the sliders call for.

// What brings a shape in: one slider, or for a corrective a pair of them.
pub type Driver = stop(Stop) | pair(Size, Size)

// A pose that was sculpted for one value of a slider, its `peak`. It fades in from the pose before
// it, at `low`, and out toward the one after it, at `high`. The last pose has both `peak` and
// `high` at 1.
pub data Stop { slider: Size, low: F32 = 0.0, peak: F32, high: F32 = 1.0 }
  where 0.0 <= low < peak <= high <= 1.0

// `values` says where each slider stands.
pub fn Driver.weight(self, values: [F32]) -> F32 {
  claim if values.all(value => value == 0.0) { result == 0.0 }
  claim if self is :pair(a, b) and 0.0 <= values[a] <= 1.0 and 0.0 <= values[b] <= 1.0 {
    if values[a] == 0.0 or values[b] == 0.0 { result == 0.0 }
  }

  match self {
    :stop(stop) => stop.weight(values[stop.slider])
    :pair(a, b) => values[a] * values[b]
  }
}

fn Stop.weight(self, value: F32) -> F32 {
  if value == @peak {
    1.0
  } else if @low < value < @peak {
    (value - @low) / (@peak - @low)
  } else if @peak < value < @high {
    (@high - value) / (@high - @peak)
  } else {
    0.0
  }
}

// Shortens this stop's fade, if it would reach past the peak of another on the same slider.
pub fn Stop.make_room_for(edit self, other: Stop) {
  if other.slider != @slider { return }
  if @low < other.peak < @peak { @low = other.peak }
  if @peak < other.peak < @high { @high = other.peak }
}
