// Says how much of each shape the sliders call for.

// A pose that was sculpted for one value of a slider, its `peak`. It fades in from the pose before
// it, at `low`, and out toward the one after it, at `high`. The last pose has both `peak` and
// `high` at 1.
pub data Stop { slider: Size, low: F32 = 0.0, peak: F32, high: F32 = 1.0 }

// `values` says where each slider stands.
pub fn Stop.weight(self, values: [F32]) -> F32 {
  value = values[@slider]
  if value == @peak {
    1.0
  } else if @low < value < @peak {
    (value - @low) / (@peak - @low)
  } else if @peak < value < @high {
    (@high - value) / (@high - @peak)
  } else {
    0.0
  }
}

// Shortens this stop's fade, if it would reach past the peak of another on the same slider.
pub fn Stop.make_room_for(edit self, other: Stop) {
  if other.slider != @slider { return }
  if @low < other.peak < @peak { @low = other.peak }
  if @peak < other.peak < @high { @high = other.peak }
}
