// What the radar reports, and what can be predicted from it. Nothing here can reach a true
// position.
import random { Rng }
import ./burns { Burn, total_slide }
import ./tracks { Slot }
import ./units { Hour, Name }

// The radar measures every satellite this often.
pub const sweep_hours = 6

pub const max_offset_error = 25
pub const max_drift_error = 8

pub type OffsetError = Int where -max_offset_error <= it <= max_offset_error
pub type DriftError = Int where -max_drift_error <= it <= max_drift_error

// How far off one measurement is. Other modules can't build one, so they have to draw it.
pub type Noise { pub readonly offset_m: OffsetError, pub readonly drift_m_per_hour: DriftError }

pub fn draw_noise(edit rng: Rng) -> Noise {
  Noise {
    offset_m: rng.between(-max_offset_error, max_offset_error),
    drift_m_per_hour: rng.between(-max_drift_error, max_drift_error),
  }
}

// One noisy measurement. It includes the effect of every burn that had fired by its hour.
pub data Fix { hour: Hour, offset_m: Int, drift_m_per_hour: Int }

// All that the service may know of a satellite when it predicts a pass.
pub data Tracked { name: Name, slot: Slot, fix: Fix, shared: List<Burn> }

// Whether the two are the same but for the order of their burns, which shows when each was planned.
pub spec fn Tracked.differs_only_in_burn_order(self, other: Tracked) -> Bool {
  @name == other.name
    and @slot == other.slot
    and @fix == other.fix
    and is_permutation(@shared, other.shared)
}

pub spec fn each_differs_only_in_burn_order(one: [Tracked], other: [Tracked]) -> Bool {
  one.size == other.size and every i in 0..one.size { one[i].differs_only_in_burn_order(other[i]) }
}

// All that warnings had to go on straight after a sweep, with the satellites in the game's order.
pub data Sweep { hour: Hour, satellites: List<Tracked> }

// How many meters ahead of its mark the satellite should be at hour `at`.
pub fn Tracked.predict(self, at: Hour) -> Int {
  unmeasured = @shared.filter(burn => burn.hour > @fix.hour)
  @fix.offset_m + @fix.drift_m_per_hour * (at - @fix.hour) + total_slide(unmeasured, at)
}

pub proof fn order_changes_no_prediction(one: Tracked, other: Tracked, at: Hour) {
  require one.differs_only_in_burn_order(other)

  claim one.predict(at) == other.predict(at)
  claim total_slide(one.shared, at) == total_slide(other.shared, at)
}

// The most that noise can put that prediction out by. The drift's error builds up with every hour
// after the fix, which is why tracking improves as a pass nears.
pub fn Tracked.margin(self, at: Hour) -> Int {
  require @fix.hour <= at

  max_offset_error + max_drift_error * (at - @fix.hour)
}
