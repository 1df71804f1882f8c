// A satellite, with its hidden true motion.
import server/store
import ./burns { Capacity, Tank }
import ./tracking { Fix, Noise, Tracked }
import ./tracks { Slot }
import ./units { Hour, Name }

pub type Offset = Int where -50_000 <= it <= 50_000
pub type Drift = Int where -100 <= it <= 100

// How a satellite really moves if it never burns: it starts `offset_m` ahead of its mark, and gains
// `drift_m_per_hour`. Both are negative for "behind".
pub data Truth { offset_m: Offset, drift_m_per_hour: Drift }

fn Truth.offset_at(self, at: Hour) -> Int { @offset_m + @drift_m_per_hour * at }

pub data Operator { id: Text, name: Text }

pub type Satellite {
  pub readonly name: Name,
  pub readonly operator: Operator?,  // Debris has none, so it never dodges.
  pub readonly slot: Slot,
  pub tank: Tank,
  pub readonly fix: Fix,  // the latest
  truth: Truth,
}

pub Satellite is store.Row

pub fn Satellite.new(
  take name: Name,
  take operator: Operator?,
  take slot: Slot,
  truth: Truth,
  fuel: Capacity,
  noise: Noise,
) -> Satellite {
  tank = Tank(fuel)
  Satellite { name, operator, slot, fix: measure(truth, tank, 0, noise), tank, truth }
}

fn measure(truth: Truth, tank: Tank, now: Hour, noise: Noise) -> Fix {
  Fix {
    hour: now,
    offset_m: truth.offset_at(now) + tank.slide(now) + noise.offset_m,
    drift_m_per_hour: truth.drift_m_per_hour + tank.drift(now) + noise.drift_m_per_hour,
  }
}

pub fn Satellite.sweep(edit self, now: Hour, noise: Noise) {
  @fix = measure(@truth, @tank, now, noise)
}

pub fn Satellite.tracked(self) -> Tracked {
  Tracked { name: @name, slot: @slot, fix: @fix, shared: @tank.shared() }
}

pub fn Satellite.is_operated_by(self, user: Str) -> Bool {
  @operator is some(operator) and operator.id == user
}

// How many meters ahead of its mark it really is at hour `at`, if its plans don't change.
// package.stet keeps this from every module but results.stet.
pub fn Satellite.true_offset(self, at: Hour) -> Int { @truth.offset_at(at) + @tank.slide(at) }
