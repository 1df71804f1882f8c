// A satellite, with its hidden true motion.
import server/store
import ./burns { Capacity, Tank }
import ./tracks { Slot }
import ./units { Name }

pub type Offset = Int where -50_000 <= it <= 50_000
pub type Drift = Int where -100 <= it <= 100

// How a satellite really moves if it never burns: it starts `offset_m` ahead of its mark, and gains
// `drift_m_per_hour`. Both are negative for "behind".
pub data Truth { offset_m: Offset, drift_m_per_hour: Drift }

pub data Operator { id: Text, name: Text }

pub type Satellite {
  pub readonly name: Name,
  pub readonly operator: Operator?,  // Debris has none, so it never dodges.
  pub readonly slot: Slot,
  pub tank: Tank,
  truth: Truth,
}

pub Satellite is store.Row

pub fn Satellite.new(
  take name: Name,
  take operator: Operator?,
  take slot: Slot,
  truth: Truth,
  fuel: Capacity,
) -> Satellite {
  Satellite { name, operator, slot, tank: Tank(fuel), truth }
}

pub fn Satellite.is_operated_by(self, user: Str) -> Bool {
  @operator is some(operator) and operator.id == user
}
