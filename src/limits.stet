// What the pharmacist allows for a product.

pub type Celsius = Decimal(6)

pub type Kind = warm | frozen | unmonitored

pub type Allowance = Duration where it >= 0s
pub type Gap = Duration where it > 0s

pub data Limits {
  warm_above: Celsius,
  frozen_at: Celsius,  // This temperature is frozen too.
  max_warm: Allowance,
  max_frozen: Allowance,
  max_unmonitored: Allowance,
  max_gap: Gap,  // how long one reading can speak for its place
}

pub fn Limits.allowance(self, kind: Kind) -> Allowance {
  match kind {
    :warm => @max_warm
    :frozen => @max_frozen
    :unmonitored => @max_unmonitored
  }
}
