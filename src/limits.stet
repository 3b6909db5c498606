// What the pharmacist allows for a product, or for some of its packs.

pub type Celsius = Decimal(6)

// Time that's hot, above the product's ceiling, is warm too.
pub type Kind = warm | hot | frozen | unmonitored

pub type Allowance = Duration where it >= 0s
pub type Gap = Duration where it > 0s

pub data Limits {
  warm_above: Celsius,
  never_above: Celsius?,  // A maker's warm allowance usually holds only up to such a ceiling.
  frozen_at: Celsius,     // This temperature is frozen too.
  max_warm: Allowance,
  max_frozen: Allowance,
  max_unmonitored: Allowance,
  max_gap: Gap,  // how long one reading can speak for its place
}

// A pharmacist's decision to give some packs new limits, for one or more kinds.
pub data Release { by: Text, allows: [Allowance?; Kind.all.size] }

pub fn Release.length(self, kind: Kind) -> Allowance? { @allows[Int(kind)] }

pub fn Limits.allowance(self, kind: Kind) -> Allowance {
  match kind {
    :warm => @max_warm
    :hot => 0s
    :frozen => @max_frozen
    :unmonitored => @max_unmonitored
  }
}
