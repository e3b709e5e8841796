// How much luckier or unluckier one draw is than an ordinary one.

// It's checked when it's made, so no draw can fail for it, or be left half done.
pub type Luck { pub readonly factor: F64 }
  claim 0.0 < @factor <= F64.max_value()

// The luck of a draw that's given none.
pub const ordinary = Luck { factor: 1.0 }

// A factor that isn't a finite number above 0.
pub data BadLuck { factor: F64 }

pub BadLuck is Shown {
  fn text(self) -> Text { "luck must be a finite number above 0, and not {@factor}" }
}

// A factor of 2 doubles a draw's chance, and 0.5 halves it.
pub fn Luck.new(factor: F64) -> Luck fails BadLuck {
  claim if 0.0 < factor < F64.infinity() {
    succeeds and result.factor == factor
  } else {
    fails BadLuck(refusal) and identical(refusal.factor, factor)
  }

  if not (factor.is_finite() and factor > 0.0) { fail BadLuck { factor } }
  Luck { factor }
}

// What a chance becomes at this luck. A certain win stays certain, since limits and countdowns have
// promised it.
pub fn Luck.scale(self, chance: F64) -> F64 {
  scaled = chance * @factor
  if chance < 1.0 and scaled < 1.0 { scaled } else { 1.0 }
}

pub proof fn scale_keeps_order(low: F64, high: F64, luck: Luck) {
  require 0.0 <= low <= high <= 1.0

  claim luck.scale(low) <= luck.scale(high)

  prove low * luck.factor <= high * luck.factor
}

pub proof fn more_luck_scales_higher(chance: F64, less: Luck, more: Luck) {
  require 0.0 <= chance <= 1.0, less.factor <= more.factor

  claim less.scale(chance) <= more.scale(chance)

  prove chance * less.factor <= chance * more.factor
}
