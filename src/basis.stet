// Which earlier intervals a rate is compared with, and so whether it's corrected for pressure.
import ./tally { Tally }

// An interval is compared with its own kind, with or without a pressure. While there are too few of
// those, it's compared with both kinds. Otherwise whatever was going on when the barometer started
// or stopped would be learned as usual.
pub table Basis    | is_corrected: Bool {
  with_pressure    | true
  without_pressure | false
  both_kinds       | false
}

pub fn Basis.own_kind(tally: Tally) -> Basis {
  if tally.hpa is none { :without_pressure } else { :with_pressure }
}

pub fn Basis.takes(self, tally: Tally) -> Bool {
  self is :both_kinds or self == Basis.own_kind(tally)
}
