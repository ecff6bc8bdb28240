// The statistics that the panel needs.

pub fn median(values: [F64]) -> F64? {
  if values.is_empty() { return none }
  ordered = values.sorted_by(value => value)
  (ordered[(ordered.size - 1) / 2] + ordered[ordered.size / 2]) / 2.0
}
