test rank {
  0  => "a small heap of fibs"
  14 => "a small heap of fibs"
  15 => "a serviceable lean-to"
  29 => "a serviceable lean-to"
  30 => "a handsome folly"
  44 => "a handsome folly"
  45 => "a local landmark"
  57 => "a local landmark"
  58 => "a hazard to aircraft"
}
