// The one panic that the planner's proofs allow. It would take a job numbered 2^56, or a
// photograph that overlaps 2^31 others.
pub fn overflow() -> never { panic("a count has overflowed") }
