// The one panic that the planner's proofs allow. It would take 2^56 jobs, or a photograph that
// overlaps 2^31 others.
pub fn overflow() -> never { panic("a count has overflowed") }
