// The ends of a type's range, for the controls and drags that set it. Stet can't be asked for them,
// so each is given beside its type, with a claim that the two agree.
pub data Bounds { low: Int, high: Int } where low <= high

pub spec fn Bounds.has(self, number: Int) -> Bool { @low <= number <= @high }

pub fn Bounds.nearest(self, number: F64) -> Int { number.round().to_int_clamped(@low, @high) }
