// A change of up to a thousandth of a disk's usage is only noise, however smooth its samples are.
// It's too little to be a cleanup, a job, an hour of a surge or a difference between two purges.

pub const parts_of_usage = 1000

pub fn noise_floor(used: Int) -> F64 { F64(used) / F64(parts_of_usage) }

// The same, rounded down to whole bytes.
pub fn whole_noise_floor(used: Int) -> Int { used / parts_of_usage }

expect noise_floor(2500) == 2.5 and whole_noise_floor(2500) == 2
