// How long a few snapshots in a row took, and how two such laps compare.
pub data Lap { snapshots: Size, plain_ns: Int, packing_ns: Int, checking_ns: Int }

pub fn Lap.with_packing_ns(self) -> Int { @packing_ns + @checking_ns }

pub fn Lap.total_ns(self) -> Int { @plain_ns + @with_packing_ns() }

// The most that reading the clock, and its resolution, may add to a lap.
pub const lap_overhead_ns = 100.0

// A lap's time for one snapshot, to compare with another's. The overhead keeps it above zero.
pub fn Lap.pace(self, time_of: fn(Lap) -> Int) -> F64 {
  (F64(time_of(self)) + lap_overhead_ns) / F64(@snapshots)
}

// Times that are further apart than this differ by an interruption or by their work.
pub const max_jitter = 2.0
