pub fn steady_laps(count: Size) -> List<Lap> {
  List.filled(count, Lap { snapshots: 10, plain_ns: 12_000, packing_ns: 500, checking_ns: 1000 })
}
