// Why the search never drops its last reading: the readings are in a strict order, and one is
// dropped only for another that outranks it.
part of search

// The position of a reading that no other outranks.
spec fn leader(readings: [Reading]) -> Int {
  require readings.size > 0
  claim 0 <= result < readings.size

  if readings.size == 1 { return 0 }
  last = readings.size - 1
  before = leader(readings[..last])
  if outranks(readings[last], readings[before]) { last } else { before }
}

proof fn leader_is_unbeaten(readings: [Reading], size: Int) {
  require readings.size > 0, every each in readings { each.marks.size == size }
  claim every each in readings { not outranks(each, readings[leader(readings)]) }

  if readings.size > 1 {
    last = readings.size - 1
    leader_is_unbeaten(readings[..last], size)
  }
}
