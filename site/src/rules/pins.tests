// Saved marks and shared links have only a wall's code, so a change to the mason would spoil them.
// If one of these fingerprints changes, mend the mason, or give the new walls new codes.

pub const pinned_walls: List<(Text, Int)> = [
  ("hour-1", 464_822), ("hour-2", 167_705), ("hour-3", 723_806), ("hour-4", 977_064),
  ("hour-5", 160_150), ("hour-6", 477_877), ("hour-7", 934_958), ("hour-8", 428_355),
  ("hour-9", 632_191), ("hour-10", 973_691), ("hour-11", 576_128), ("hour-12", 845_345),
  ("day-2027-01-08", 797_273), ("day-2027-12-31", 722_182), ("day-2028-02-29", 29_193),
  ("day-9999-12-31", 124_943), ("tablet-1", 120_754), ("tablet-99999", 102_868),
  ("shrine-1", 997_261), ("shrine-99999", 131_803), ("temple-1", 831_149),
  ("temple-4294967295", 733_755),
]

pub fn fingerprint(sentences: [Text]) -> Int {
  var sum = 0
  for byte in sentences.join(" ").bytes { sum = (sum * 31 + byte) % 1_000_003 }
  sum
}
