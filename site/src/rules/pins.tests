// Saved marks and shared links have only a wall's code, so a change to the mason would spoil them.
// If one of these fingerprints changes, mend the mason, or give the new walls new codes.
// A rewording may change them, so long as the puzzles that catalog.tests pins stay as they are.

pub const pinned_walls: List<(Text, Int)> = [
  ("hour-1", 464_822), ("hour-2", 685_770), ("hour-3", 5_347), ("hour-4", 977_064),
  ("hour-5", 8_134), ("hour-6", 256_920), ("hour-7", 160_828), ("hour-8", 428_355),
  ("hour-9", 888_648), ("hour-10", 654_105), ("hour-11", 546_933), ("hour-12", 286_007),
  ("day-2027-01-08", 522_168), ("day-2027-12-31", 193_871), ("day-2028-02-29", 456_457),
  ("day-9999-12-31", 106_445), ("tablet-1", 166_099), ("tablet-99999", 623_612),
  ("shrine-1", 444_404), ("shrine-99999", 131_803), ("temple-1", 465_747),
  ("temple-4294967295", 699_816),
]

pub fn fingerprint(sentences: [Text]) -> Int {
  var sum = 0
  for byte in sentences.join(" ").bytes { sum = (sum * 31 + byte) % 1_000_003 }
  sum
}
