// What the invented words mean.

pub const old_meanings: List<Text> = [
  "bread", "river", "money", "friend", "police", "rain", "boss", "coffee", "shoes", "gossip",
  "bridge", "rent", "cat", "dance", "trouble", "sleep", "market", "liar", "soup", "luck",
  "hat", "pigeon", "kiss", "debt", "alley", "moon", "fool", "song", "boat", "secret",
]

// Late words name things that came to the city late.
pub const new_meanings: List<Text> = [
  "tram", "radio", "cinema", "neon", "scooter", "jukebox", "subway", "phone", "lift", "taxi",
]

test "a meaning names one word" {
  expect Set.of(old_meanings + new_meanings).size == old_meanings.size + new_meanings.size
}
