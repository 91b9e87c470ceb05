// Players pass puzzle numbers around, so a number has to give the same puzzle in every version.
// These tests hold what the first version made. If one fails, mend the change and not the record.
import codec
import sha256
import ./generator { Level, generate }
import ./history { Event }
import ./rude_spellings { has_rude_spelling, replaced_puzzles }
import ./words { spelling }

const recorded_puzzles: [u8] = embed "golden/puzzle_42.txt"

// The one exception is `replaced_puzzles`. These hold what each first gave, and what it gives now.
const withdrawn_puzzles: [u8] = embed "golden/withdrawn.txt"
const replacements: [u8] = embed "golden/replacements.txt"

fn names(events: [Event]) -> Text {
  events
    .map(event => match event {
      :change(card) => card.name
      :arrival(meaning) => "*{meaning}"
    })
    .join(", ")
}

fn transcript(level: Level, number: u32) -> Text {
  puzzle = generate(level, number)
  var text = "Level {level.number()}, puzzle {number}\n"
  text.add("  Dealt: {names(puzzle.dealt)}\n")
  text.add("  Real: {names(puzzle.history)}\n")
  for entry in puzzle.entries {
    origin = entry.origin
    star = if origin.is_late { "*" } else { "" }
    text.add("  {star}{origin.meaning}: {spelling(origin.word)} > {spelling(entry.target)}\n")
  }

  text
}

// A withdrawn puzzle stands in for its replacement, so that the first version's fingerprints still
// vouch for all of the others.
fn first_transcript(level: Level, number: u32) -> Text {
  at = replaced_puzzles.find((level, number)) else return transcript(level, number)
  record = withdrawn_puzzles.utf8_lossy()
  withdrawn = record.split_text("\n\n").get(at) else panic("each one is recorded")
  "{withdrawn.trim_end()}\n"
}

// Covers the first `count` numbers, the largest that's chosen at random, and the largest of all.
fn fingerprint(level: Level, count: u32) -> Text {
  var hash = sha256.Sha256.new()
  for number in 0..count { hash.add(first_transcript(level, number)) }
  for number in [99_999, u32.max_value()] { hash.add(first_transcript(level, number)) }
  codec.hex(hash.digest()[..8])
}

test "puzzle 42 is as it was first made, at every level" {
  expect Level.all.map(level => transcript(level, 42)).join("\n") == recorded_puzzles.utf8_lossy()
}

// A change such as one more rude spelling alters few puzzles, so it takes many to notice it. The
// larger levels have fewer, since they're slower to make.
test "over a thousand numbers give the puzzles that they first gave" {
  set_time_limit(120s)
  (level, count, recorded) = each(
    (Level.lane, u32(200), "16d624a7c44ec020"),
    (Level.market, u32(200), "53b20086e55a8ac8"),
    (Level.station, u32(200), "03ad59ecf7f1681b"),
    (Level.docks, u32(200), "711f39581db88f6b"),
    (Level.theaters, u32(200), "7c52d515b78802bc"),
    (Level.old_town, u32(50), "4453552d1be91f00"),
    (Level.city, u32(20), "4486ed38e6a1400a"),
  )
  expect fingerprint(level, count) == recorded
}

test "a puzzle was withdrawn only for a rude glossary, and its number now gives one that isn't" {
  set_time_limit(120s)
  (level, number) = each(replaced_puzzles)
  expect has_rude_spelling(first_transcript(level, number))
  expect not has_rude_spelling(transcript(level, number))
}

test "a withdrawn puzzle always has the same replacement" {
  set_time_limit(120s)
  transcripts = replaced_puzzles.map(((level, number)) => transcript(level, number))
  expect transcripts.join("\n") == replacements.utf8_lossy()
}

test "replacing level 4, puzzle 83 left 82 and 84 with their words, and copied neither" {
  (number, meaning, earlier, later) =
    each((u32(82), "fool", "varasa", "lasalo"), (u32(84), "bridge", "meranen", "meranenu"))
  puzzle = generate(:docks, number)
  entry = puzzle.entries.first_where(it => it.origin.meaning == meaning) else panic("it's gone")
  expect spelling(entry.origin.word) == earlier and spelling(entry.target) == later
  expect puzzle != generate(:docks, 83)
}
