type Word = problem | two | twenty_two | etale

table spellings_of(word: Word) -> [Str; 3] {
  :problem    => ["Problem", "PROBLEM", "problem"]
  :two        => ["2", "2", "2"]
  :twenty_two => ["22", "22", "22"]
  :etale      => ["étale", "ÉTALE", "e\u{301}tale"]
}

// One word, how it's spelled, and the white space that follows it.
data Typed { word: Word, spelling: u8, gap: u8, more_gap: List<u8> }

const spaces: List<Text> = List
  .filled_by(0x3001, point => Char.of(point))
  .filter_map(char => if char?.is_space() == true { some("{try char}") } else { none })

fn type_out(words: [Typed]) -> Text {
  words
    .map(typed => {
      gap = ([typed.gap] + typed.more_gap).map(kind => spaces[Int(kind) % spaces.size])
      "{spellings_of(typed.word)[typed.spelling % 3]}{gap.join("")}"
    })
    .join("")
}

test "two topics are the same just if their words are, whatever the capitals and the spaces" (
  first: List<Typed>,
  second: List<Typed>,
) {
  plain = first.map(typed => spellings_of(typed.word)[0]).join(" ")
  expect is_same_topic(type_out(first), plain)
  expect is_same_topic(type_out(first), type_out(second))
    == (first.map(typed => typed.word) == second.map(typed => typed.word))
}

expect not is_same_topic("Problem 2 2", "Problem 22") and not is_same_topic("étale", "etale")
