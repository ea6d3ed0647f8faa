// The built-in words.

pub const shortest = 3
pub const longest = 6

// The daily puzzles are made from these, so changing that file changes every day's puzzle. A word
// that players miss belongs in others.txt.
const everyday_text: Str = embed "words/everyday.txt"
const others_text: Str = embed "words/others.txt"

// Words that nearly everyone knows.
pub const everyday: List<Text> = listed_in(everyday_text)

// Every word that a jumper may land on, with the everyday ones first.
pub const all: List<Text> = everyday + listed_in(others_text)

fn listed_in(text: Str) -> List<Text> {
  var found = List<Text>()
  for word in text.words() { found.push(word) }
  found
}

pub fn is_word(text: Str) -> Bool {
  // words.tests has the other half, since it looks up every word in the list.
  claim if result { all.has(text) }

  is_among(all[..everyday.size], text) or is_among(all[everyday.size..], text)
}

// Each file is in alphabetical order, so this can be a binary search.
fn is_among(sorted: [Text], text: Str) -> Bool {
  claim if result { sorted.has(text) }

  sorted.get(sorted.partition_point(word => word < text)) == text
}
