test distance {
  "cat", "cat"        => 0
  "cat", "cot"        => 1
  "cat", "cart"       => 1
  "cart", "art"       => 1
  "form", "from"      => 2
  "stop", "tops"      => 2
  "cat", "dog"        => 3
  "kitten", "sitting" => 3
  "cat", "spring"     => 6
  "", "cat"           => 3
  "cat", ""           => 3
}

// Every string of a, b and c that one change, addition or removal makes of `word`.
fn neighbors(word: Str) -> List<Text> {
  var found = List<Text>()
  for at in 0..=word.size {
    for letter in ["a", "b", "c", ""] {
      found.push("{word[..at]}{letter}{word[at..]}")
      if at < word.size { found.push("{word[..at]}{letter}{word[at + 1..]}") }
    }
  }

  found
}

test "the distance is how many edits a search needs, when it makes them one at a time" {
  from = each("", "a", "ab", "aba", "abc", "abca", "aabb")
  var seen = Set<Text>(), frontier: List<Text> = [from]
  for edits in 0..=4 {
    var next = List<Text>()
    for word in frontier {
      if seen.has(word) { continue }
      seen.add(word)
      expect distance(from, word) == edits
      next.append(neighbors(word))
    }

    frontier = next
  }
}
