// How far apart two words are.

// The textbook definition of edit distance, which would be far too slow to run. The last edit
// either drops a letter, adds one, or lines up the two words' last letters.
pub spec fn fewest_edits(from: [u8], to: [u8]) -> Int {
  claim 0 <= result <= max(from.size, to.size)
  decreases from.size + to.size

  if from.size == 0 or to.size == 0 { return from.size + to.size }
  (from_start, to_start) = (from[..from.size - 1], to[..to.size - 1])
  swaps = if from[from.size - 1] == to[to.size - 1] { 0 } else { 1 }
  dropping_or_adding = min(fewest_edits(from_start, to), fewest_edits(from, to_start)) + 1
  min(dropping_or_adding, fewest_edits(from_start, to_start) + swaps)
}

// The smallest number of letters that have to be changed, added or removed to make `to` of `from`.
pub fn distance(from: [u8], to: [u8]) -> Int {
  claim result == fewest_edits(from, to)

  var row = List.filled_by(to.size + 1, size => Int(size))
  for i, letter in from {
    // The row holds the distances from the letters of `from` so far to each beginning of `to`.
    invariant every size in 0..=to.size { row[size] == fewest_edits(from[..i], to[..size]) }

    var diagonal = row[0]
    row[0] = i + 1
    for j, other in to {
      invariant row.size == to.size + 1 and diagonal == fewest_edits(from[..i], to[..j])
      invariant every size in 0..=j { row[size] == fewest_edits(from[..i + 1], to[..size]) }

      // The rest of the row is still the previous letter's.
      invariant every size in j + 1..=to.size { row[size] == fewest_edits(from[..i], to[..size]) }

      above = row[j + 1]
      row[j + 1] = min(min(above, row[j]) + 1, diagonal + if letter == other { 0 } else { 1 })
      diagonal = above
    }
  }

  row[to.size]
}

// Whether `next` is `word` with one letter changed, added or removed at this position.
spec fn is_one_edit(word: [u8], next: [u8], at: Int) -> Bool {
  if not (0 <= at <= min(word.size, next.size)) or word[..at] != next[..at] { return false }
  is_changed = at < word.size and at < next.size and word[at + 1..] == next[at + 1..]
  is_added = at < next.size and word[at..] == next[at + 1..]
  is_removed = at < word.size and word[at + 1..] == next[at..]
  is_changed or is_added or is_removed
}

// No ladder of single edits gets from one word to another in fewer steps than their distance. This
// holds the textbook definition to the game's own words.
pub proof fn no_ladder_is_shorter(rungs: [List<u8>], positions: [Int]) {
  require rungs.size == positions.size + 1
  require every i, at in positions { is_one_edit(rungs[i], rungs[i + 1], at) }
  claim fewest_edits(rungs[0], rungs[positions.size]) <= positions.size

  if positions.last() is some(at) {
    steps = positions.size
    no_ladder_is_shorter(rungs[..steps], positions[..steps - 1])
    one_edit_adds_one_at_most(rungs[0], rungs[steps - 1], rungs[steps], at)
  }
}

proof fn one_edit_adds_one_at_most(from: [u8], word: [u8], next: [u8], at: Int) {
  require is_one_edit(word, next, at)
  claim fewest_edits(from, next) <= fewest_edits(from, word) + 1
  decreases from.size + word.size

  if from.size > 0 {
    one_edit_adds_one_at_most(from[..from.size - 1], word, next, at)
  }

  if word.size > 0 and next.size > 0 {
    (word_start, next_start) = (word[..word.size - 1], next[..next.size - 1])
    if is_one_edit(word_start, next_start, at) {
      one_edit_adds_one_at_most(from, word_start, next_start, at)
      if from.size > 0 {
        one_edit_adds_one_at_most(from[..from.size - 1], word_start, next_start, at)
      }
    }
  }
}
