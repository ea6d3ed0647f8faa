// A rough picture of some letters, with which a search can rule out a word in a few instructions.

// Each has a bit for every letter from A to Z that's there at least that many times.
pub type Sketch { once: u32, twice: u32 }

pub spec fn Sketch.depicts(self, letters: [u8]) -> Bool {
  (every bit in 0..32 { has_bit32(@once, bit) == (copies_of_nth(letters, bit) >= 1) })
    and every bit in 0..32 { has_bit32(@twice, bit) == (copies_of_nth(letters, bit) >= 2) }
}

spec fn copies_of_nth(letters: [u8], place: Int) -> Int {
  if 0 <= place < 26 { letters.count_of(u8(place + 97)) } else { 0 }
}

pub fn Sketch.new(letters: [u8]) -> Sketch {
  claim result.depicts(letters)

  var once: u32 = 0, twice: u32 = 0
  for letter in letters {
    if letter is not 'a'..='z' { continue }
    bit = u32(1) << (letter - 'a')
    twice |= once & bit
    once |= bit
  }

  Sketch { once, twice }
}

// This can be true although a third copy of a letter is missing.
pub fn Sketch.might_cover(self, other: Sketch) -> Bool {
  (@once | other.once) == @once and (@twice | other.twice) == @twice
}

pub proof fn covers_what_can_be_paid(have: Sketch, bag: [u8], need: Sketch, bill: [u8]) {
  require have.depicts(bag) and need.depicts(bill)
  require every letter: u8 { bill.count_of(letter) <= bag.count_of(letter) }
  claim have.might_cover(need)
}
