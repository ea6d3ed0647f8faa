fn paid(from: Str, to: Str, bag: Str) -> Text? {
  bill_for(try cheapest_script(from, to, bag)).utf8_lossy()
}

test "swapped and added letters are paid for, and kept and dropped ones aren't" {
  expect paid("cat", "cots", "abcost") == "os"
  expect paid("cart", "art", "") == ""
}

test "a letter that's needed twice has to be in the bag twice" {
  expect paid("bat", "boot", "o") is none
  expect paid("bat", "boot", "oo") == "oo"
}

test "a letter that moves is a new letter" {
  expect paid("stop", "tops", "") is none
  expect paid("stop", "tops", "s") == "s"
}

test "of equally short scripts, the one that the bag can pay for is used" {
  expect paid("form", "from", "r") == "r"
  expect paid("form", "from", "o") == "o"
  expect paid("form", "from", "fm") is none
}

test "a full bag isn't charged two letters where one will do" {
  expect paid("form", "from", "or") is "o" | "r"
}

test "a longer script isn't used, even if it's the only one that the bag can pay for" {
  // Dropping "sto" and adding "sts" takes six edits, and these words are five apart.
  expect paid("stone", "nests", "sst") is none
  expect paid("stone", "nests", "ens") == "nes"
}

expect minus("banana", "nax") == "bana"
expect shortfall("cat", "dog", "o") == "dg"
expect shortfall("bat", "boot", "o") == "o"
expect shortfall("cat", "cot", "o") == ""
