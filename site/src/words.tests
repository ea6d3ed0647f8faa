test "every word is three to six small letters" {
  for word in all {
    expect shortest <= word.size <= longest and word.bytes.all(letter => letter is 'a'..='z')
  }
}

test "every word is found, which needs each file to be in order" {
  for word in all { expect is_word(word) }
}

test "no word is listed twice" { expect Set.of(all).size == all.size }

test is_word {
  "cat"    => true
  "leaps"  => true
  "hopped" => true
  "colour" => true
  "zygote" => true
  "Cat"    => false
  "ca"     => false
  "catt"   => false
  ""       => false
}
