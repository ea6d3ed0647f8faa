// Why a link's words can be told apart again once they've been joined.
part of link

spec fn is_plain(word: Str) -> Bool {
  every letter in word.bytes { 'a' <= letter <= 'z' }
}

proof fn listed_words_are_plain() {
  claim every word in words.all { is_plain(word) }
}

proof fn splits_back(route: [Text]) {
  require route.size > 0 and every word in route { is_plain(word) }
  claim route.join("-").bytes.parts('-') == route.map(word => word.bytes)
  claim every letter in route.join("-").bytes { letter == '-' or 'a' <= letter <= 'z' }

  if route.size > 1 { splits_back(route[..route.size - 1]) }
}
