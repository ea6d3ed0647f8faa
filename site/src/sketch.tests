fn might_pay(bag: Str, bill: Str) -> Bool { Sketch(bag).might_cover(Sketch(bill)) }

test might_pay {
  "", ""          => true
  "zebra", "raze" => true
  "ebra", "raze"  => false
  "belt", "bell"  => false
  "llebt", "bell" => true
  "llu", "lull"   => true
}
