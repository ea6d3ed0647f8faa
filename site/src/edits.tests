// A script as text, such as "c a>o t +s".
fn spelled(script: [Edit]) -> Text {
  steps = script.map(step => match step {
    :keep(letter) => "{Char(letter)}"
    :swap(was, now) => "{Char(was)}>{Char(now)}"
    :add(letter) => "+{Char(letter)}"
    :drop(letter) => "-{Char(letter)}"
  })

  steps.join(" ")
}

fn ways(from: Str, to: Str) -> List<Text> {
  shortest_scripts(from, to).map(script => spelled(script)).sorted()
}

expect ways("cat", "cat") == ["c a t"]
expect ways("cat", "cots") == ["c a>o t +s"]
expect ways("stop", "tops") == ["-s t o p +s"]
expect ways("hot", "hoot") == ["h +o o t", "h o +o t"]
expect ways("form", "from") == ["f +r o -r m", "f -o r +o m", "f o>r r>o m"]

type Letter = u8 where 'a' <= it <= 'd'
type Letters = List<Letter> where it.size <= 6

test "each script reads the one word and writes the other" (first: Letters, second: Letters) {
  (from, to) = (first.map(letter => u8(letter)), second.map(letter => u8(letter)))
  for script in shortest_scripts(from, to) {
    expect script.filter_map(step => step.before()) == from
    expect script.filter_map(step => step.after()) == to
  }
}
