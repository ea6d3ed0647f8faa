const entries: List<(Text, Attempt)> = [
  ("2027-03-01 hop", Attempt { route: ["rule", "able", "beg", "rude"], best_stars: 3 }),
  ("2027-03-01 vault", Attempt { had_hint: true }),
  ("2027-02-28 hop", Attempt { route: ["same"], had_hint: true, best_stars: 1 }),
]

fn written_entries() -> List<Text> {
  entries.map(((name, attempt)) => "{json.quote(name)}:{json.encode(attempt)}")
}

fn read_entries(text: Str) -> Map<Text, Attempt> {
  (Progress.from_text(text) else Progress()).attempts
}

test "whatever takes the place of any part of one entry, the others are read as they were" {
  damaged = each(0..entries.size)
  junk = each("", "9", "é", `"`, `\`, ",", ":", "[", "]", `{`, `}`, "null", `{"a":{}}`)
  sound = written_entries()
  entry = sound[damaged]
  for from in 0..=entry.size {
    for to in from..=entry.size {
      var parts = copy sound
      parts[damaged] = "{entry[..from]}{junk}{entry[to..]}"
      found = read_entries(`{"attempts":{` + parts.join(",") + `}}`)
      for i, (name, attempt) in entries {
        if i != damaged { expect found.get(name) == attempt }
      }
    }
  }
}

test "a save that's cut off anywhere keeps just the entries that are whole" {
  whole = `{"attempts":{` + written_entries().join(",") + `}}`
  for size in 0..=whole.size {
    found = read_entries(whole[..size])
    for i, (name, attempt) in entries {
      expect found.get(name)
        == if whole[..size].contains(written_entries()[i]) { some(attempt) } else { none }
    }
  }
}
