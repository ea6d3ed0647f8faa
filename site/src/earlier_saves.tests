import test_tabs { BrowserTab, open_blank_tab, open_tab }
import ./helpers { QuietDisk, cannot_save, finish, leap_to, logged, prompt, stars }

const entries: List<(Text, Attempt)> = [
  ("2027-03-01 hop", Attempt().moved_to(["rule", "able", "beg", "rude"]).with_stars(3)),
  ("2027-03-01 vault", Attempt().with_hint()),
  ("2027-02-28 hop", Attempt().moved_to(["same"]).with_hint().with_stars(1)),
]

fn written_entries() -> List<Text> {
  entries.map(((name, attempt)) => "{json.quote(name)}:{json.encode(attempt)}")
}

fn read_entries(text: Str) -> Map<Text, Attempt> { (parse(text) else Progress()).attempts }

test "whatever takes the place of any part of one entry, the others are read as they were" {
  damaged = each(0..entries.size)
  junk = each("", "9", "é", `"`, `\`, ",", ":", "[", "]", `{`, `}`, "null", `{"a":{}}`)
  sound = written_entries()
  entry = sound[damaged]
  for from in 0..=entry.size {
    for to in from..=entry.size {
      var parts = copy sound
      parts[damaged] = "{entry[..from]}{junk}{entry[to..]}"
      found = read_entries(`{"attempts":{` + parts.join(",") + `}}`)
      for i, (name, attempt) in entries {
        if i != damaged { expect found.get(name) == attempt }
      }
    }
  }
}

test "a save that's cut off anywhere keeps just the entries that are whole" {
  whole = `{"attempts":{` + written_entries().join(",") + `}}`
  for size in 0..=whole.size {
    found = read_entries(whole[..size])
    for i, (name, attempt) in entries {
      expect found.get(name)
        == if whole[..size].contains(written_entries()[i]) { some(attempt) } else { none }
    }
  }
}

const two_days =
  `{"attempts":{"2027-03-01 hop":{"route":["rule","able","beg","rude"],"best_stars":3},`
    + `"2027-02-28 hop":{"route":["same"],"had_hint":true,"best_stars":1}}}`

fn open_with(progress: Str) -> BrowserTab {
  tab = open_blank_tab()
  tab.store(:local, "progress", progress)
  tab.visit("/")
  tab
}

test "an entry with nine stars opens as unplayed, and doesn't hide the one beside it"
    with test_tabs {
  tab = open_with(two_days.replace(`"best_stars":1`, `"best_stars":9`))
  expect tab.is_visible("Home again!") and stars(tab) == 3
  tab.click("The day before")
  expect prompt(tab) == "Find a word 1 edit from NAME" and stars(tab) == 0
  leap_to(tab, ["same"])
  tab.reload()
  expect logged(tab) == ["NAME → SAME"]
  tab.visit("/")
  expect tab.is_visible("Home again!") and stars(tab) == 3
}

test "an earlier build's trips, hints and stars carry over, and never undo newer play"
    with test_tabs {
  tab = open_with(two_days)
  expect logged(tab).size == 4 and tab.is_visible("Without a hint") and stars(tab) == 3
  tab.click("The day before")
  expect logged(tab) == ["NAME → SAME"] and stars(tab) == 1
  finish(tab, ["case", "sea"])
  expect tab.is_visible("With a hint") and stars(tab) == 2

  tab.visit("/")
  tab.click("Play again")
  tab.reload()
  expect logged(tab).is_empty() and stars(tab) == 3
  leap_to(tab, ["crude"])
  for _ in 0..2 { tab.reload() }
  expect logged(tab) == ["RUDE → CRUDE"] and stars(tab) == 3
}

test "a tab on an earlier build can add stars, but can't replace a newer trip" with test_tabs {
  tab = open_tab("/")
  leap_to(tab, ["crude"])
  tab.store(:local, "progress", two_days, is_heard: each(true, false))
  leap_to(tab, ["ride"])
  expect logged(tab) == ["RUDE → CRUDE", "CRUDE → RIDE"] and stars(tab) == 3
}

test "history that an earlier build had moved aside as damaged comes back, under what was played since"
    with test_tabs {
  tab = open_blank_tab()
  tab.store(:local, "progress.unread", two_days.replace(`"best_stars":1`, `"best_stars":9`))
  (since, leaps) =
    each((`{"attempts":{}}`, 4), (`{"attempts":{"2027-03-01 hop":{"route":["crude"]}}}`, 1))
  tab.store(:local, "progress", since)
  tab.visit("/")
  expect logged(tab).size == leaps and stars(tab) == 3
}

test "a trip that's only been played on an earlier build follows it, and outlasts its save"
    with test_tabs {
  tab = open_with(two_days)
  tab.store(:local, "progress", `{"attempts":{"2027-02-28 hop":{"route":["same","case"]}}}`)
  tab.store(:local, "progress", each(none, some("nonsense")))
  tab.reload()
  expect logged(tab).size == 4 and stars(tab) == 3
  tab.click("The day before")
  expect logged(tab) == ["NAME → SAME", "SAME → CASE"] and stars(tab) == 1
}

test "a damaged file doesn't bring back the trip that it had replaced" with test_tabs {
  tab = open_with(two_days)
  tab.store_file("progress/2027-03-01 hop", "nonsense")
  tab.reload()
  expect tab.is_visible("Leap 1 of 4") and stars(tab) == 0
}

test "an earlier build's trips show even if files are refused"
    with test_tabs, Disk = QuietDisk { can_read: false } {
  tab = open_with(two_days)
  expect logged(tab).size == 4 and stars(tab) == 3 and tab.is_visible(cannot_save)
}

test "a saved trip is kept only as far as it follows the rules" with test_tabs {
  tab = open_blank_tab()
  tab.store(
    :local,
    "progress",
    `{"attempts":{"2027-03-01 hop":{"route":["rule","zebra","soil","rude"]}}}`,
  )
  tab.visit("/")
  expect logged(tab) == ["RUDE → RULE"]
  leap_to(tab, ["bull"])
  expect logged(tab) == ["RUDE → RULE", "RULE → BULL"]
}

test "the game can be played if what's stored is nonsense" with test_tabs {
  tab = open_blank_tab()
  tab.store(:local, "progress", "nonsense")
  tab.visit("/")
  leap_to(tab, ["rule"])
  expect logged(tab) == ["RUDE → RULE"]
}
