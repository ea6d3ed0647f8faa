// Small pieces of English that several views share.

pub const undo_promise = "Undo will bring your trip back."

pub fn capitals(letters: [u8]) -> Text { letters.upper_ascii().utf8_lossy() }

pub fn edit_count(count: Int) -> Text { count.with_noun("edit", "edits") }

// Lists letters as in "B, L and L".
pub fn letter_list(letters: [u8]) -> Text {
  names = letters.map(letter => capitals([letter]))
  last = names.last() else return "nothing"
  if names.size == 1 { last } else { "{names[..names.size - 1].join(", ")} and {last}" }
}

test letter_list {
  ""    => "nothing"
  "b"   => "B"
  "bl"  => "B and L"
  "bll" => "B, L and L"
}
