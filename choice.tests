import ./samples { ids_of }

// Each repeat is written as its start, its unit and its count.
fn chosen(word: Str, max_block: Int, min_count: Int) -> Text {
  choose_repeats(ids_of(word), Limits { max_block, min_count })
    .map(repeat => "{repeat.start}:{word[repeat.start..repeat.start + repeat.unit]}*{repeat.count}")
    .join(" ")
}

test "a repeat has to save a line" {
  expect chosen("aa", 9, 2) == ""
  expect chosen("aaa", 9, 2) == "0:a*3"
  expect chosen("abab", 9, 2) == "0:ab*2"
}

test "a repeat has to be within the limits" {
  expect chosen("abcabcabc", 3, 3) == "0:abc*3"
  expect chosen("abcabcabc", 2, 3) == ""
  expect chosen("abcabcabc", 3, 4) == ""
}

test "the shortest unit is used" {
  expect chosen("aaaaaaaa", 9, 2) == "0:a*8"
  expect chosen("abababab", 9, 2) == "0:ab*4"
}

test "the repeat that saves more gets the ids that two share" {
  expect chosen("aaabababab", 9, 2) == "2:ab*4"
  expect chosen("aaaaaabab", 9, 2) == "0:a*6"
}

test "the loser is folded with what it has left" {
  expect chosen("aaaabababab", 9, 2) == "0:a*3 3:ab*4"
  expect chosen("aaaaaaababab", 9, 2) == "0:a*7 7:ba*2"
}

test "a tie goes to the repeat that starts first" {
  expect chosen("ababcbc", 9, 2) == "0:ab*2"
  expect chosen("abcabcab", 9, 2) == "0:abc*2"
}
