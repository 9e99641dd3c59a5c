import ./samples { ids_of }

// Each position's place is written as one digit.
fn places(word: Str, max_length: Int = 9) -> Text {
  match_rounds(ids_of(word), max_length).map(place => "{place}").join("")
}

test "rounds match whatever their inner counts" {
  expect places("") == ""
  expect places("abc") == "012"
  expect places("cwwwtcwtcwwt") == "011120120112"
  expect places("cwtcwwt") == "0120112"
}

test "a round's length counts each inner block once" {
  expect places("cpspstcpst", 4) == "0121230123"
  expect places("cpspstcpst", 3) == "0121234567"
  expect places("aaa", 0) == "012"
}

test "the leftmost rounds are taken" { expect places("abcabcab") == "01201234" }

test "a round never cuts an earlier block" {
  expect places("abcabcdcd") == "012345656"
  expect places("xaxabcabc") == "010123456"
  expect places("abcabcabcdcd") == "012012345656"
}

test "a round doesn't join if its inner block overlaps one of any round before it" {
  expect places("xababcxabcbc") == "012123456767"
  expect places("xabcxababcxabcbc") == "0123012123456767"
  expect places("xababcxabcxabcbc") == "0121230123456767"
}

test "an inner block may lie inside another round's" {
  expect places("xababcxabbc") == "01212301223"
  expect places("xaabcxababc") == "01123012123"
}
