test "a script reads back from its session" {
  script = each(Script { done: "" }, Script { done: "0_999_-0", next: "5_-999" })
  expect script.session().map(restored => Script.of(restored)) == script
}

test "a script with a bad word or too many keys is refused" {
  expect Script { done: each("x", "1__2", "1000", "--1") }.session() is none

  full = List.filled_by(31, key => "{key}").join("_")
  expect Script { done: full, next: "-3_40" }.is_valid()
  expect not Script { done: full, next: "40_-3" }.is_valid()
}
