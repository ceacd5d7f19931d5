fn outcome(verb: Verb, typed: Str, held: [Int] = []) -> (List<Int>, Text) {
  planned = plan(verb, typed, held)
  (planned.operations.map(operation => operation.key), planned.notice)
}

test "keys can be listed or given as a run, and a repeat counts once" {
  expect outcome(:add, " 5,3  8, 5") == ([5, 3, 8], "")
  expect outcome(:add, "1-3 9-7 0 999") == ([1, 2, 3, 9, 8, 7, 0, 999], "")
}

test "keys that are pasted from a table or a web page are read like typed ones" {
  gap = each("\t", "\u{a0}", "\u{2009}", "\u{3000}", ",\u{a0}")
  expect outcome(:add, "5{gap}3{gap}8") == ([5, 3, 8], "")
}

test "one bad word refuses the whole entry" {
  word = each("x", "1.5", "-3", "3-", "1000", "1-2-3", "99999999999999999999")
  expect outcome(:add, "4 {word}") == ([], "“{word}” isn't a key. Use whole numbers from 0 to 999.")
}

test "keys that would change nothing are left out" {
  expect outcome(:add, " , ") == ([], "Type a key first, such as 42.")
  expect outcome(:add, "1 2", held: [2]) == ([1], "2 is already in the trees.")
  expect outcome(:remove, "1-3", held: [2]) == ([2], "1 and 3 are not in the trees.")
}

test "the trees take 31 keys and no more" {
  (keys, notice) = outcome(:add, "1-40", held: [100])
  expect keys.size == 30 and keys.last() == 30
  expect notice == "10 of those keys are left out, since there's only room for 31 keys."
}
