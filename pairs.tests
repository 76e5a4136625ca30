test "pairs that differ only in case are counted together" {
  pairs = Pairs(Map.of_pairs([("th", 5), ("Th", 2), ("ÉT", 1)]))
  expect pairs.count('t', 'h') == 7 and pairs.count('T', 'H') == 7
  expect pairs.count('é', 't') == 1
  expect pairs.count('h', 't') == 0
}

test "capitals are Unicode's, even in Turkish" {
  pairs = Pairs(Map.of_pairs([("in", 5), ("ın", 3), ("İn", 1)]))
  expect pairs.count('I', 'n') == 5 and pairs.count('ı', 'n') == 3 and pairs.count('İ', 'n') == 1
}

test "a pair has exactly two characters" {
  expect Pairs(Map.of_pairs([(each("", "é", "the"), 1)])) fails :not_a_pair(_)
}
