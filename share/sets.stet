// Lemmas on how many words a set has.

pub proof fn compare_sizes(subset: SpecSet<Text>, whole: SpecSet<Text>) {
  require every word: Text {
    if subset.has(word) { whole.has(word) }
  }

  claim subset.size() <= whole.size()
  claim (subset.size() == whole.size()) == every word: Text {
    if whole.has(word) { subset.has(word) }
  }

  pigeonhole(subset.keys(), word => word, whole.keys())
  if subset.has_all(whole) { pigeonhole(whole.keys(), word => word, subset.keys()) }
}

pub proof fn size_from_list(listed: [Text], words: SpecSet<Text>) {
  require listed.all_distinct(word => word)
  require every word: Text { listed.has(word) == words.has(word) }
  claim listed.size == words.size()

  pigeonhole(listed, word => word, words.keys())
  pigeonhole(words.keys(), word => word, listed)
}
