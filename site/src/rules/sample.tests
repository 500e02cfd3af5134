import ./timeline

test "the sample has twelve fully timed languages, and three reverse a required order" {
  (board, languages) = (card_renewal().board, card_renewal().languages)
  expect languages.size == 12 and languages.all(it => it.timed_phrases(board).size == 8)
  reversing = languages.filter(it => not timeline.build(board, it).mismatches.is_empty())
  expect reversing.map(it => "{it.code}").join(" ") == "fr pl tr"
}
