part of outbox

proof fn parts_join_up(chars: [Char], cuts: [Part], texts: [Text], count: Int) {
  require parts.covers(cuts, chars.size), texts.size == cuts.size, 0 <= count <= cuts.size
  require every i, cut in cuts { texts[i] == draft.spelled(chars[cut.start..cut.end]) }
  claim texts[..count].join("")
    == draft.spelled(chars[..if count == 0 { 0 } else { cuts[count - 1].end }])

  if count > 0 { parts_join_up(chars, cuts, texts, count - 1) }
}
