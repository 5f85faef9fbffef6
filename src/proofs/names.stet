part of names

proof fn keeping_changes_no_text(before: [Piece], after: [Piece]) {
  require only_keeps(before, after)
  claim reads_the_same(before, after)

  if before.size > 0 {
    keeping_changes_no_text(before[..before.size - 1], after[..after.size - 1])
  }
}
