part of wiring

proof fn last_change_decides(layout: Layout, log: [Change], piece: Piece) {
  require log.size > 0

  spec last = log[log.size - 1]
  claim is_present(layout, log, piece)
    == (last.puts_in(layout, log.size, piece)
      or (is_present(layout, log[..log.size - 1], piece) and not last.takes_out(piece)))
}

pub proof fn follows_one_more(
  first: Wiring,
  was: Wiring,
  now: Wiring,
  layout: Layout,
  changes: [Change],
  change: Change,
) {
  require was.follows(first, layout, changes), now.change_count == was.change_count + 1
  require every piece: Piece {
    now.holds(piece)
      == (change.puts_in(layout, now.change_count, piece)
        or (was.holds(piece) and not change.takes_out(piece)))
  }

  claim now.follows(first, layout, changes + [change])
}
