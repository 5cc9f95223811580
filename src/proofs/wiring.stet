part of wiring

proof fn last_change_decides(layout: Layout, log: [Change], piece: Piece) {
  require log.size > 0

  spec last = log[log.size - 1]
  claim is_in_place(layout, log, piece)
    == (last.puts_in(layout, log.size, piece)
      or (is_in_place(layout, log[..log.size - 1], piece) and not last.takes_out(piece)))
}
