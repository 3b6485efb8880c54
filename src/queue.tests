fn place(is_expedited: Bool, day: time.Day, number: Number) -> Place {
  Place { is_expedited, perfected: Date { year: 2027, month: 1, day }, number }
}

test "expedited requests come first, then earlier dates, then lower numbers" {
  in_order = [
    place(true, 8, 6),
    place(true, 9, 4),
    place(true, 9, 5),
    place(false, 1, 3),
    place(false, 2, 1),
    place(false, 2, 2),
  ]
  var queue = Queue()
  for added in in_order.reversed() { queue.add(added) }
  expect queue.length() == 6
  expect queue.oldest() == place(false, 1, 3)

  for next in in_order {
    expect queue.first() == next
    queue.remove(next)
  }

  expect queue.length() == 0 and queue.first() is none and queue.oldest() is none
}

test "on a tie of dates, the oldest is the one that would be taken first" {
  var queue = Queue()
  for added in [place(false, 1, 1), place(true, 1, 3), place(true, 1, 2)] { queue.add(added) }
  expect queue.oldest() == place(true, 1, 2)
}

test "repacking a long queue keeps each place, in order" {
  in_order = List.filled_by(2_000, i => place(i < 700, 1, Size(i)))
  var queue = Queue()
  for added in in_order.reversed() { queue.add(added) }
  for next in in_order {
    queue.note_move()
    expect queue.first() == next
    queue.remove(next)
  }

  expect queue.length() == 0
}
