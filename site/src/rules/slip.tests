import ./samples { big_tee_within }

test is_title {
  ""                                      => false
  "   "                                   => false
  "\u{3000}\u{200b}"                      => false
  "餅"                                    => true
  "餅".repeat(30)                         => true
  "a".repeat(31)                          => false
  "e\u{301}".repeat(30)                   => true
  "\u{1f469}\u{200d}\u{1f373}".repeat(30) => true
  "e" + "\u{301}".repeat(1000)            => false
}

test "each limit includes its ends, and nothing past them" {
  expect [29, 30, 300, 301].map(grams => Slip { ..big_tee_within(6), orders: [99, grams] }.flaw())
    == [:order, none, none, :order]
  expect [1, 2, 10, 11].map(margin => big_tee_within(margin).flaw())
    == [:margin, none, none, :margin]
  expect [1, 2, 8, 9].map(
    count => Slip { ..big_tee_within(6), orders: List.filled(count, 99) }.flaw()
  ) == [:order_count, none, none, :order_count]
  expect [0, 1, 8, 9].map(slab_number => Slip { ..big_tee_within(6), slab_number }.flaw())
    == [:slab, none, none, :slab]
}

test "each of the shop's tickets has a slip, which is for it and no other" {
  job = each(menu.jobs)
  written = Slip.of(job)
  expect written.flaw() is none and written.ticket() == job.ticket
  expect menu.jobs.filter(it => written.is_for(it)) == [job]
}

test "the title and the sequence don't make a ticket different, and anything else does" {
  temple = menu.jobs[5]
  same = Slip { title: "Other", slab_number: 6, orders: [100, 40, 130, 100, 130, 100], margin: 4 }
  expect same.is_for(temple)
  different = each(
    Slip { ..same, slab_number: 5 },
    Slip { ..same, margin: 5 },
    Slip { ..same, orders: [100, 40, 130] },
    Slip { ..same, orders: [100, 40, 130, 100, 130, 130] },
  )
  expect not different.is_for(temple)
}
