test "sums that outgrow an Int stay exact" {
  large = 1 << 56
  var ledger = Ledger.new()
  for count in 1..=1000 {
    // The ring always loses, and the gap buffer starts saving again after every tenth operation.
    ledger.add_work(1, large, large)
    ledger.add_saving(:ring, :array, -large)
    ledger.add_saving(:tree, :array, 0)
    ledger.add_saving(:gap_buffer, :array, if count % 10 == 0 { -9 } else { 1 })

    running = ledger.costs(:array)
    total = i128(large) * count
    expect running.spent == Tally { moves: total - count, lookups: count }
    expect running.estimated(:ring).total() == 2 * total
    expect running.estimated(:tree).lookups == total + count

    run = count % 10
    expect ledger.savings(:gap_buffer, :array)
      == Savings { operations: run, spent: run * large, estimated: run * (large - 1) }
  }
}
