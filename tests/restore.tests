// Restoring a snapshot that this version or an earlier one saved.

import /dealer { Dealer }
import /src/checksum
import ./helpers { offer, report, sell, start, team, window }
import ./old_format { save_without_checksum }
import ./old_snapshots

test "a restored dealer carries on where the saved one was" {
  var dealer = team([("ann", 2), ("bob", 1), ("cy", 1)])
  _ = sell(edit dealer, [1000, 70])
  _ = dealer.set_available("cy", false)
  _ = offer(edit dealer, "declined", 300)
  dealer.decline("declined", "bob")
  _ = offer(edit dealer, "open", Int.max_value())
  report(edit dealer, "queued", 10)

  var restored = Dealer.restore(dealer.save())
  expect restored.standings("north") == dealer.standings("north")
  expect restored.deal(start + window, window) == dealer.deal(start + window, window)
  expect restored.disqualify("lead 0") == dealer.disqualify("lead 0")
  expect restored.standings("north") == dealer.standings("north")
}

test "a snapshot from before there were checksums is restored, and then saved with one" {
  bare = old_snapshots.declined_before_checksums()
  var dealer = Dealer.restore(bare)
  saved = dealer.save()
  expect saved == checksum.wrap(saved[checksum.header_size..])
  expect save_without_checksum(Dealer.restore(saved)) == bare
  expect dealer.standings("n").map(row => row.behind / 1_000_000) == [-600, 300, 300]
  expect dealer.deal(start, window) is [:offered(lead: "L2", person: "ann", ..)]
}

test "a snapshot from before there were histories starts the count of misses at 0" {
  var dealer = team([("ann", 1)])
  _ = offer(edit dealer, "a", 100)
  _ = dealer.deal(start + window, window)
  dealer = Dealer.restore(save_without_checksum(dealer))
  _ = offer(edit dealer, "b", 100)
  expect dealer.deal(start + window, window)[0] == :expired("b", "ann", 1)
}

test "an older snapshot's offer keeps a deadline that was cut short to the last date" {
  var dealer = Dealer.restore(old_snapshots.with_deadline_cut_short())
  expect dealer.next_deadline()?.micros() == 1 << 59
  dealer.accept("L1", "ann", start)
}
