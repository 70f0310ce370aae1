fn OrderingTable.addresses(self) -> List<Int> { @walk().map(at => Int(@entries[at].address)) }

test "far buckets come first, and the last packet to be linked leads its bucket" {
  var table = OrderingTable(4)
  for address, bucket in [0, 3, 1, 3, 0] { table.link(bucket, 10 + address) }
  expect table.addresses() == [13, 11, 12, 14, 10]
}

test "a cleared table has nothing from the frame before" {
  var table = OrderingTable(2)
  table.link(1, 7)
  table.clear()
  expect table.addresses() == []
  table.link(0, 8)
  expect table.addresses() == [8]
}
