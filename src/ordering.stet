// The depth buckets. Each is a linked list, so packets are sorted without ever being compared.

const end_of_list = -1

// `address` is the packet's place in its buffer, and `next` is a position in the table's entries.
pub data Entry { bucket: Size, address: Size, next: Int }

pub type OrderingTable { pub readonly heads: List<Int>, pub readonly entries: List<Entry> = [] }
  claim every bucket, head in @heads { is_latest(@entries, head, bucket, @entries.size) }
  claim every at, entry in @entries {
    entry.bucket < @heads.size and is_latest(@entries, entry.next, entry.bucket, at)
  }

// Whether `link` leads to the last entry before `limit` that's in this bucket.
spec fn is_latest(entries: [Entry], link: Int, bucket: Int, limit: Int) -> Bool {
  end_of_list <= link < limit <= entries.size
    and (link == end_of_list or entries[link].bucket == bucket)
    and every at in link + 1..limit { entries[at].bucket != bucket }
}

pub fn OrderingTable.new(bucket_count: Size) -> OrderingTable {
  claim result.heads.size == bucket_count and result.entries.is_empty()

  OrderingTable { heads: List.filled(bucket_count, end_of_list) }
}

pub fn OrderingTable.clear(edit self) {
  claim @heads.size == old @heads.size and @entries.is_empty()

  @heads.fill(end_of_list)
  @entries.clear()
}

// Puts a packet at the front of its bucket.
pub fn OrderingTable.link(edit self, bucket: Size, address: Size) {
  require bucket < @heads.size
  claim @heads.size == old @heads.size
  claim @entries == old @entries + [Entry { bucket, address, next: old @heads[bucket] }]

  @entries.push(Entry { bucket, address, next: @heads[bucket] })
  @heads[bucket] = @entries.size - 1
}

// Returns the position of every entry, from the highest bucket to the lowest. Inside a bucket, the
// one that was linked last comes first.
pub fn OrderingTable.walk(self) -> List<Int> {
  claim every at in result { 0 <= at < @entries.size }
  claim every at in 0..@entries.size { result.has(at) }
  claim @is_in_order(result)
  claim terminates

  var order = List<Int>()
  order.reserve(@entries.size)
  for bucket in reverse 0..@heads.size {
    var at = @heads[bucket]
    while at != end_of_list {
      invariant at == end_of_list or (0 <= at < @entries.size and @entries[at].bucket == bucket)
      invariant @has_walked_to(order, bucket, at) and @is_in_order(order)
      decreases at + 1

      order.push(at)
      at = @entries[at].next
    }
  }

  order
}

pub spec fn OrderingTable.is_in_order(self, order: [Int]) -> Bool {
  every j, later in order {
    0 <= later < @entries.size
      and every i in 0..j { @comes_before(order[i], @entries[later].bucket, later) }
  }
}

// Whether `order` has just the entries that come before this position of this bucket.
spec fn OrderingTable.has_walked_to(self, order: [Int], bucket: Int, position: Int) -> Bool {
  (every at in order { @comes_before(at, bucket, position) }) and every at in 0..@entries.size {
    if @comes_before(at, bucket, position) { order.has(at) }
  }
}

pub spec fn OrderingTable.comes_before(self, at: Int, bucket: Int, position: Int) -> Bool {
  0 <= at < @entries.size
    and (@entries[at].bucket > bucket or (@entries[at].bucket == bucket and at > position))
}
