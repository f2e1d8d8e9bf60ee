// Shares out the free hours since the last look, among the downloads that are trusted to have
// waited for them. All of those hours count from the same look, so a download that stopped earlier
// had only the first part of a later one's.

// `room` is what the line could carry in the free hours before the download's last write, and
// `bytes` is what it's taken to have fetched in them.
data Share { room: i128, bytes: Size }

pub type FreeRoom { shares: List<Share> = [] }
  // No more is taken to have arrived by any download's last write than the line could carry.
  claim every share in @shares { taken_within(@shares, share.room) <= share.room }

pub fn FreeRoom.new() -> FreeRoom { FreeRoom {} }

// Returns how many of a download's bytes fit in `room`, beside those that were fitted before.
pub fn FreeRoom.fit(edit self, bytes: Size, room: i128) -> Size {
  claim result <= bytes and result <= room

  var most = min(i128(bytes), @left_of(room))
  for at, later in @shares {
    invariant most <= bytes and most <= room - taken_within(@shares, room)
    invariant every share in @shares[..at] {
      if share.room >= room { most <= share.room - taken_within(@shares, share.room) }
    }

    if later.room >= room { most = min(most, @left_of(later.room)) }
  }

  @shares.push(Share { room, bytes: Size(most) })
  Size(most)
}

fn FreeRoom.left_of(self, room: i128) -> i128 {
  claim result == room - taken_within(@shares, room)

  room - @shares.sum(share => if share.room <= room { i128(share.bytes) } else { 0 })
}

spec fn taken_within(shares: [Share], room: Int) -> Int {
  shares.sum(share => if share.room <= room { share.bytes } else { 0 })
}
