# Notes

## Rules that must always hold
1. If I lose no more shards than I have parity shards, I get them all back, byte for byte. A rebuild
   reads no lost shard, and no other set of survivors that would do is cheaper.
2. Updating parity after a small write, or a queue of them, gives the same bytes as computing it again.
3. If one shard is corrupt and two parity shards are spare, I'm told which. With one spare, I'm told
   that something is wrong, and no shard is blamed.
4. After a repair succeeds, all the shards agree. It gives me the whole stripe back, byte for byte, if
   each row has either nothing corrupt and no more lost sectors than parity shards, or one corrupt
   sector and at least two spares.
5. A call writes only what I asked for. For a repair, that's the sectors that it reports, and for a
   queue, it's the parity at the offsets that its writes cover. A call writes nothing if it runs out of
   memory or is refused for any reason, such as an overlap, too many losses or a queue's last write.
6. The reason that I'm given for a refusal is true. A repair says that I've lost too much just when some
   row has more lost sectors than parity shards.
7. A call keeps no memory, however it ends.
8. The parity format never changes. Shard `i` is the value at `i` of the polynomial through the data
   shards, in GF(256) modulo 0x11d.
9. Whichever shards are damaged, and whatever they hold, refusing a repair takes at most a few times as
   long as mending a corrupt sector in each of the same rows.

The rules about bytes take it that the daemon keeps its own four, which README.md gives.

## Other rules that a user would notice
- A shard that's listed as missing twice counts once. If nothing is missing, nothing is chosen.
- Every missing shard is rebuilt and every parity shard is updated, so each needs a buffer. None is
  allocated or skipped, so pass a scratch buffer for a disk that's down.
- Buffers that share a byte are refused even if neither would be written, as with an update's old and
  new bytes.
- A queue is checked for the number of parity buffers, then for overlap, then for the parity's sizes,
  and then write by write.
- A stripe may have no parity shards. A queue then has no end to reach past, so any offset from 0 up is
  valid. Otherwise an offset past the end is invalid, even for a write of no bytes.
- Shards may have no bytes. The stripe then has no rows, so a repair succeeds with an empty report
  however many shards are missing, and any run is outside it.
- A repair checks its arguments before it judges any row, so an overlap or an invalid argument is never
  reported as damage. Damage is always reported by rows, even when too many whole shards are missing.
- A lost sector is reported even if it held the right bytes.
- If the library meets a bug, the call returns `ErrInternal` and the daemon goes on. The call's targets
  may then be partly written.
