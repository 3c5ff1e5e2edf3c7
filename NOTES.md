# Notes

## Open questions about the spec
None.

## Rules that must always hold
1. If I lose no more shards than I have parity shards, I get them all back, byte for byte.
2. A rebuild reads no lost shard, and no other set of survivors that would do is cheaper.
3. Updating parity after a small write, or a queue of them, gives the same bytes as computing it again.
4. If my buffers overlap, or I've lost too many shards, or the call is refused for any other reason,
   none of my bytes change. That holds for a queue even when only its last write is at fault.
5. A call that succeeds writes only the shards that I asked for. A repair writes only the sectors
   that it reports. A queue writes only parity, and only at the offsets that its writes cover.
6. If one shard is corrupt and two parity shards are spare, I'm told which. With one spare, I'm told
   that something is wrong, and no shard is blamed.
7. A call keeps no memory, however it ends.
8. The reason that I'm given for a refusal is true. I'm never told that I've lost too many shards
   when I haven't. A repair says so just when some row has more lost sectors than parity shards.
9. If each row has either nothing corrupt and no more lost sectors than parity shards, or one corrupt
   sector and at least two spares, a repair gives me the whole stripe back, byte for byte.
10. After a repair succeeds, all the shards agree.
11. The parity format never changes. Shard `i` is the value at `i` of the polynomial through the data
    shards, in GF(256) modulo 0x11d.
12. Whichever shards are damaged, and whatever they hold, refusing a repair takes at most a few times as
    long as mending a corrupt sector in each of the same rows.

The rules about bytes take it that the daemon keeps its own four, which README.md gives: it settles
interrupted writes after a crash, checks each disk's identity, checks an update's old bytes, and passes
no mapping of a disk that may fail.

## Other rules that a user would notice
- Of two survivors that cost the same, the lower number is chosen, so data comes before parity.
- A shard that's listed as missing twice counts once. If nothing is missing, nothing is chosen.
- Every missing shard is rebuilt, parity too, so each needs a buffer. None is allocated or skipped.
- An update needs every parity shard's part. For a parity disk that's down, pass a scratch buffer.
- Any two buffers of a call that share a byte are refused, even if neither would be written, as
  with an update's old and new bytes.
- A queue is checked for the number of parity buffers, then for overlap, then for the parity's sizes,
  and then write by write. The error names the first write that's invalid.
- A queued write of no bytes is invalid if its offset is past the end of the parity. With no parity
  shards there's no end, so any offset from 0 up is valid.
- A stripe may have no parity shards, and its shards may have no bytes.
- A stripe with no bytes has no rows, so a repair succeeds with an empty report however many shards
  are missing, and any run is outside it.
- Even when too many whole shards are missing, a repair's error lists rows.
- A repair reports every lost sector, even one that held the right bytes.
- A repair checks its arguments before it judges any row, so an overlap or an invalid argument is
  never reported as damage.
- If the library runs out of memory or meets a bug, the call returns `ErrInternal` and the daemon
  goes on. Running out of memory changes none of my bytes. A bug may leave the call's targets partly
  written. A read error in a mapped buffer is neither, and ends the process.
