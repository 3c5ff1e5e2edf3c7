# Notes

## Open questions about the spec
- **Must the parity match bytes that are already on disk?** The spec names no code. We use the
  usual one for storage: shard `i` is the value at `i` of the polynomial through the data shards,
  in GF(256) modulo 0x11d. That allows 256 shards in all. It can't change once parity is stored.
- **How does the daemon avoid reading a costly survivor,** if it passes the buffers and the costs
  together? We let it ask for the choice first, and leave the other survivors' buffers empty. A
  rebuild chooses again, so if the costs changed in between, and an unread survivor has a buffer of
  full size, it gives wrong bytes with no error. The alternative is a rebuild that takes the chosen
  list in place of the costs.
- **Can the daemon pass the same memory at two addresses,** as by mapping a file twice? Overlap goes
  by address, so that isn't refused, and writing one buffer destroys the other. To notice it, we'd
  need the daemon to say which file and offset each buffer is.

## Rules that must always hold
1. If I lose no more shards than I have parity shards, I get them all back, byte for byte.
2. A rebuild reads no lost shard, and no other set of survivors that would do is cheaper.
3. Updating parity after a small write gives the same bytes as computing it again.
4. If my buffers overlap, or I've lost too many shards, or the call is refused for any other reason,
   none of my bytes change.
5. A call that succeeds writes only the shards that I asked for.
6. If one shard is corrupt and two parity shards are spare, I'm told which. With one spare, I'm told
   that something is wrong, and no shard is blamed.
7. A call keeps no memory, however it ends.
8. The reason that I'm given for a refusal is true. I'm never told that I've lost too many shards
   when I haven't.

## Other rules that a user would notice
- Of two survivors that cost the same, the lower number is chosen, so data comes before parity.
- A shard that's listed as missing twice counts once. If nothing is missing, nothing is chosen.
- Every missing shard is rebuilt, parity too, so each needs a buffer. None is allocated or skipped.
- An update needs every parity shard's part. For a parity disk that's down, pass a scratch buffer.
- Any two buffers of a call that share a byte are refused, even if neither would be written, as
  with an update's old and new bytes.
- A stripe may have no parity shards, and its shards may have no bytes.
- If the library runs out of memory or meets a bug, the call returns `ErrInternal` and the daemon
  goes on. Running out of memory changes none of my bytes. A bug may leave the call's targets partly
  written.
