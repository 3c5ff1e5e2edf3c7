# Notes

## Open questions about the spec
- **Must the parity match bytes that are already on disk?** The spec names no code. We use the
  usual one for storage: shard `i` is the value at `i` of the polynomial through the data shards,
  in GF(256) modulo 0x11d. That allows 256 shards in all. It can't change once parity is stored.
- **How does the daemon avoid reading a costly survivor,** if it passes the buffers and the costs
  together? We let it ask for the choice first, and leave the other survivors' buffers empty.

## Rules that must always hold
1. If I lose no more shards than I have parity shards, I get them all back, byte for byte.
2. A rebuild reads no lost shard, and no other set of survivors that would do is cheaper.
3. Updating parity after a small write gives the same bytes as computing it again.
4. If my buffers overlap, or I've lost too many shards, or the call is refused for any other reason,
   none of my bytes change.
5. A call that succeeds writes only the shards that I asked for.
6. If one shard is corrupt and two parity shards are spare, I'm told which. With one spare, I'm told
   that something is wrong, and no shard is blamed.
