# Reviews

## 2027-01-07, at 26b3504: no bug found

### What I tried
All of it was from a separate Go module, which isn't committed.

- 110,000 random stripes of up to 256 shards, against a model of my own, from 8 goroutines at once,
  on both the AVX2 and the AVX-512 build. They covered `Encode`, `Choose`, `Rebuild`, `Verify`,
  `Repair` and `UpdateQueue`, with tied and huge costs, buffers that touch, part of the parity,
  repeated and overlapping writes, one bad write among good ones, and sectors from 1 byte to `MaxInt`.
- Buffers in globals, local arrays and structs that hold pointers, also with `-race` and `cgocheck2`.
  Nil lists, and a `Code` that didn't come from `New`. Memory stayed flat over 1.2 million calls.
- Queues of up to a million writes. At worst, they took 4.6 times as long as their separate updates.
- Repairs of a wholly stale shard, and of a loss in every row. With 4 KiB sectors, they took at most
  about twice a `Verify`. With 512-byte sectors it was up to 11 times, or 23 s for a 128+128 stripe of
  4 MiB shards. With 1-byte sectors, a stale 1 MiB shard of a 10+4 stripe took 8 s.

### For the owner to decide
Each of these follows the tickets' rules, but gave wrong bytes with no error. The small stripe is
3+2, with the data `abcdefghij`, `klmnopqrst` and `uvwxyz0123`, and sectors of 4 bytes.

1. **Two disks in each other's places can fool a repair every time.** Swap shards 0 and 1 of the small
   stripe. `Verify` blames the healthy shard 4. `Repair` rewrites all of it, reports it as corrupt
   with 2 spares, and leaves the data swapped. `Verify` then passes. With random 1 MiB shards, a
   repair was fooled by all 21 swaps in a 5+2 stripe, 6 of 10 in 3+2, and 2 of 15 in 4+2. None fooled
   it in 2+2, 6+2, 8+2, 10+2, 14+2, 3+3 or 10+4. `Verify` also passes every swap in 3+1 and 7+1.
   README.md's tables allow this, but its text warns only of small damage. Does the daemon check
   each disk's identity?
2. **An update trusts its old bytes, so rot on disk spoils the new write.** Let shard 0's `a` rot to
   `X`, and queue (0, 0, `Xb`, `AB`). The call succeeds, but the parity is now wrong. `Verify` blames
   shard 0, which is right, and `Repair` changes it to `xBcdefghij`. The daemon would need to check
   the old bytes before it updates.
3. **A repair undoes a write that reached none of the parity.** Write `AB` at the start of shard 0
   alone, as a crash might. `Repair` puts `ab` back. That happens with 4 spares too, so README.md's
   advice to check runs with fewer than 3 doesn't catch it.
4. **Overlapping writes depend on the daemon** (the open question in NOTES.md). The queue
   (0, 0, `ab`, `AB`), (0, 0, `ab`, `XY`) is right if `XY` reaches the disk last. If `AB` does, shard 1
   is later rebuilt as `rwmnopqrst`. As two calls of `Update`, those writes are wrong even in order,
   and shard 1 is rebuilt as `KLmnopqrst`.
5. **Too few spares hide rot.** With shard 0's `a` as `X`, `Rebuild` gives shard 1 as `Rlmnopqrst`.
   `Repair` rebuilds wrongly too in a row with no spares, though it reports that it had none. In a
   10+2 stripe, two wrong bytes at one offset fooled 3.9% of repairs, as README.md says.

I also saw the two gaps that the owner has already accepted. A rebuild whose costs have changed since
`Choose` trusts a full buffer that was never read, and a file that's mapped twice isn't seen to overlap.

### What's called proved
- The claims let a refusal say that any two buffers differ in size, even two that may. In a scratch
  copy, I had `Plan.rebuild` say that in place of "too many losses", and `plan_queue` say it in place
  of naming a bad write. Both functions' claims were still proved. The committed code does neither.
- README.md said that a repair's report has every corrupt sector and no other. That's proved of the
  sectors that are *judged* corrupt, which in 1 and 5 above aren't the damaged ones.
- README.md left out that the proof of `Update` needs the true old bytes, as in 2 above.

## 2027-01-07, at cd96900: one slow case, and no wrong answer

### What I tried
I looked where the review above didn't, with the README's release build and a Go module that isn't
committed. All of these gave the right answers.

- The code for processors without AVX2, forced on in a scratch copy, under the package's tests and mine.
- Debug, hardened, static, PIE and `-asan` builds, and a path with a space in it.
- Goroutines that update and repair neighbouring bytes of the same buffers at once, under the profiler.
- Up to 400,000 runs and 200,000 writes, in ten orders such as reversed, clustered and mostly tied. I
  checked the whole report, the parity, and that one shared byte is found among a queue's buffers.
- A real limit on memory: `Repair` gave `ErrInternal`, changed nothing, and worked afterward. No memory
  was kept after a repair of a million rows, or after calls from 60,000 short-lived threads.

### Bug: a repair of a wide stripe can take minutes where seconds would do
**Input.** Encode a 200+20 stripe of 8 MiB shards. Its data is random, except that each 512-byte sector
begins with `PAGE`, as records with a header do. Fill shards 0 to 3 with zeros, as four blank disks
would read, and call `Repair(stripe, 512, nil, nil)`.

**The right answer** is a refusal, with disagreement in every row, in a few seconds. It takes 3 s when
the blank shards are 1 to 4, which is the same amount of damage.

**What it did.** It gave that refusal after 99 s. Four shards of `ff` in a stripe of zeros are slow too.
The answer is right, and narrow stripes aren't hurt, so this matters only if the daemon uses wide ones.

| Stripe | Shard | Sector | `Verify`, intact | `Repair`, 1 to 4 blank | `Repair`, 0 to 3 blank |
|-|-|-|-|-|-|
| 128+128 | 8 MiB | 512 | 3.6 s | 2.8 s | **208 s** |
| 200+20 | 8 MiB | 512 | 0.9 s | 3.0 s | **99 s** |
| 252+4 | 16 MiB | 4096 | 0.5 s | 0.9 s | **29 s** |
| 60+4 | 8 MiB | 4096 | 0.06 s | 0.07 s | 0.4 s |
| 10+4 | 64 MiB | 4096 | 0.08 s | 0.09 s | 0.1 s |

### For the owner to decide
1. **After a crash in mid-flush, a repair with a disk down can spoil data that nobody wrote to.** Take a
   5+3 stripe with the data `abcd`, `efgh`, `ijkl`, `mnop` and `qrst`. Queue (4, 0, `qrst`, `QRST`), and
   let it reach only shards 4 and 5. With shard 0 missing, `Verify` blames the healthy shard 1. `Repair`
   succeeds with 2 spares, and gives `ABCD` and `EFGH` for shards 0 and 1. `Verify` then passes.
   It depends on which disks are involved, and not on the bytes, so a large write is no safer. In 10+4,
   with two other data disks missing and a 4 KiB write that reached its shard and the first one to three
   parity shards, 49 of the 1,080 cases were fooled. No torn write fooled 10+4 with fewer disks missing.
   README.md's table allows this, but its text warns only of small damage, and of a write that reached
   no parity. Does the daemon replay a journal before it repairs?
2. **A read error in a mapped buffer ends the whole daemon.** Map a shard from a file, cut the file
   short, and call `Verify`. The process dies of SIGBUS, even with `debug.SetPanicOnFault` and `recover`,
   which do catch the same read in Go. That's so of any call into C, but README.md doesn't mention it.
   Does the daemon pass buffers that are mapped from its disks?
