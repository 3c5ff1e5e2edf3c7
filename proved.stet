// Proves that the calls write the right bytes, and that `Verify` tells the truth. Each call's rules
// are in the file of rules/ that has its name, and this file has the terms that they share.
//
// A rule is a `pub` function's `require` and `claim` lines. The rest of the function is its proof,
// which uses the lemmas in proofs/.
//
// Each offset in a stripe is independent of the others, so the rules speak of a column: one byte
// from each buffer, all at the same offset.

part rules/encode, rules/rebuild, rules/update, rules/update_queue, rules/verify, rules/repair
part rules/run
part proofs/proved_steps

import ./buffers { Span }
import ./corruption {
  agree, agree_in, agreeing_shards_lie_on_it, agrees_if_right, all_but, few_wrong_bytes_show,
  fewer_are_wrong, one_is_left_out, polynomial_of, verify, wrong_count,
}
import ./kernel { byte_at, column_at }
import ./layout { Layout }
import ./plan { Plan }
import ./proofs/lagrange {
  one_term_changes, passes_through, recovers, sum_is_value, sum_of_two, through, weighted_sum,
}
import ./proofs/polynomials { value_at }
import ./queue { Update, are_updates_for, plan_queue }
import ./repair { Damaged, Mending, fills_in, kept_shards_agree, plan_repair, present_are_not_lost }
import ./sectors { Grid, Run, present_in, rows_cover_the_bytes }
import ./stretches { Stretch, each_is_found, lookup }
import ./survivors
import ./writes { Deciders, Write, decide }

// The byte that running a plan writes to its target t, as `run_writes_the_plan` proves.
pub spec fn planned_byte(job: Plan, column: [u8], t: Int) -> u8 {
  if not (0 <= t < job.weights.size and t < job.targets.size) { return 0 }
  sum = weighted_sum(job.weights[t], picked(column, job.sources))
  match job.mode {
    :replace => sum
    :add => byte_at(column, job.targets[t]) ^ sum
  }
}

spec fn picked(column: [u8], positions: [Size]) -> [u8] { positions.map(at => byte_at(column, at)) }

// Running the plan on `column` gives each of its targets the byte that it has in `expected`.
pub spec fn gives(job: Plan, column: [u8], expected: [u8]) -> Bool {
  every t, target in job.targets { planned_byte(job, column, t) == byte_at(expected, target) }
}

// The column's parity is what encoding its data gives.
pub spec fn is_encoded(encoding: Plan, column: [u8]) -> Bool { gives(encoding, column, column) }

// `original` is a stripe as it was encoded, and the shards that are present still have its size.
pub spec fn was_encoded(encoding: Plan, original: [[u8]], shards: [[u8]], present: [u8]) -> Bool {
  (every at in 0..encoding.size { is_encoded(encoding, column_at(original, at)) })
    and every number in present {
      number < shards.size
        and number < original.size
        and shards[number].size == encoding.size
        and original[number].size == encoding.size
    }
}
