// Does for the tests what the Go package does for a daemon: it says where the buffers are, and runs
// plans on them.

import ./buffers { Span }
import ./kernel { outputs_per_pass }
import ./plan { Plan }

// Places buffers of these sizes so that each touches the next, and none overlaps another.
pub fn end_to_end(sizes: [Size]) -> List<Span> {
  List.filled_by(sizes.size, i => Span { address: u64(sizes[..i].sum()), size: sizes[i] })
}

pub fn placed(contents: [List<u8>]) -> List<Span> { end_to_end(contents.map(bytes => bytes.size)) }

pub fn addresses_of(contents: [List<u8>]) -> List<u64> {
  placed(contents).map(span => span.address)
}

// Runs a plan on the bytes in start..end, as a single tile.
pub fn run_part(job: Plan, edit contents: [List<u8>], start: Size, end: Size) {
  inputs = job.sources.map(at => copy contents[at])
  sources = inputs.map(input => input[..])
  for first in 0..job.targets.size by outputs_per_pass {
    group = job.targets[first..].first_items(outputs_per_pass)
    var out = List.filled(outputs_per_pass, List<u8>())
    for i, at in group { out[i] = copy contents[at][start..end] }
    job.run(sources, first, start, edit out[0], edit out[1], edit out[2], edit out[3])
    for i, at in group { contents[at][start..end].copy_from(out[i]) }
  }
}

pub fn run_whole(job: Plan, edit contents: [List<u8>]) { run_part(job, edit contents, 0, job.size) }
