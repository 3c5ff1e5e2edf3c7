// Reed-Solomon parity across buffers that the caller owns. This file gathers the exports that the
// Go package in go/ calls.

import ./corruption
import ./plan
import ./queue
import ./repair
