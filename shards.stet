// Reed-Solomon parity across buffers that the caller owns.
