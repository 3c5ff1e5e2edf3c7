package shards

import (
	"errors"
	"fmt"
)

// These are for errors.Is. The errors that calls return also give the details.
var (
	ErrTooManyLosses   = errors.New("shards: too many losses")
	ErrNoSpareParity   = errors.New("shards: no spare parity")
	ErrOverlap         = errors.New("shards: buffers overlap")
	ErrInvalidArgument = errors.New("shards: invalid argument")

	// ErrInconsistent means that Verify found damage. If it could tell where, the error is a
	// *CorruptError too.
	ErrInconsistent = errors.New("shards: the shards disagree")

	// ErrInternal means that the library stopped: it ran out of memory, met a bug, or was given a
	// Code that didn't come from New. Only a bug can leave a buffer partly written.
	ErrInternal = errors.New("shards: internal error")
)

// A CorruptError names the one shard that disagrees with all the others.
type CorruptError struct{ Shard int }

func (e *CorruptError) Error() string { return fmt.Sprintf("shards: shard %d is corrupt", e.Shard) }
func (e *CorruptError) Unwrap() error { return ErrInconsistent }

type refusalError struct {
	kind    error
	message string
}

func (e *refusalError) Error() string { return "shards: " + e.message }
func (e *refusalError) Unwrap() error { return e.kind }
