package shards

import "errors"

// These are for errors.Is. The errors that calls return also give the details.
var (
	ErrTooManyLosses   = errors.New("shards: too many losses")
	ErrOverlap         = errors.New("shards: buffers overlap")
	ErrInvalidArgument = errors.New("shards: invalid argument")

	// ErrInternal means that the library stopped: it ran out of memory, met a bug, or was given a
	// Code that didn't come from New. The buffers that the call was to write may be partly written.
	ErrInternal = errors.New("shards: internal error")
)

type refusalError struct {
	kind    error
	message string
}

func (e *refusalError) Error() string { return "shards: " + e.message }
func (e *refusalError) Unwrap() error { return e.kind }
