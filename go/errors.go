package shards

import (
	"errors"
	"fmt"
	"slices"
	"strings"
)

// These are for errors.Is. The errors that calls return also give the details.
var (
	ErrTooManyLosses   = errors.New("shards: too many losses")
	ErrNoSpareParity   = errors.New("shards: no spare parity")
	ErrOverlap         = errors.New("shards: buffers overlap")
	ErrInvalidArgument = errors.New("shards: invalid argument")

	// ErrInconsistent means that Verify found damage, or that Repair found some that it can't mend.
	// If Verify could tell where, the error is a *CorruptError too.
	ErrInconsistent = errors.New("shards: the shards disagree")

	// ErrInternal means that the library stopped: it ran out of memory, met a bug, or was given a
	// Code that didn't come from New. Only a bug can leave a buffer partly written.
	ErrInternal = errors.New("shards: internal error")
)

// A CorruptError names the one shard that disagrees with all the others.
type CorruptError struct{ Shard int }

func (e *CorruptError) Error() string { return fmt.Sprintf("shards: shard %d is corrupt", e.Shard) }
func (e *CorruptError) Unwrap() error { return ErrInconsistent }

// An UnmendableError lists every row that Repair can't mend, in order. It counts as ErrTooManyLosses
// if any row has that reason, and as ErrInconsistent if any row has that one.
type UnmendableError struct{ Rows []BadRows }

// BadRows is Count neighbouring rows, starting with First, that can't be mended for one reason.
type BadRows struct {
	First, Count int
	Reason       error // ErrTooManyLosses or ErrInconsistent
}

func (e *UnmendableError) Is(target error) bool {
	return slices.ContainsFunc(e.Rows, func(rows BadRows) bool { return rows.Reason == target })
}

// Error names only the first few entries, since a failing disk can give thousands.
func (e *UnmendableError) Error() string {
	const shown = 8
	var parts []string
	for _, rows := range e.Rows[:min(shown, len(e.Rows))] {
		parts = append(parts, rows.String())
	}
	if len(e.Rows) > shown {
		parts = append(parts, fmt.Sprintf("and %d more", len(e.Rows)-shown))
	}
	return "shards: can't repair: " + strings.Join(parts, ", ")
}

func (r BadRows) String() string {
	reason := "disagreement"
	if r.Reason == ErrTooManyLosses {
		reason = "too many losses"
	}
	if r.Count == 1 {
		return fmt.Sprintf("%s in row %d", reason, r.First)
	}
	return fmt.Sprintf("%s in rows %d to %d", reason, r.First, r.First+r.Count-1)
}

type refusalError struct {
	kind    error
	message string
}

func (e *refusalError) Error() string { return "shards: " + e.message }
func (e *refusalError) Unwrap() error { return e.kind }
