package shards

// #include "lib/shards.h"
import "C"

import (
	"errors"
	"fmt"
	"runtime"
	"unsafe"
)

// These are for errors.Is. The errors that calls return also give the details.
var (
	ErrOverlap         = errors.New("shards: buffers overlap")
	ErrInvalidArgument = errors.New("shards: invalid argument")

	// ErrInternal means that the library stopped: it ran out of memory, met a bug, or was given a
	// Code that didn't come from New. The buffers that the call was to write may be partly written.
	ErrInternal = errors.New("shards: internal error")
)

type refusalError struct {
	kind    error
	message string
}

func (e *refusalError) Error() string { return "shards: " + e.message }
func (e *refusalError) Unwrap() error { return e.kind }

// refusal makes an error from the union in a result that failed, which holds a Problem.
func refusal(failed unsafe.Pointer) error {
	problem := (*C.shards_Problem)(failed)
	var text C.shards_Text
	if err := call(func() status { return C.shards_try_describe(nil, problem, &text) }); err != nil {
		return err
	}
	defer C.shards_drop_Text(&text)

	kind := ErrInvalidArgument
	switch problem.kind {
	case C.shards_Problem_overlap:
		kind = ErrOverlap
	}
	return &refusalError{kind, C.GoStringN(text.data, C.int(text.size))}
}

type status = C.shards_TryStatus

// call makes one call to the library, and returns ErrInternal if it stopped.
func call(try func() status) error {
	// The reason for a stop is kept for each thread.
	runtime.LockOSThread()
	defer runtime.UnlockOSThread()

	if try() != C.shards_RETURNED {
		return fmt.Errorf("%w: %s", ErrInternal, C.GoString(C.shards_stopped()))
	}
	return nil
}
