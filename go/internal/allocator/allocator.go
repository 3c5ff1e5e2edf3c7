// Package allocator lets the tests count the library's memory, and make it run out. It's a package
// of its own because a test file can't use cgo. Only the tests import it.
package allocator

/*
#include <stdatomic.h>
#include <stdlib.h>
#include "../../lib/shards.h"

// Package shards defines this, and cgo first links each package by itself.
#pragma weak shards_use_allocator

static atomic_long blocks_held;

// How many more requests are granted. If it's negative, there's no limit.
static atomic_long requests_left = -1;

static bool is_granted(void) {
	return requests_left < 0 || (requests_left > 0 && requests_left-- > 0);
}

static void *counted(void *block) {
	if (block) blocks_held++;
	return block;
}

static void *allocate(size_t size) { return is_granted() ? counted(malloc(size)) : NULL; }
static void *allocate_zeros(size_t size) { return is_granted() ? counted(calloc(1, size)) : NULL; }

static void *resize(void *block, size_t size) {
	if (!block) return allocate(size);
	return is_granted() ? realloc(block, size) : NULL;
}

static void release(void *block) {
	if (block) blocks_held--;
	free(block);
}

static void install(void) {
	static const shards_Allocator allocator = {allocate, allocate_zeros, resize, release};
	shards_use_allocator(&allocator);
}

static long held(void) { return blocks_held; }
static void limit(long requests) { requests_left = requests; }
*/
import "C"

// Install must be called before the library is.
func Install() { C.install() }

// BlocksHeld returns how many blocks the library has allocated and not freed.
func BlocksHeld() int { return int(C.held()) }

// WithLimit runs a job, during which the library gets memory only this many times. No other
// goroutine may be calling the library.
func WithLimit(requests int, job func() error) error {
	C.limit(C.long(requests))
	defer C.limit(-1)
	return job()
}
