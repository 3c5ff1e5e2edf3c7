// Package allocator lets the tests count the library's memory, and make it run out. It's a package
// of its own because a test file can't use cgo. Only the tests import it.
package allocator

/*
#include <stdbool.h>
#include <stdlib.h>

// These repeat lib/shards_rt.h. That header is tied to one build of the library, and Go's cache
// wouldn't notice a new one from this folder.
typedef struct {
	void *(*allocate)(size_t size);
	void *(*allocate_zeros)(size_t size);
	void *(*resize)(void *block, size_t size);
	void (*release)(void *block);
} shards_Allocator;

// It's weak because package shards defines it, and cgo first links each package by itself.
__attribute__((weak)) void shards_use_allocator(const shards_Allocator *allocator);

// Nothing is counted unless a test asks, so that the benchmarks aren't slowed.
static bool is_counting;
static long blocks_held;

// How many more requests are granted. If it's negative, there's no limit.
static long requests_left = -1;

static bool is_granted(void) {
	return requests_left < 0 || (requests_left > 0 && requests_left-- > 0);
}

static void *counted(void *block) {
	if (block && is_counting) blocks_held++;
	return block;
}

static void *allocate(size_t size) { return is_granted() ? counted(malloc(size)) : NULL; }
static void *allocate_zeros(size_t size) { return is_granted() ? counted(calloc(1, size)) : NULL; }

static void *resize(void *block, size_t size) {
	if (!block) return allocate(size);
	return is_granted() ? realloc(block, size) : NULL;
}

static void release(void *block) {
	if (block && is_counting) blocks_held--;
	free(block);
}

static void install(void) {
	static const shards_Allocator allocator = {allocate, allocate_zeros, resize, release};
	shards_use_allocator(&allocator);
}

static void count(bool is_on) { is_counting = is_on, blocks_held = 0; }
static long held(void) { return blocks_held; }
static void limit(long requests) { requests_left = requests; }
*/
import "C"

// Install must be called before the library is.
func Install() { C.install() }

// BlocksKept runs a job, and returns how many blocks the library allocated in it and didn't free.
// No other goroutine may be calling the library.
func BlocksKept(job func()) int {
	C.count(true)
	defer C.count(false)
	job()
	return int(C.held())
}

// WithLimit runs a job, during which the library gets memory only this many times. No other
// goroutine may be calling the library.
func WithLimit(requests int, job func() error) error {
	C.limit(C.long(requests))
	defer C.limit(-1)
	return job()
}
