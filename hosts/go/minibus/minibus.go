// Package minibus estimates who rides from where to where, from counts of who gets on and off.
//
// Stops are numbered from 0, in the order that the bus reaches them. Any number of goroutines may
// call it at once.
package minibus

// #cgo LDFLAGS: ${SRCDIR}/lib/libminibus.a
// #include <stdlib.h>
// #include "lib/minibus.h"
import "C"

import (
	_ "embed"
	"fmt"
	"runtime"
	"unsafe"
)

// Go's cache doesn't look at an archive in LDFLAGS, so this makes it notice a rebuilt library.
//
//go:embed lib/libminibus.a
var _ string

// Counts are the head counts of one run of a bus, with an entry for each stop.
type Counts struct {
	Boardings  []int64
	Alightings []int64
	Seats      uint32
}

// Check returns nil if a bus could have produced the counts. Otherwise it returns a *CountsError
// for the first stop that's impossible, or ErrWrongSize.
func Check(counts Counts) error {
	var result C.minibus_NothingOrRefusal
	err := call(func(heap *C.minibus_Heap) C.minibus_TryStatus {
		return C.minibus_try_check_counts(heap,
			intSlice(counts.Boardings), intSlice(counts.Alightings), C.uint32_t(counts.Seats), &result)
	})
	if err != nil {
		return err
	}
	if result.kind == C.minibus_NothingOrRefusal_failed {
		return refusalError((*C.minibus_Refusal)(unsafe.Pointer(&result.anon0)))
	}
	return nil
}

// call gives one call of the library a heap, and turns a panic or a lack of memory into an error.
func call(export func(heap *C.minibus_Heap) C.minibus_TryStatus) error {
	// The reason why a call stopped is kept with the thread that made it.
	runtime.LockOSThread()
	defer runtime.UnlockOSThread()

	// The library keeps pointers to the heap, so it can't be in Go's memory.
	heap := (*C.minibus_Heap)(C.calloc(1, C.sizeof_minibus_Heap))
	if heap == nil {
		return fmt.Errorf("%w: out of memory", ErrStopped)
	}
	defer C.free(unsafe.Pointer(heap))
	defer C.minibus_free_heap(heap)

	if export(heap) != C.minibus_RETURNED {
		return fmt.Errorf("%w: %s", ErrStopped, C.GoString(C.minibus_stopped()))
	}
	return nil
}

func intSlice(numbers []int64) C.minibus_IntSlice {
	return C.minibus_IntSlice{data: (*C.int64_t)(unsafe.SliceData(numbers)), size: C.size_t(len(numbers))}
}
