// Package minibus estimates who rides from where to where, from counts of who gets on and off.
//
// Stops are numbered from 0, in the order that the bus reaches them. Any number of goroutines may
// call it at once, each with a table of its own.
package minibus

// #cgo LDFLAGS: ${SRCDIR}/lib/libminibus.a
// #include <stdlib.h>
// #include "lib/minibus.h"
import "C"

import (
	_ "embed"
	"fmt"
	"runtime"
	"unsafe"
)

// Go's cache doesn't look at an archive in LDFLAGS, so this makes it notice a rebuilt library.
//
//go:embed lib/libminibus.a
var _ string

// Counts are the head counts of one run of a bus, with an entry for each stop.
type Counts struct {
	Boardings  []int64
	Alightings []int64
	Seats      uint32
}

// Check returns nil if a bus could have produced the counts. Otherwise it returns a *CountsError
// for the first stop that's impossible, or ErrWrongSize.
func Check(counts Counts) error {
	var result C.minibus_NothingOrRefusal
	err := call(func(heap *C.minibus_Heap) C.minibus_TryStatus {
		return C.minibus_try_check_counts(heap,
			intSlice(counts.Boardings), intSlice(counts.Alightings), C.uint32_t(counts.Seats), &result)
	})
	if err != nil {
		return err
	}
	if result.kind == C.minibus_NothingOrRefusal_failed {
		return refusalError((*C.minibus_Refusal)(unsafe.Pointer(&result.anon0)))
	}
	return nil
}

// DefaultMaxPasses is how many times Estimate may scale the rows and columns.
const DefaultMaxPasses = C.minibus_default_max_passes

// A Fit says how near the scaling came to the counts, before any rounding. The rounded table meets
// the counts exactly in any case, but follows the survey less closely if the fit didn't converge.
//
// A fit is unconverged if its passes ran out with a Gap above 0.01. A period's also is if no rounding
// of its sums meets the totals within the trips' bounds, however small its Gap.
type Fit struct {
	Passes    int
	Gap       float64 // The riders by which the rows missed their counts, all together.
	Converged bool
}

// Estimate replaces the survey in table with the whole number of riders who make each trip. The
// trip from one stop to another is table[from*stops+to].
//
// It refuses what Check does, a table of the wrong size with ErrWrongSize, and a bad survey with a
// *WeightError. Those leave the table as it was. After ErrStopped, its contents are unspecified.
func Estimate(counts Counts, table []float64) (Fit, error) {
	return EstimateWithin(counts, table, DefaultMaxPasses)
}

// EstimateWithin is Estimate with another limit on the passes, which has to be at least 1.
func EstimateWithin(counts Counts, table []float64, maxPasses uint32) (Fit, error) {
	if maxPasses == 0 {
		return Fit{}, ErrNoPasses
	}

	cells := C.minibus_MutableF64Slice{data: (*C.double)(unsafe.SliceData(table)), size: C.size_t(len(table))}
	var result C.minibus_FitOrRefusal
	err := call(func(heap *C.minibus_Heap) C.minibus_TryStatus {
		return C.minibus_try_estimate(heap,
			intSlice(counts.Boardings), intSlice(counts.Alightings), C.uint32_t(counts.Seats),
			cells, C.uint32_t(maxPasses), &result)
	})
	if err != nil {
		return Fit{}, err
	}
	if result.kind == C.minibus_FitOrRefusal_failed {
		return Fit{}, refusalError((*C.minibus_Refusal)(unsafe.Pointer(&result.anon0)))
	}
	return fitOf((*C.minibus_Fit)(unsafe.Pointer(&result.anon0))), nil
}

func fitOf(fit *C.minibus_Fit) Fit {
	return Fit{Passes: int(fit.passes), Gap: float64(fit.gap), Converged: bool(fit.is_converged)}
}

// call gives one call of the library a heap, and turns a panic or a lack of memory into an error.
func call(export func(heap *C.minibus_Heap) C.minibus_TryStatus) error {
	// The reason why a call stopped is kept with the thread that made it.
	runtime.LockOSThread()
	defer runtime.UnlockOSThread()

	// The library keeps pointers to the heap, so it can't be in Go's memory.
	heap := (*C.minibus_Heap)(C.calloc(1, C.sizeof_minibus_Heap))
	if heap == nil {
		return fmt.Errorf("%w: out of memory", ErrStopped)
	}
	defer C.free(unsafe.Pointer(heap))
	defer C.minibus_free_heap(heap)

	if export(heap) != C.minibus_RETURNED {
		return fmt.Errorf("%w: %s", ErrStopped, C.GoString(C.minibus_stopped()))
	}
	return nil
}

func intSlice(numbers []int64) C.minibus_IntSlice {
	return C.minibus_IntSlice{data: (*C.int64_t)(unsafe.SliceData(numbers)), size: C.size_t(len(numbers))}
}
