package minibus

// #include "lib/minibus.h"
import "C"

import (
	"errors"
	"fmt"
	"unsafe"
)

var (
	// ErrWrongSize means that the arguments disagree about the number of stops.
	ErrWrongSize = errors.New("the inputs disagree about the number of stops")

	// ErrStopped means that the library ran out of memory, or met a bug of its own.
	ErrStopped = errors.New("the minibus library stopped")
)

// A Reason says why a stop's counts are impossible.
type Reason uint8

const (
	NegativeCount Reason = C.minibus_Reason_negative_count
	NegativeLoad  Reason = C.minibus_Reason_negative_load
	Overfull      Reason = C.minibus_Reason_overfull
	LeftAboard    Reason = C.minibus_Reason_left_aboard
)

func (reason Reason) String() string {
	switch reason {
	case NegativeCount:
		return "a count is negative"
	case NegativeLoad:
		return "more riders get off than were aboard"
	case Overfull:
		return "the bus leaves with more riders than seats"
	case LeftAboard:
		return "riders are still aboard at the end of the route"
	}
	return fmt.Sprintf("Reason(%d)", uint8(reason))
}

// A CountsError names the first stop whose counts are impossible.
type CountsError struct {
	Stop   int
	Reason Reason
}

func (err *CountsError) Error() string {
	return fmt.Sprintf("at stop %d, %v", err.Stop, err.Reason)
}

func refusalError(refusal *C.minibus_Refusal) error {
	switch refusal.kind {
	case C.minibus_Refusal_wrong_size:
		return ErrWrongSize
	case C.minibus_Refusal_impossible_counts:
		fault := (*C.minibus_Fault)(unsafe.Pointer(&refusal.anon0))
		return &CountsError{Stop: int(fault.stop), Reason: Reason(fault.reason)}
	}
	panic(fmt.Sprintf("minibus: the library has a refusal that this package lacks: %d", refusal.kind))
}
