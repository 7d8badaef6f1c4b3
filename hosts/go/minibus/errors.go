package minibus

// #include "lib/minibus.h"
import "C"

import (
	"errors"
	"fmt"
	"unsafe"
)

var (
	// ErrWrongSize means that the arguments disagree about the number of stops.
	ErrWrongSize = errors.New("the inputs disagree about the number of stops")

	// ErrNoPasses means that the limit on the passes was 0.
	ErrNoPasses = errors.New("the fit needs at least one pass")

	// ErrStopped means that a stop has 2^53 riders or more in a period, which the table's floats
	// couldn't count, or that the library ran out of memory or met a bug of its own.
	ErrStopped = errors.New("the minibus library stopped")
)

// A Reason says why a stop's counts are impossible.
type Reason uint8

const (
	NegativeCount Reason = C.minibus_Reason_negative_count
	NegativeLoad  Reason = C.minibus_Reason_negative_load
	Overfull      Reason = C.minibus_Reason_overfull
	LeftAboard    Reason = C.minibus_Reason_left_aboard
)

func (reason Reason) String() string {
	switch reason {
	case NegativeCount:
		return "a count is negative"
	case NegativeLoad:
		return "more riders get off than were aboard"
	case Overfull:
		return "the bus leaves with more riders than seats"
	case LeftAboard:
		return "riders are still aboard at the end of the route"
	}
	return fmt.Sprintf("Reason(%d)", uint8(reason))
}

// A CountsError names the first stop whose counts are impossible.
type CountsError struct {
	Stop   int
	Reason Reason
}

func (err *CountsError) Error() string {
	return fmt.Sprintf("at stop %d, %v", err.Stop, err.Reason)
}

// A WeightError names a forward trip whose weight in the survey is negative, infinite or NaN.
type WeightError struct {
	From, To int
}

func (err *WeightError) Error() string {
	return fmt.Sprintf("the survey's weight from stop %d to stop %d is negative or not finite", err.From, err.To)
}

// A RunSizeError names the first run of a period that doesn't fit the survey. It wraps ErrWrongSize.
type RunSizeError struct {
	Run int
}

func (err *RunSizeError) Error() string {
	return fmt.Sprintf("run %d and the survey disagree about the number of stops", err.Run)
}

func (err *RunSizeError) Unwrap() error { return ErrWrongSize }

func refusalError(refusal *C.minibus_Refusal) error {
	switch refusal.kind {
	case C.minibus_Refusal_wrong_size:
		return ErrWrongSize
	case C.minibus_Refusal_impossible_counts:
		return countsError((*C.minibus_Fault)(unsafe.Pointer(&refusal.anon0)))
	case C.minibus_Refusal_bad_weight:
		return weightError((*C.minibus_Trip)(unsafe.Pointer(&refusal.anon0)))
	}
	panic(fmt.Sprintf("minibus: the library has a refusal that this package lacks: %d", refusal.kind))
}

func periodRefusalError(refusal *C.minibus_PeriodRefusal) error {
	switch refusal.kind {
	case C.minibus_PeriodRefusal_wrong_size:
		return &RunSizeError{Run: int(*(*C.int64_t)(unsafe.Pointer(&refusal.anon0)))}
	case C.minibus_PeriodRefusal_not_square:
		return ErrWrongSize
	case C.minibus_PeriodRefusal_bad_weight:
		return weightError((*C.minibus_Trip)(unsafe.Pointer(&refusal.anon0)))
	}
	panic(fmt.Sprintf("minibus: the library has a refusal that this package lacks: %d", refusal.kind))
}

func countsError(fault *C.minibus_Fault) *CountsError {
	return &CountsError{Stop: int(fault.stop), Reason: Reason(fault.reason)}
}

func weightError(trip *C.minibus_Trip) *WeightError {
	return &WeightError{From: int(trip.from), To: int(trip.to)}
}
