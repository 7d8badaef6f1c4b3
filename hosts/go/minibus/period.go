package minibus

// #include "lib/minibus.h"
import "C"

import (
	"fmt"
	"runtime"
	"slices"
	"unsafe"
)

// A Use says what became of one run of a period.
type Use uint8

const (
	AsCounted Use = C.minibus_Outcome_as_counted
	Mended    Use = C.minibus_Outcome_mended
	SetAside  Use = C.minibus_Outcome_set_aside
)

func (use Use) String() string {
	switch use {
	case AsCounted:
		return "used as it was"
	case Mended:
		return "mended"
	case SetAside:
		return "set aside"
	}
	return fmt.Sprintf("Use(%d)", uint8(use))
}

// An Outcome is the report on one run of a period.
type Outcome struct {
	Use       Use
	Fault     *CountsError // What Check says of the run, which is nil if it was used as it was.
	NewCounts Counts       // Only for a mended run: the counts that were used instead.
	MendSize  uint64       // Only for a mended run: the sum of the changes, up or down.
}

// A Report says how a period's table was made.
type Report struct {
	Fit  Fit       // Its Passes are the most that any run took, and its Gap is the sum of the runs'.
	Runs []Outcome // One for each run, in order.
}

// EstimatePeriod replaces the survey in table with the whole number of riders who make each trip,
// over many runs of one route. A run whose counts are impossible is mended if that changes them by
// at most allowance heads, and is otherwise set aside. The runs that you pass are never changed.
//
// It refuses a run that doesn't fit the survey with a *RunSizeError, and then a bad survey with a
// *WeightError. If there are no runs, a table that isn't square gets ErrWrongSize. Those leave the
// table as it was. After ErrStopped, its contents are unspecified.
func EstimatePeriod(runs []Counts, allowance uint64, table []float64) (Report, error) {
	return EstimatePeriodWithin(runs, allowance, table, DefaultMaxPasses)
}

// EstimatePeriodWithin is EstimatePeriod with another limit on each run's passes, which has to be at
// least 1.
func EstimatePeriodWithin(runs []Counts, allowance uint64, table []float64, maxPasses uint32) (Report, error) {
	return estimatePeriod(runs, allowance, table, maxPasses, false)
}

// EstimatePeriodTrustingBoardings is EstimatePeriod for boardings that are known to be right, such
// as a fare reader's. A mend changes only alightings, so each row adds up to exactly the boardings
// of the used runs. A run whose boardings no alightings could explain is set aside.
func EstimatePeriodTrustingBoardings(runs []Counts, allowance uint64, table []float64) (Report, error) {
	return EstimatePeriodTrustingBoardingsWithin(runs, allowance, table, DefaultMaxPasses)
}

// EstimatePeriodTrustingBoardingsWithin is EstimatePeriodTrustingBoardings with another limit on
// each run's passes, which has to be at least 1.
func EstimatePeriodTrustingBoardingsWithin(runs []Counts, allowance uint64, table []float64, maxPasses uint32) (Report, error) {
	return estimatePeriod(runs, allowance, table, maxPasses, true)
}

func estimatePeriod(runs []Counts, allowance uint64, table []float64, maxPasses uint32, trustsBoardings bool) (Report, error) {
	if maxPasses == 0 {
		return Report{}, ErrNoPasses
	}

	var pinner runtime.Pinner
	defer pinner.Unpin()
	lent := make([]C.minibus_Counts, len(runs))
	for at, run := range runs {
		lent[at] = C.minibus_Counts{
			boardings:  lendList(&pinner, run.Boardings),
			alightings: lendList(&pinner, run.Alightings),
			seats:      C.uint32_t(run.Seats),
		}
	}

	cells := C.minibus_MutableF64Slice{data: (*C.double)(unsafe.SliceData(table)), size: C.size_t(len(table))}
	var result C.minibus_ReportOrPeriodRefusal
	var report Report
	err := call(func(heap *C.minibus_Heap) C.minibus_TryStatus {
		status := C.minibus_try_estimate_period(heap,
			C.minibus_CountsSlice{data: unsafe.SliceData(lent), size: C.size_t(len(lent))},
			C.uint64_t(allowance), cells, C.uint32_t(maxPasses), C.bool(trustsBoardings), &result)

		// The report's lists are freed with the heap, so they have to be copied here.
		if status == C.minibus_RETURNED && result.kind == C.minibus_ReportOrPeriodRefusal_ok {
			report = reportOf((*C.minibus_Report)(unsafe.Pointer(&result.anon0)))
		}
		return status
	})
	if err != nil {
		return Report{}, err
	}
	if result.kind == C.minibus_ReportOrPeriodRefusal_failed {
		return Report{}, periodRefusalError((*C.minibus_PeriodRefusal)(unsafe.Pointer(&result.anon0)))
	}
	return report, nil
}

func reportOf(report *C.minibus_Report) Report {
	outcomes := unsafe.Slice(report.outcomes.data, report.outcomes.size)
	runs := make([]Outcome, len(outcomes))
	for at := range outcomes {
		details := unsafe.Pointer(&outcomes[at].anon0)
		run := &runs[at]
		run.Use = Use(outcomes[at].kind)
		switch run.Use {
		case Mended:
			mend := (*C.minibus_Mend)(details)
			run.Fault = countsError(&mend.fault)
			run.NewCounts = Counts{copyList(mend.counts.boardings), copyList(mend.counts.alightings), uint32(mend.counts.seats)}
			run.MendSize = uint64(mend.size)
		case SetAside:
			run.Fault = countsError((*C.minibus_Fault)(details))
		}
	}
	return Report{Fit: fitOf(&report.fit), Runs: runs}
}

// lendList lets the library read the numbers where they are, which a capacity of 0 tells it to do.
// They're pinned because the pointer to them is itself passed in Go's memory.
func lendList(pinner *runtime.Pinner, numbers []int64) C.minibus_IntList {
	if len(numbers) == 0 {
		return C.minibus_IntList{}
	}
	pinner.Pin(&numbers[0])
	return C.minibus_IntList{data: (*C.int64_t)(&numbers[0]), size: C.size_t(len(numbers))}
}

func copyList(list C.minibus_IntList) []int64 {
	return slices.Clone(unsafe.Slice((*int64)(list.data), list.size))
}
