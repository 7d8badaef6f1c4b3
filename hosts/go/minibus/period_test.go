package minibus

import (
	"errors"
	"fmt"
	"math"
	"reflect"
	"slices"
	"testing"
)

func ExampleEstimatePeriod() {
	runs := []Counts{
		{Boardings: []int64{5, 2, 0}, Alightings: []int64{0, 3, 4}, Seats: 19},
		{Boardings: []int64{3, 2, 0}, Alightings: []int64{0, 4, 2}, Seats: 19},
		{Boardings: []int64{17, 2, 0}, Alightings: []int64{0, 3, 16}, Seats: 16},
	}
	table := []float64{
		0, 1, 1,
		0, 0, 1,
		0, 0, 0,
	}
	report, err := EstimatePeriod(runs, 1, table)
	fmt.Println(table, report.Fit.Converged, err)
	for _, run := range report.Runs {
		fmt.Printf("%v: %v\n", run.Use, run.Fault)
	}
	// Output:
	// [0 6 2 0 0 4 0 0 0] true <nil>
	// used as it was: <nil>
	// mended: at stop 1, more riders get off than were aboard
	// set aside: at stop 0, the bus leaves with more riders than seats
}

func ExampleEstimatePeriodTrustingBoardings() {
	// The bus is full, and the counter missed someone who got off at stop 1.
	runs := []Counts{{Boardings: []int64{16, 3, 0}, Alightings: []int64{0, 2, 16}, Seats: 16}}
	table := []float64{
		0, 1, 1,
		0, 0, 1,
		0, 0, 0,
	}
	report, err := EstimatePeriodTrustingBoardings(runs, 1, table)
	fmt.Println(table, report.Fit.Converged, err)
	run := report.Runs[0]
	fmt.Printf("%v by %d to %v: %v\n", run.Use, run.MendSize, run.NewCounts, run.Fault)
	// Output:
	// [0 3 13 0 0 3 0 0 0] true <nil>
	// mended by 1 to {[16 3 0] [0 3 16] 16}: at stop 1, the bus leaves with more riders than seats
}

func repeated[T any](item T, count int) []T {
	items := make([]T, count)
	for at := range items {
		items[at] = item
	}
	return items
}

func TestThePeriodsReportReachesGoAndTheCountsAreKept(t *testing.T) {
	counted := func() []Counts {
		return []Counts{
			{[]int64{17, 2, 0}, []int64{0, 3, 16}, 16},
			{[]int64{17, 2, 0}, []int64{0, 3, 16}, 19},
			{[]int64{2, -1, 0}, []int64{0, 0, 1}, 19},
			{[]int64{5, 2, 0}, []int64{0, 3, 3}, 19},
		}
	}
	runs, table := counted(), repeated(1.0, 9)
	report, err := EstimatePeriod(runs, 2, table)
	want := []Outcome{
		{Mended, &CountsError{0, Overfull}, Counts{[]int64{16, 2, 0}, []int64{0, 3, 15}, 16}, 2},
		{Use: AsCounted},
		{Use: SetAside, Fault: &CountsError{1, NegativeCount}},
		{Mended, &CountsError{2, LeftAboard}, Counts{[]int64{5, 2, 0}, []int64{0, 3, 4}, 19}, 1},
	}
	if err != nil || !reflect.DeepEqual(report.Runs, want) {
		t.Errorf("got %v, %v, want %v", report.Runs, err, want)
	}
	if !slices.Equal(table, []float64{0, 9, 29, 0, 0, 6, 0, 0, 0}) || !reflect.DeepEqual(runs, counted()) {
		t.Errorf("the table is %v, and the runs are now %v", table, runs)
	}
}

func TestAPeriodsRefusalsLeaveTheSurvey(t *testing.T) {
	survey := []float64{1, 1, -1, 1, 1, 1, 1, 1, 1}
	runs := []Counts{
		{[]int64{5, 2, 0}, []int64{0, 3, 4}, 19},
		{[]int64{3, 2, 0}, []int64{0, 4, 2}, 19},
		{[]int64{4, 0, 0, 0}, []int64{0, 0, 4, 0}, 19},
	}
	for name, test := range map[string]struct {
		runs   []Counts
		cells  int
		passes uint32
		want   error
	}{
		"a run of another size": {runs, 9, 1, &RunSizeError{2}},
		"a run with no counts":  {[]Counts{runs[0], {}}, 9, 1, &RunSizeError{1}},
		"a bad weight":          {runs[:2], 9, 1, &WeightError{0, 2}},
		"not square":            {runs, 8, 1, &RunSizeError{0}},
		"not square, no runs":   {nil, 8, 1, ErrWrongSize},
		"no passes":             {runs[:2], 9, 0, ErrNoPasses},
	} {
		table := slices.Clone(survey)
		_, err := EstimatePeriodWithin(test.runs, 0, table[:test.cells], test.passes)
		if !reflect.DeepEqual(err, test.want) || !slices.Equal(table, survey) {
			t.Errorf("%s: got %v and %v, want %v", name, err, table, test.want)
		}
		_, err = EstimatePeriodTrustingBoardingsWithin(test.runs, 0, table[:test.cells], test.passes)
		if !reflect.DeepEqual(err, test.want) || !slices.Equal(table, survey) {
			t.Errorf("%s, trusting the boardings: got %v and %v, want %v", name, err, table, test.want)
		}
	}
	if !errors.Is(&RunSizeError{}, ErrWrongSize) {
		t.Error("a RunSizeError isn't an ErrWrongSize")
	}
}

func TestAPeriodMayHaveNoRunsOrNoStops(t *testing.T) {
	table := repeated(1.0, 9)
	report, err := EstimatePeriod(nil, 0, table)
	if err != nil || !report.Fit.Converged || len(report.Runs) > 0 || !slices.Equal(table, make([]float64, 9)) {
		t.Errorf("no runs: got %v, %v and %v", report, err, table)
	}
	report, err = EstimatePeriod([]Counts{{}, {make([]int64, 0, 1), nil, 19}}, 0, nil)
	if err != nil || !reflect.DeepEqual(report.Runs, []Outcome{{Use: AsCounted}, {Use: AsCounted}}) {
		t.Errorf("no stops: got %v, %v", report, err)
	}
}

// Each run is fitted exactly, but floats can't add up hundreds of trillions to the nearest rider.
func TestSumsThatLoseRidersAreNotCalledConverged(t *testing.T) {
	const riders, runs = math.MaxInt32, 100_000
	run := Counts{[]int64{riders, riders, 0, 0}, []int64{0, 0, riders, riders}, math.MaxUint32}
	table := repeated(1.0, 16)
	table[2] = 7
	report, err := EstimatePeriod(repeated(run, runs), 0, table)
	if err != nil || report.Fit.Gap > 0.01 || report.Fit.Converged {
		t.Errorf("got %+v, %v", report.Fit, err)
	}
	if table[2]+table[3] != riders*runs || table[2] != table[7] || table[3] != table[6] {
		t.Errorf("the totals are missed by %v", table)
	}
}

func TestAPeriodIsCountedExactlyOrNotAtAll(t *testing.T) {
	const most = math.MaxUint32
	runs := repeated(Counts{[]int64{most, 0}, []int64{0, most}, most}, 1<<21+1)
	table := repeated(1.0, 4)
	if _, err := EstimatePeriod(runs[1:], 0, table); err != nil || table[1] != most<<21 {
		t.Errorf("just under 2^53 riders: got %v and %v", err, table)
	}
	if _, err := EstimatePeriod(runs, 0, table); !errors.Is(err, ErrStopped) {
		t.Errorf("just over 2^53 riders: got %v and %v", err, table)
	}
}
