package minibus

import (
	"errors"
	"fmt"
	"math"
	"math/rand"
	"reflect"
	"slices"
	"sync"
	"testing"
	"unsafe"
)

func ExampleEstimate() {
	counts := Counts{Boardings: []int64{9, 6, 2, 0}, Alightings: []int64{0, 2, 7, 8}, Seats: 16}
	table := []float64{
		0, 1, 4, 2,
		0, 0, 1, 3,
		0, 0, 0, 1,
		0, 0, 0, 0,
	}
	fit, err := Estimate(counts, table)
	fmt.Println(table, fit.Converged, err)
	// Output: [0 2 5 2 0 0 2 4 0 0 0 2 0 0 0 0] true <nil>
}

// randomRun drives a bus, and makes up a survey in which a share of the weights are zero.
func randomRun(rng *rand.Rand, stops int, seats uint32, zeros float64) (Counts, []float64) {
	counts := Counts{make([]int64, stops), make([]int64, stops), seats}
	var load int64
	for stop := 0; stop < stops-1; stop++ {
		counts.Alightings[stop] = rng.Int63n((load+1)/2 + 1)
		load -= counts.Alightings[stop]
		counts.Boardings[stop] = rng.Int63n(int64(seats) - load + 1)
		load += counts.Boardings[stop]
	}
	counts.Alightings[stops-1] = load

	survey := make([]float64, stops*stops)
	for at := range survey {
		if rng.Float64() >= zeros {
			survey[at] = float64(1 + rng.Intn(20))
		}
	}
	return counts, survey
}

func checkTable(t *testing.T, counts Counts, table []float64) {
	t.Helper()
	stops := len(counts.Boardings)
	on, off, aboard := make([]int64, stops), make([]int64, stops), make([]int64, stops)
	for at, riders := range table {
		from, to := at/stops, at%stops
		if riders != math.Floor(riders) || riders < 0 || (to <= from && riders != 0) {
			t.Errorf("%v riders from stop %d to stop %d", riders, from, to)
		}
		on[from] += int64(riders)
		off[to] += int64(riders)
		for leg := from; leg < to && riders > 0; leg++ {
			aboard[leg] += int64(riders)
		}
	}
	if !slices.Equal(on, counts.Boardings) || !slices.Equal(off, counts.Alightings) {
		t.Errorf("the table has %v on and %v off, for %v", on, off, counts)
	}
	if most := slices.Max(aboard); most > int64(counts.Seats) {
		t.Errorf("%d riders share %d seats", most, counts.Seats)
	}
}

func TestEstimateRefusesWhatCheckDoes(t *testing.T) {
	for name, test := range impossibleCounts {
		_, survey := randomRun(rand.New(rand.NewSource(1)), len(test.counts.Boardings), 19, 0)
		table := slices.Clone(survey)
		if _, err := Estimate(test.counts, table); !reflect.DeepEqual(err, test.want) {
			t.Errorf("%s: got %v, want %v", name, err, test.want)
		}
		if !slices.Equal(table, survey) {
			t.Errorf("%s: the survey was changed", name)
		}
	}
}

func TestEstimateRefusesBadArguments(t *testing.T) {
	counts := Counts{[]int64{2, 0, 0}, []int64{0, 0, 2}, 19}
	if _, err := Estimate(counts, nil); err != ErrWrongSize {
		t.Errorf("no table: %v", err)
	}
	table := make([]float64, 9)
	if _, err := EstimateWithin(counts, table, 0); err != ErrNoPasses {
		t.Errorf("no passes: %v", err)
	}
	table[1*3+2] = math.NaN()
	if _, err := Estimate(counts, table); !reflect.DeepEqual(err, &WeightError{From: 1, To: 2}) {
		t.Errorf("NaN: %v", err)
	}
}

// A table that overlaps the counts is a cheap way to stop the library. The only valid input that's
// known to stop it is the huge period in TestAPeriodIsCountedExactlyOrNotAtAll.
func TestAStoppedCallIsAnErrorAndTheNextOneWorks(t *testing.T) {
	table := make([]float64, 4)
	zeros := unsafe.Slice((*int64)(unsafe.Pointer(&table[0])), 2)
	if _, err := Estimate(Counts{zeros, zeros, 19}, table); !errors.Is(err, ErrStopped) {
		t.Errorf("got %v, want ErrStopped", err)
	}

	counts := Counts{[]int64{2, 0}, []int64{0, 2}, 19}
	if _, err := Estimate(counts, table); err != nil {
		t.Fatal(err)
	}
	checkTable(t, counts, table)
}

func TestEstimateAcceptsAnEmptyRoute(t *testing.T) {
	if _, err := Estimate(Counts{}, nil); err != nil {
		t.Error(err)
	}
}

func TestAnUnfinishedFitStillMeetsTheCounts(t *testing.T) {
	counts, table := randomRun(rand.New(rand.NewSource(1)), 30, 19, 0.8)
	fit, err := EstimateWithin(counts, table, 2)
	if err != nil || fit.Converged || fit.Passes != 2 || fit.Gap < 1 {
		t.Fatalf("got %+v, %v", fit, err)
	}
	checkTable(t, counts, table)
}

// After n passes, this fit's gap is about 2000/n riders.
func TestEstimateGivesUpAfter100000Passes(t *testing.T) {
	counts := Counts{[]int64{2000, 2000, 0, 0}, []int64{0, 0, 2000, 2000}, 4000}
	table := []float64{
		0, 0, 1, 0,
		0, 0, 1, 1,
		0, 0, 0, 0,
		0, 0, 0, 0,
	}
	fit, err := Estimate(counts, table)
	if err != nil || fit.Converged || fit.Passes != 100_000 || math.Abs(fit.Gap-0.02) > 0.001 {
		t.Fatalf("got %+v, %v", fit, err)
	}
	checkTable(t, counts, table)
}

// allAtOnce gives each call a goroutine, starts them together and waits for them all.
func allAtOnce(calls []func()) {
	var group sync.WaitGroup
	start := make(chan struct{})
	for _, call := range calls {
		group.Add(1)
		go func(call func()) {
			defer group.Done()
			<-start
			call()
		}(call)
	}
	close(start)
	group.Wait()
}

func TestGoroutinesGetTheSameTablesAsOneCaller(t *testing.T) {
	var calls []func()
	for seed := int64(0); seed < 32; seed++ {
		counts, table := randomRun(rand.New(rand.NewSource(seed)), 30, 19, 0.5)
		alone := slices.Clone(table)
		if _, err := Estimate(counts, alone); err != nil {
			t.Fatal(err)
		}
		checkTable(t, counts, alone)

		calls = append(calls, func() {
			if _, err := Estimate(counts, table); err != nil || !slices.Equal(table, alone) {
				t.Errorf("got %v, %v, want %v", table, err, alone)
			}
		})
	}
	allAtOnce(calls)
}

// No real route has this many stops, and the last of these has the most seats that can be passed.
func TestALongRoute(t *testing.T) {
	for _, seats := range []uint32{19, math.MaxUint32} {
		counts, table := randomRun(rand.New(rand.NewSource(1)), 200, seats, 0.5)
		if _, err := Estimate(counts, table); err != nil {
			t.Fatal(err)
		}
		checkTable(t, counts, table)
	}
}

func BenchmarkEstimate(b *testing.B) {
	for _, stops := range []int{30, 60, 200, 500} {
		counts, survey := randomRun(rand.New(rand.NewSource(1)), stops, 19, 0.5)
		b.Run(fmt.Sprint(stops, " stops"), func(b *testing.B) {
			for i := 0; i < b.N; i++ {
				fit, err := Estimate(counts, slices.Clone(survey))
				if err != nil {
					b.Fatal(err)
				}
				b.ReportMetric(fit.Gap, "gap")
			}
		})
	}
}
