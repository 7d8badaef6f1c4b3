package minibus

import (
	"fmt"
	"math"
	"math/rand"
	"reflect"
	"slices"
	"testing"
)

// A simulation has the true trips of some runs of 19 seats, and a survey of 100 of their riders.
type simulation struct {
	runs          []Counts
	trips, survey []float64
}

// simulate has would-be riders turn up for each run, and takes those who'd have a seat all the way.
// Each stop further makes a trip less likely, by the factor falloff.
func simulate(seed int64, runs, stops, waiting int, falloff float64) simulation {
	rng := rand.New(rand.NewSource(seed))
	demand := make([]float64, stops*stops) // The running total of the trips' odds.
	var total float64
	for at := range demand {
		if length := at%stops - at/stops; length > 0 {
			total += rng.ExpFloat64() * math.Pow(falloff, float64(length))
		}
		demand[at] = total
	}

	month := simulation{trips: make([]float64, stops*stops), survey: make([]float64, stops*stops)}
	var riders []int
	for len(month.runs) < runs {
		run, aboard := Counts{make([]int64, stops), make([]int64, stops), 19}, make([]int, stops)
		for i := 0; i < waiting; i++ {
			trip, _ := slices.BinarySearch(demand, rng.Float64()*total)
			from, to := trip/stops, trip%stops
			if slices.Max(aboard[from:to]) == 19 {
				continue
			}
			for leg := from; leg < to; leg++ {
				aboard[leg]++
			}
			run.Boardings[from]++
			run.Alightings[to]++
			month.trips[trip]++
			riders = append(riders, trip)
		}
		month.runs = append(month.runs, run)
	}
	for i := 0; i < 100; i++ {
		month.survey[riders[rng.Intn(len(riders))]]++
	}
	return month
}

// miscount has the counter miss 1% of heads.
func (month simulation) miscount(seed int64) {
	rng := rand.New(rand.NewSource(seed))
	for _, run := range month.runs {
		for _, counts := range [][]int64{run.Boardings, run.Alightings} {
			missHeads(rng, counts, 1)
		}
	}
}

func missHeads(rng *rand.Rand, counts []int64, percent int) {
	for stop, heads := range counts {
		for ; heads > 0; heads-- {
			if rng.Intn(100) < percent {
				counts[stop]--
			}
		}
	}
}

// fareMonth is a busy month whose boardings are right, and in which 2% of alightings were missed.
func fareMonth(runs int) simulation {
	month, rng := simulate(2, runs, 25, 60, 0.9), rand.New(rand.NewSource(1))
	for _, run := range month.runs {
		missHeads(rng, run.Alightings, 2)
	}
	return month
}

// usedTotals adds up the counts and seats that the report says were used.
func usedTotals(t *testing.T, runs []Counts, report Report) Counts {
	t.Helper()
	stops := len(runs[0].Boardings)
	totals := Counts{make([]int64, stops), make([]int64, stops), 0}
	for at, run := range runs {
		outcome := report.Runs[at]
		if err := Check(run); (err == nil) != (outcome.Use == AsCounted) || (err != nil && !reflect.DeepEqual(err, outcome.Fault)) {
			t.Errorf("run %d: Check gives %v, and the report has %v", at, err, outcome)
		}
		switch outcome.Use {
		case SetAside:
			continue
		case Mended:
			run = outcome.NewCounts
		}
		for stop := range run.Boardings {
			totals.Boardings[stop] += run.Boardings[stop]
			totals.Alightings[stop] += run.Alightings[stop]
		}
		totals.Seats += run.Seats
	}
	return totals
}

// misplaced returns the share of one table's riders who'd have to move to make the other.
func misplaced(table, other []float64) float64 {
	var moved, riders float64
	for at := range table {
		moved += max(table[at]-other[at], 0)
		riders += table[at]
	}
	return moved / riders
}

func TestAnOrdinaryMonthConverges(t *testing.T) {
	for name, month := range map[string]simulation{
		"quiet":                simulate(1, 1000, 25, 12, 0.9),
		"busy":                 simulate(2, 1000, 25, 45, 0.9),
		"full, of long trips":  simulate(3, 1000, 25, 200, 1),
		"full, of short trips": simulate(4, 1000, 25, 200, 0.5),
	} {
		month.miscount(1)
		table := slices.Clone(month.survey)
		report, err := EstimatePeriod(month.runs, 2, table)
		if err != nil || !report.Fit.Converged {
			t.Fatalf("%s: got %+v, %v", name, report.Fit, err)
		}
		checkTable(t, usedTotals(t, month.runs, report), table)
	}
}

// A day has so few runs that its fit presses many trips against the most that they can carry.
func TestOrdinaryDaysConverge(t *testing.T) {
	for seed := 0; seed < 300; seed++ {
		day := simulate(int64(seed), 5+seed%36, 10+seed%16, 10+seed%50, 0.9)
		table := slices.Clone(day.survey)
		report, err := EstimatePeriod(day.runs, 0, table)
		if err != nil || !report.Fit.Converged {
			t.Fatalf("day %d: got %+v, %v", seed, report.Fit, err)
		}
		checkTable(t, usedTotals(t, day.runs, report), table)
	}
}

func TestAMonthWithTrustedBoardingsAgreesWithTheTakings(t *testing.T) {
	month := fareMonth(1000)
	for _, passes := range []uint32{DefaultMaxPasses, 5} {
		table := slices.Clone(month.survey)
		report, err := EstimatePeriodTrustingBoardingsWithin(month.runs, 2, table, passes)
		if err != nil || report.Fit.Converged != (passes > 5) || report.Fit.Passes > int(passes) {
			t.Fatalf("%d passes: got %+v, %v", passes, report.Fit, err)
		}

		// The rows are checked against the fares, and not against the report's new counts.
		totals := usedTotals(t, month.runs, report)
		clear(totals.Boardings)
		overfull := map[Use]int{}
		for at, outcome := range report.Runs {
			if outcome.Fault != nil && outcome.Fault.Reason == Overfull {
				overfull[outcome.Use]++
			}
			if outcome.Use != SetAside {
				for stop, fares := range month.runs[at].Boardings {
					totals.Boardings[stop] += fares
				}
			}
		}
		checkTable(t, totals, table)
		if overfull[Mended] < 100 || overfull[SetAside] == 0 {
			t.Errorf("too few runs looked overfull to test this: %v", overfull)
		}
	}
	if !reflect.DeepEqual(month, fareMonth(1000)) {
		t.Error("the counts were changed")
	}
}

// Adding up each run's rounded table would misplace about a fifth of the riders.
func TestAMonthKeepsItsLightTripsEvenIfThePassesRunOut(t *testing.T) {
	month := simulate(2, 1000, 25, 45, 0.9)
	for _, passes := range []uint32{DefaultMaxPasses, 5} {
		table := slices.Clone(month.trips)
		report, err := EstimatePeriodWithin(month.runs, 0, table, passes)
		if err != nil || report.Fit.Converged != (passes > 5) {
			t.Fatalf("%d passes: got %+v, %v", passes, report.Fit, err)
		}
		checkTable(t, usedTotals(t, month.runs, report), table)
		if share := misplaced(table, month.trips); share > 0.05 {
			t.Errorf("%d passes: %.3f of the riders are misplaced", passes, share)
		}
	}
}

func TestANearlyFinishedMonthIsNearTheFinishedOne(t *testing.T) {
	month := simulate(2, 1000, 25, 45, 0.9)
	finished := slices.Clone(month.survey)
	if _, err := EstimatePeriod(month.runs, 0, finished); err != nil {
		t.Fatal(err)
	}
	for _, passes := range []uint32{100, 200, 1000} {
		table := slices.Clone(month.survey)
		report, err := EstimatePeriodWithin(month.runs, 0, table, passes)
		if err != nil || report.Fit.Converged {
			t.Fatalf("%d passes: got %+v, %v", passes, report.Fit, err)
		}
		if share := misplaced(table, finished); share > 0.01 {
			t.Errorf("%d passes: %.3f of the riders are on other trips", passes, share)
		}
	}
}

type periodEstimator func([]Counts, uint64, []float64) (Report, error)

// callers estimates the month alone, and returns that table and some calls that each expect the same
// answer. The calls share the month's runs.
func (month simulation) callers(t *testing.T, count int, estimate periodEstimator, allowance uint64) ([]float64, []func()) {
	t.Helper()
	alone := slices.Clone(month.survey)
	want, err := estimate(month.runs, allowance, alone)
	if err != nil {
		t.Fatal(err)
	}
	return alone, repeated(func() {
		table := slices.Clone(month.survey)
		report, err := estimate(month.runs, allowance, table)
		if err != nil || !reflect.DeepEqual(report, want) || !slices.Equal(table, alone) {
			t.Errorf("got %v, %v and %v, want %v and %v", report, err, table, want, alone)
		}
	}, count)
}

func TestGoroutinesMayShareAPeriodsRuns(t *testing.T) {
	month := simulate(1, 30, 25, 45, 0.9)
	month.miscount(1)
	_, calls := month.callers(t, 16, EstimatePeriod, 1)
	allAtOnce(calls)
}

func TestOneCallersTrustDoesNotReachAnother(t *testing.T) {
	month := fareMonth(30)
	plainTable, plainCalls := month.callers(t, 8, EstimatePeriod, 2)
	trustingTable, trustingCalls := month.callers(t, 8, EstimatePeriodTrustingBoardings, 2)
	allAtOnce(append(plainCalls, trustingCalls...))
	if slices.Equal(plainTable, trustingTable) {
		t.Error("trusting the boardings made no difference")
	}
}

func BenchmarkEstimatePeriod(b *testing.B) {
	for _, size := range []struct{ runs, stops int }{{1000, 25}, {12_000, 25}, {1000, 60}} {
		month := simulate(1, size.runs, size.stops, 2*size.stops, 0.9)
		b.Run(fmt.Sprint(size.runs, " runs of ", size.stops, " stops"), func(b *testing.B) {
			for i := 0; i < b.N; i++ {
				report, err := EstimatePeriod(month.runs, 0, slices.Clone(month.survey))
				if err != nil {
					b.Fatal(err)
				}
				b.ReportMetric(report.Fit.Gap, "gap")
			}
		})
	}
}
