// Plan reads one run of a route, or a period of many, as JSON from standard input, and prints who
// rode from where to where.
package main

import (
	"errors"
	"fmt"
	"io"
	"math"
	"os"
	"text/tabwriter"
	"unicode/utf8"

	"headcounts/minibus"
)

// The numbers are pointers because the decoder would take a null or an absent one for zero.
type route struct {
	Seats *uint32
	Stops []stop
}

type stop struct {
	Name    string
	On, Off *int64
	Survey  []*float64 // The weight of the trip from here to each stop of the route.
}

func main() {
	if err := plan(os.Stdin, os.Stdout, os.Stderr); err != nil {
		fmt.Fprintln(os.Stderr, "plan:", err)
		os.Exit(1)
	}
}

func plan(source io.Reader, output, warnings io.Writer) error {
	input, err := io.ReadAll(source)
	if err != nil {
		return fmt.Errorf("can't read the input: %w", err)
	}
	// The decoder would turn bad bytes into replacement characters, and carry on.
	if !utf8.Valid(input) {
		return errors.New("can't read the input: it isn't UTF-8")
	}
	if isPeriod(input) {
		return planPeriod(input, output, warnings)
	}
	return planRun(input, output, warnings)
}

func planRun(input []byte, output, warnings io.Writer) error {
	run, err := readRoute(input)
	if err != nil {
		return fmt.Errorf("can't read the route: %w", err)
	}
	table, err := surveyOf(run.Stops)
	if err != nil {
		return err
	}

	counts := minibus.Counts{Seats: *run.Seats}
	for _, stop := range run.Stops {
		counts.Boardings = append(counts.Boardings, *stop.On)
		counts.Alightings = append(counts.Alightings, *stop.Off)
	}

	fit, err := minibus.Estimate(counts, table)
	if err != nil {
		return withNames(err, run.Stops)
	}
	warnIfBackward(warnings, run.Stops)
	warnIfUnfinished(warnings, fit)
	return printTrips(output, run.Stops, table)
}

func surveyOf(stops []stop) ([]float64, error) {
	var table []float64
	for _, stop := range stops {
		if len(stop.Survey) != len(stops) {
			return nil, fmt.Errorf("at %s, the survey needs %d weights", stop.Name, len(stops))
		}
		for _, weight := range stop.Survey {
			if weight == nil {
				// The library refuses this on a forward trip, and ignores it on any other.
				table = append(table, math.NaN())
			} else {
				table = append(table, *weight)
			}
		}
	}
	return table, nil
}

// warnIfBackward points out a survey whose rows and columns were probably swapped.
func warnIfBackward(warnings io.Writer, stops []stop) {
	var hasForward, hasBackward bool
	for from, stop := range stops {
		for to, weight := range stop.Survey {
			if weight != nil && *weight > 0 {
				hasForward = hasForward || from < to
				hasBackward = hasBackward || to < from
			}
		}
	}
	if hasBackward && !hasForward {
		fmt.Fprintln(warnings, "plan: the survey only has backward trips, so it was ignored")
	}
}

func warnIfUnfinished(warnings io.Writer, fit minibus.Fit) {
	if !fit.Converged {
		fmt.Fprintf(warnings, "plan: the fit stopped %.2f riders short, so the survey is followed loosely\n", fit.Gap)
	}
}

// readRoute reads all of the input, which has to be one complete route.
func readRoute(input []byte) (route, error) {
	var run route
	if err := decodeAll(input, &run); err != nil {
		return route{}, err
	}
	if err := labelNames(run.Stops, func(stop *stop) *string { return &stop.Name }); err != nil {
		return route{}, err
	}
	return run, run.checkComplete()
}

// checkComplete returns an error for the first field that's null or absent.
func (run route) checkComplete() error {
	switch {
	case run.Seats == nil:
		return errors.New(`"seats" is missing`)
	case run.Stops == nil:
		return errors.New(`"stops" is missing`)
	}
	for _, stop := range run.Stops {
		switch {
		case stop.Name == "":
			return errors.New(`a stop has no "name"`)
		case stop.On == nil:
			return fmt.Errorf(`at %s, "on" is missing`, stop.Name)
		case stop.Off == nil:
			return fmt.Errorf(`at %s, "off" is missing`, stop.Name)
		case stop.Survey == nil:
			return fmt.Errorf(`at %s, "survey" is missing`, stop.Name)
		}
	}
	return nil
}

// withNames rewords an error, since the library only knows the stops by their numbers.
func withNames(err error, stops []stop) error {
	var counts *minibus.CountsError
	if errors.As(err, &counts) {
		return fmt.Errorf("at %s, %v", stops[counts.Stop].Name, counts.Reason)
	}
	var weight *minibus.WeightError
	if errors.As(err, &weight) {
		from, to := stops[weight.From], stops[weight.To]
		if from.Survey[weight.To] == nil {
			return fmt.Errorf("the survey's weight from %s to %s is missing", from.Name, to.Name)
		}
		return fmt.Errorf("the survey's weight from %s to %s is negative", from.Name, to.Name)
	}
	return err
}

func printTrips(output io.Writer, stops []stop, table []float64) error {
	columns := tabwriter.NewWriter(output, 0, 0, 2, ' ', 0)
	fmt.Fprintln(columns, "From\tTo\tRiders")
	for at, riders := range table {
		if riders > 0 {
			fmt.Fprintf(columns, "%s\t%s\t%.0f\n", stops[at/len(stops)].Name, stops[at%len(stops)].Name, riders)
		}
	}
	return columns.Flush()
}
