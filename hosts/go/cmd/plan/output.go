package main

import (
	"fmt"
	"io"
	"text/tabwriter"

	"headcounts/minibus"
)

func printTrips(output io.Writer, stops []stop, table []float64) error {
	columns := tabwriter.NewWriter(output, 0, 0, 2, ' ', 0)
	fmt.Fprintln(columns, "From\tTo\tRiders")
	for at, riders := range table {
		if riders > 0 {
			fmt.Fprintf(columns, "%s\t%s\t%.0f\n", stops[at/len(stops)].Name, stops[at%len(stops)].Name, riders)
		}
	}
	return columns.Flush()
}

// warnIfBackward points out a survey whose rows and columns were probably swapped.
func warnIfBackward(warnings io.Writer, stops []stop) {
	var hasForward, hasBackward bool
	for from, stop := range stops {
		for to, weight := range stop.Survey {
			if weight != nil && *weight > 0 {
				hasForward = hasForward || from < to
				hasBackward = hasBackward || to < from
			}
		}
	}
	if hasBackward && !hasForward {
		fmt.Fprintln(warnings, "plan: the survey only has backward trips, so it was ignored")
	}
}

func warnIfUnfinished(warnings io.Writer, fit minibus.Fit) {
	if !fit.Converged {
		fmt.Fprintf(warnings, "plan: the fit stopped %.2f riders short, so the survey is followed loosely\n", fit.Gap)
	}
}
