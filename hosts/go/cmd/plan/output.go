package main

import (
	"fmt"
	"io"
	"text/tabwriter"

	"headcounts/minibus"
)

func printTrips(output io.Writer, stops []string, table []float64) error {
	columns := tabwriter.NewWriter(output, 0, 0, 2, ' ', 0)
	fmt.Fprintln(columns, "From\tTo\tRiders")
	for at, riders := range table {
		if riders > 0 {
			fmt.Fprintf(columns, "%s\t%s\t%.0f\n", stops[at/len(stops)], stops[at%len(stops)], riders)
		}
	}
	return columns.Flush()
}

func warnIfBackward(warnings io.Writer, survey survey) {
	if survey.isBackward() {
		fmt.Fprintln(warnings, "plan: the survey only has backward trips, so it was ignored")
	}
}

func warnIfUnfinished(warnings io.Writer, fit minibus.Fit) {
	if !fit.Converged {
		fmt.Fprintf(warnings, "plan: the fit stopped %.2f riders short, so the survey is followed loosely\n", fit.Gap)
	}
}
