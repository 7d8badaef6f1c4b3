package main

import (
	"bytes"
	"encoding/json"
	"errors"
	"fmt"
	"io"

	"headcounts/minibus"
)

// A period is many runs of one route. As in a route, a nil pointer is a null or absent value.
type period struct {
	Allowance      *int64
	TrustBoardings *bool `json:"trust_boardings"`
	Stops          []periodStop
	Runs           []periodRun
}

type periodStop struct {
	Name   string
	Survey []*float64
}

type periodRun struct {
	Name    string
	Seats   *uint32
	On, Off []*int64
}

// isPeriod goes by the fields that the input has. Anything else is read, or refused, as one run.
func isPeriod(input []byte) bool {
	var fields struct {
		Runs, Allowance, Seats json.RawMessage
		TrustBoardings         json.RawMessage `json:"trust_boardings"`
	}
	if json.NewDecoder(bytes.NewReader(input)).Decode(&fields) != nil {
		return false
	}
	hasSetting := fields.Allowance != nil || fields.TrustBoardings != nil
	return fields.Runs != nil || (hasSetting && fields.Seats == nil)
}

func planPeriod(input []byte, output, warnings io.Writer) error {
	period, err := readPeriod(input)
	if err != nil {
		return fmt.Errorf("can't read the period: %w", err)
	}
	var stops []stop
	for _, each := range period.Stops {
		stops = append(stops, stop{Name: each.Name, Survey: each.Survey})
	}
	table, err := surveyOf(stops)
	if err != nil {
		return err
	}

	var runs []minibus.Counts
	for _, run := range period.Runs {
		counts, err := run.counts(stops)
		if err != nil {
			return fmt.Errorf("can't read the period: in run %s, %w", run.Name, err)
		}
		runs = append(runs, counts)
	}

	estimate := minibus.EstimatePeriod
	if *period.TrustBoardings {
		estimate = minibus.EstimatePeriodTrustingBoardings
	}
	report, err := estimate(runs, uint64(*period.Allowance), table)
	if err != nil {
		return withNames(err, stops)
	}
	warnIfBackward(warnings, stops)
	printReport(warnings, report, period.Runs, stops)
	return printTrips(output, stops, table)
}

// readPeriod reads all of the input, and checks everything in it but the runs' numbers.
func readPeriod(input []byte) (period, error) {
	// An absent field leaves these 0 and false, while a null one makes them nil.
	read := period{Allowance: new(int64), TrustBoardings: new(bool)}
	if err := decodeAll(input, &read); err != nil {
		return period{}, err
	}
	if err := labelNames(read.Stops, func(stop *periodStop) *string { return &stop.Name }); err != nil {
		return period{}, err
	}
	if err := labelNames(read.Runs, func(run *periodRun) *string { return &run.Name }); err != nil {
		return period{}, err
	}
	switch {
	case read.Allowance == nil:
		return period{}, errors.New(`"allowance" is missing`)
	case *read.Allowance < 0:
		return period{}, errors.New(`"allowance" is negative`)
	case read.TrustBoardings == nil:
		return period{}, errors.New(`"trust_boardings" is missing`)
	case read.Stops == nil:
		return period{}, errors.New(`"stops" is missing`)
	case read.Runs == nil:
		return period{}, errors.New(`"runs" is missing`)
	}
	for _, stop := range read.Stops {
		switch {
		case stop.Name == "":
			return period{}, errors.New(`a stop has no "name"`)
		case stop.Survey == nil:
			return period{}, fmt.Errorf(`at %s, "survey" is missing`, stop.Name)
		}
	}
	for _, run := range read.Runs {
		if run.Name == "" {
			return period{}, errors.New(`a run has no "name"`)
		}
	}
	return read, nil
}

func (run periodRun) counts(stops []stop) (minibus.Counts, error) {
	if run.Seats == nil {
		return minibus.Counts{}, errors.New(`"seats" is missing`)
	}
	on, err := countAtEach(stops, "on", run.On)
	if err != nil {
		return minibus.Counts{}, err
	}
	off, err := countAtEach(stops, "off", run.Off)
	if err != nil {
		return minibus.Counts{}, err
	}
	return minibus.Counts{Boardings: on, Alightings: off, Seats: *run.Seats}, nil
}

func countAtEach(stops []stop, field string, counts []*int64) ([]int64, error) {
	switch {
	case counts == nil:
		return nil, fmt.Errorf("%q is missing", field)
	case len(counts) != len(stops):
		return nil, fmt.Errorf("%q needs %d counts", field, len(stops))
	}
	heads := make([]int64, len(counts))
	for at, count := range counts {
		if count == nil {
			return nil, fmt.Errorf("at %s, %q is missing", stops[at].Name, field)
		}
		heads[at] = *count
	}
	return heads, nil
}

func printReport(warnings io.Writer, report minibus.Report, runs []periodRun, stops []stop) {
	tally := map[minibus.Use]int{}
	for at, outcome := range report.Runs {
		tally[outcome.Use]++
		switch outcome.Use {
		case minibus.Mended:
			fmt.Fprintf(warnings, "plan: run %s was mended by %d: %v\n", runs[at].Name, outcome.MendSize, withNames(outcome.Fault, stops))
		case minibus.SetAside:
			fmt.Fprintf(warnings, "plan: run %s was set aside: %v\n", runs[at].Name, withNames(outcome.Fault, stops))
		}
	}
	warnIfUnfinished(warnings, report.Fit)

	used := "runs were used as they were"
	if tally[minibus.AsCounted] == 1 {
		used = "run was used as it was"
	}
	fmt.Fprintf(warnings, "plan: %d %s, %d mended and %d set aside\n",
		tally[minibus.AsCounted], used, tally[minibus.Mended], tally[minibus.SetAside])
}
