package main

import (
	"bytes"
	"encoding/json"
	"errors"
	"fmt"
	"io"

	"headcounts/minibus"
)

// A period is many runs of one route. As in a route, a nil pointer is a null or absent value.
type period struct {
	Allowance      *int64
	TrustBoardings *bool `json:"trust_boardings"`
	Stops          []periodStop
	Runs           []periodRun
}

// A periodStop has no counts, so that the decoder refuses any. It can't be embedded in a single run's
// stop either, since the decoder's messages would then name it.
type periodStop struct {
	Name   string
	Survey []*float64
}

type periodRun struct {
	Name    string
	Seats   *uint32
	On, Off []*int64
}

// isPeriod goes by the fields that the input has. Anything else is read, or refused, as one run.
func isPeriod(input []byte) bool {
	var fields struct {
		Runs, Allowance, Seats json.RawMessage
		TrustBoardings         json.RawMessage `json:"trust_boardings"`
	}
	if json.NewDecoder(bytes.NewReader(input)).Decode(&fields) != nil {
		return false
	}
	hasSetting := fields.Allowance != nil || fields.TrustBoardings != nil
	return fields.Runs != nil || (hasSetting && fields.Seats == nil)
}

func planPeriod(input []byte, output, warnings io.Writer) error {
	period, survey, err := readPeriod(input)
	if err != nil {
		return fmt.Errorf("can't read the period: %w", err)
	}
	table, err := survey.table()
	if err != nil {
		return err
	}

	var runs []minibus.Counts
	for _, run := range period.Runs {
		counts, err := run.counts(survey.names)
		if err != nil {
			return fmt.Errorf("can't read the period: in run %s, %w", run.Name, err)
		}
		runs = append(runs, counts)
	}

	estimate := minibus.EstimatePeriod
	if *period.TrustBoardings {
		estimate = minibus.EstimatePeriodTrustingBoardings
	}
	report, err := estimate(runs, uint64(*period.Allowance), table)
	if err != nil {
		return survey.withNames(err)
	}
	warnIfBackward(warnings, survey)
	printReport(warnings, report, period.Runs, survey)
	return printTrips(output, survey.names, table)
}

// readPeriod reads all of the input, and checks everything in it but the survey's and the runs'
// numbers.
func readPeriod(input []byte) (period, survey, error) {
	// An absent field leaves these 0 and false, while a null one makes them nil.
	read := period{Allowance: new(int64), TrustBoardings: new(bool)}
	if err := decodeAll(input, &read); err != nil {
		return period{}, survey{}, err
	}
	if err := checkAndLabelNames(read.Stops, func(stop *periodStop) *string { return &stop.Name }); err != nil {
		return period{}, survey{}, err
	}
	if err := checkAndLabelNames(read.Runs, func(run *periodRun) *string { return &run.Name }); err != nil {
		return period{}, survey{}, err
	}
	if err := read.checkOwnFields(); err != nil {
		return period{}, survey{}, err
	}
	var surveyed survey
	for _, stop := range read.Stops {
		if err := surveyed.addStop(stop.Name, stop.Survey); err != nil {
			return period{}, survey{}, err
		}
	}
	for _, run := range read.Runs {
		if run.Name == "" {
			return period{}, survey{}, errors.New(`a run has no "name"`)
		}
	}
	return read, surveyed, nil
}

// checkOwnFields checks the period's fields, without looking inside its stops or its runs.
func (period period) checkOwnFields() error {
	switch {
	case period.Allowance == nil:
		return errors.New(`"allowance" is missing`)
	case *period.Allowance < 0:
		return errors.New(`"allowance" is negative`)
	case period.TrustBoardings == nil:
		return errors.New(`"trust_boardings" is missing`)
	case period.Stops == nil:
		return errors.New(`"stops" is missing`)
	case period.Runs == nil:
		return errors.New(`"runs" is missing`)
	}
	return nil
}

func (run periodRun) counts(stops []string) (minibus.Counts, error) {
	if run.Seats == nil {
		return minibus.Counts{}, errors.New(`"seats" is missing`)
	}
	on, err := countAtEach(stops, "on", run.On)
	if err != nil {
		return minibus.Counts{}, err
	}
	off, err := countAtEach(stops, "off", run.Off)
	if err != nil {
		return minibus.Counts{}, err
	}
	return minibus.Counts{Boardings: on, Alightings: off, Seats: *run.Seats}, nil
}

func countAtEach(stops []string, field string, counts []*int64) ([]int64, error) {
	switch {
	case counts == nil:
		return nil, fmt.Errorf("%q is missing", field)
	case len(counts) != len(stops):
		return nil, fmt.Errorf("%q needs %d counts", field, len(stops))
	}
	heads := make([]int64, len(counts))
	for at, count := range counts {
		if count == nil {
			return nil, missingAt(stops[at], field)
		}
		heads[at] = *count
	}
	return heads, nil
}

func printReport(warnings io.Writer, report minibus.Report, runs []periodRun, survey survey) {
	tally := map[minibus.Use]int{}
	for at, outcome := range report.Runs {
		tally[outcome.Use]++
		switch outcome.Use {
		case minibus.Mended:
			fmt.Fprintf(warnings, "plan: run %s was mended by %d: %v\n", runs[at].Name, outcome.MendSize, survey.withNames(outcome.Fault))
		case minibus.SetAside:
			fmt.Fprintf(warnings, "plan: run %s was set aside: %v\n", runs[at].Name, survey.withNames(outcome.Fault))
		}
	}
	warnIfUnfinished(warnings, report.Fit)

	used := "runs were used as they were"
	if tally[minibus.AsCounted] == 1 {
		used = "run was used as it was"
	}
	fmt.Fprintf(warnings, "plan: %d %s, %d mended and %d set aside\n",
		tally[minibus.AsCounted], used, tally[minibus.Mended], tally[minibus.SetAside])
}
