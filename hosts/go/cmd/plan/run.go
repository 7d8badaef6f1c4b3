package main

import (
	"errors"
	"fmt"
	"io"

	"headcounts/minibus"
)

// The numbers are pointers because the decoder would take a null or an absent one for zero.
type route struct {
	Seats *uint32
	Stops []stop
}

type stop struct {
	Name    string
	On, Off *int64
	Survey  []*float64 // The weight of the trip from here to each stop of the route.
}

func planRun(input []byte, output, warnings io.Writer) error {
	run, err := readRoute(input)
	if err != nil {
		return fmt.Errorf("can't read the route: %w", err)
	}
	table, err := surveyOf(run.Stops)
	if err != nil {
		return err
	}

	counts := minibus.Counts{Seats: *run.Seats}
	for _, stop := range run.Stops {
		counts.Boardings = append(counts.Boardings, *stop.On)
		counts.Alightings = append(counts.Alightings, *stop.Off)
	}

	fit, err := minibus.Estimate(counts, table)
	if err != nil {
		return withNames(err, run.Stops)
	}
	warnIfBackward(warnings, run.Stops)
	warnIfUnfinished(warnings, fit)
	return printTrips(output, run.Stops, table)
}

// readRoute reads all of the input, which has to be one complete route.
func readRoute(input []byte) (route, error) {
	var run route
	if err := decodeAll(input, &run); err != nil {
		return route{}, err
	}
	if err := labelNames(run.Stops, func(stop *stop) *string { return &stop.Name }); err != nil {
		return route{}, err
	}
	return run, run.checkComplete()
}

// checkComplete returns an error for the first field that's null or absent.
func (run route) checkComplete() error {
	switch {
	case run.Seats == nil:
		return errors.New(`"seats" is missing`)
	case run.Stops == nil:
		return errors.New(`"stops" is missing`)
	}
	for _, stop := range run.Stops {
		switch {
		case stop.Name == "":
			return errors.New(`a stop has no "name"`)
		case stop.On == nil:
			return fmt.Errorf(`at %s, "on" is missing`, stop.Name)
		case stop.Off == nil:
			return fmt.Errorf(`at %s, "off" is missing`, stop.Name)
		case stop.Survey == nil:
			return fmt.Errorf(`at %s, "survey" is missing`, stop.Name)
		}
	}
	return nil
}
