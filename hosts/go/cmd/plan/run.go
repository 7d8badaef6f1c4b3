package main

import (
	"errors"
	"fmt"
	"io"

	"headcounts/minibus"
)

// A route is the input for a single run. The numbers are pointers because the decoder would take a
// null or an absent one for zero.
type route struct {
	Seats *uint32
	Stops []stop
}

type stop struct {
	Name    string
	On, Off *int64
	Survey  []*float64 // The weight of the trip from here to each stop of the route.
}

func planRun(input []byte, output, warnings io.Writer) error {
	run, survey, err := readRoute(input)
	if err != nil {
		return fmt.Errorf("can't read the route: %w", err)
	}
	table, err := survey.table()
	if err != nil {
		return err
	}

	counts := minibus.Counts{Seats: *run.Seats}
	for _, stop := range run.Stops {
		counts.Boardings = append(counts.Boardings, *stop.On)
		counts.Alightings = append(counts.Alightings, *stop.Off)
	}

	fit, err := minibus.Estimate(counts, table)
	if err != nil {
		return survey.withNames(err)
	}
	warnIfBackward(warnings, survey)
	warnIfUnfinished(warnings, fit)
	return printTrips(output, survey.names, table)
}

// readRoute reads all of the input, which has to be one route with no field null or absent.
func readRoute(input []byte) (route, survey, error) {
	var run route
	if err := decodeAll(input, &run); err != nil {
		return route{}, survey{}, err
	}
	if err := checkAndLabelNames(run.Stops, func(stop *stop) *string { return &stop.Name }); err != nil {
		return route{}, survey{}, err
	}
	switch {
	case run.Seats == nil:
		return route{}, survey{}, errors.New(`"seats" is missing`)
	case run.Stops == nil:
		return route{}, survey{}, errors.New(`"stops" is missing`)
	}
	var surveyed survey
	for _, stop := range run.Stops {
		err := surveyed.addStop(stop.Name, stop.Survey, stopCount{"on", stop.On}, stopCount{"off", stop.Off})
		if err != nil {
			return route{}, survey{}, err
		}
	}
	return run, surveyed, nil
}
