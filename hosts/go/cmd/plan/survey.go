package main

import (
	"errors"
	"fmt"
	"math"

	"headcounts/minibus"
)

func surveyOf(stops []stop) ([]float64, error) {
	var table []float64
	for _, stop := range stops {
		if len(stop.Survey) != len(stops) {
			return nil, fmt.Errorf("at %s, the survey needs %d weights", stop.Name, len(stops))
		}
		for _, weight := range stop.Survey {
			if weight == nil {
				// The library refuses this on a forward trip, and ignores it on any other.
				table = append(table, math.NaN())
			} else {
				table = append(table, *weight)
			}
		}
	}
	return table, nil
}

// withNames rewords an error, since the library only knows the stops by their numbers.
func withNames(err error, stops []stop) error {
	var counts *minibus.CountsError
	if errors.As(err, &counts) {
		return fmt.Errorf("at %s, %v", stops[counts.Stop].Name, counts.Reason)
	}
	var weight *minibus.WeightError
	if errors.As(err, &weight) {
		from, to := stops[weight.From], stops[weight.To]
		if from.Survey[weight.To] == nil {
			return fmt.Errorf("the survey's weight from %s to %s is missing", from.Name, to.Name)
		}
		return fmt.Errorf("the survey's weight from %s to %s is negative", from.Name, to.Name)
	}
	return err
}
