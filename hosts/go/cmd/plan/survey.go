package main

import (
	"errors"
	"fmt"
	"math"

	"headcounts/minibus"
)

// A survey is what a single run and a period both say about the route's stops.
type survey struct {
	names   []string
	weights [][]*float64 // The trip from one stop to another is at [from][to], and a null is nil.
}

// A stopCount is a field that only a single run's stops have.
type stopCount struct {
	field string
	heads *int64
}

// addStop adds the next stop, or returns an error for the first of its fields that's null or absent.
// It's given any counts because a missing one is reported after the name, and before the weights.
func (survey *survey) addStop(name string, weights []*float64, counts ...stopCount) error {
	if name == "" {
		return errors.New(`a stop has no "name"`)
	}
	for _, count := range counts {
		if count.heads == nil {
			return missingAt(name, count.field)
		}
	}
	if weights == nil {
		return missingAt(name, "survey")
	}
	survey.names = append(survey.names, name)
	survey.weights = append(survey.weights, weights)
	return nil
}

func missingAt(stop, field string) error {
	return fmt.Errorf("at %s, %q is missing", stop, field)
}

// table lays the weights out as the library takes them.
func (survey survey) table() ([]float64, error) {
	var table []float64
	for from, row := range survey.weights {
		if len(row) != len(survey.names) {
			return nil, fmt.Errorf("at %s, the survey needs %d weights", survey.names[from], len(survey.names))
		}
		for _, weight := range row {
			if weight == nil {
				// The library refuses this on a forward trip, and ignores it on any other.
				table = append(table, math.NaN())
			} else {
				table = append(table, *weight)
			}
		}
	}
	return table, nil
}

// isBackward says whether only backward trips were seen, as when the rows and columns are swapped.
func (survey survey) isBackward() bool {
	var hasForward, hasBackward bool
	for from, row := range survey.weights {
		for to, weight := range row {
			if weight != nil && *weight > 0 {
				hasForward = hasForward || from < to
				hasBackward = hasBackward || to < from
			}
		}
	}
	return hasBackward && !hasForward
}

// withNames rewords an error, since the library only knows the stops by their numbers.
func (survey survey) withNames(err error) error {
	var counts *minibus.CountsError
	if errors.As(err, &counts) {
		return fmt.Errorf("at %s, %v", survey.names[counts.Stop], counts.Reason)
	}
	var weight *minibus.WeightError
	if errors.As(err, &weight) {
		from, to := survey.names[weight.From], survey.names[weight.To]
		if survey.weights[weight.From][weight.To] == nil {
			return fmt.Errorf("the survey's weight from %s to %s is missing", from, to)
		}
		return fmt.Errorf("the survey's weight from %s to %s is negative", from, to)
	}
	return err
}
