package main

import (
	"encoding/json"
	"fmt"
	"maps"
	"testing"
)

// Each value in a sample is lost in turn, so these tests cover any field that's added to it.

func TestNoMissingValueOfASingleRunIsGuessed(t *testing.T) {
	run := parseSample(t, saiKung, "route")
	run.loseEachField(run.top, "route", "")
	run.loseEachStopsValues()
}

func TestNoMissingValueOfAPeriodIsGuessed(t *testing.T) {
	period := parseSample(t, morning, "period")
	period.loseEachField(period.top, "period", "")
	period.loseEachStopsValues()

	stops := period.records("stops")
	for _, run := range period.records("runs") {
		place := fmt.Sprintf("in run %s, ", run["name"])
		period.loseEachField(run, "run", place)
		for _, field := range []string{"on", "off"} {
			period.loseEachNumber(run[field].([]any), func(at int) string {
				return period.unread + fmt.Sprintf("%sat %s, %q is missing", place, stops[at]["name"], field)
			})
		}
	}
}

type record = map[string]any

// A parsedSample is an input whose values can be taken out and put back.
type parsedSample struct {
	t      *testing.T
	top    record
	unread string // How a refusal to read it begins.
}

func parseSample(t *testing.T, input, kind string) parsedSample {
	sample := parsedSample{t: t, unread: refused + "can't read the " + kind + ": "}
	if err := json.Unmarshal([]byte(input), &sample.top); err != nil {
		t.Fatal(err)
	}
	return sample
}

func (sample parsedSample) records(field string) []record {
	var records []record
	for _, each := range sample.top[field].([]any) {
		records = append(records, each.(record))
	}
	return records
}

func (sample parsedSample) printed() string {
	input, err := json.Marshal(sample.top)
	if err != nil {
		sample.t.Fatal(err)
	}
	return allPrinted(string(input))
}

func (sample parsedSample) expect(want string) {
	sample.t.Helper()
	if got := sample.printed(); got != want {
		sample.t.Errorf("got %q, want %q", got, want)
	}
}

// loseEachField makes each of the record's fields null, and then leaves it out if it's required.
func (sample parsedSample) loseEachField(fields record, kind, place string) {
	for field, value := range maps.Clone(fields) {
		want := sample.unread + fmt.Sprintf("%s%q is missing", place, field)
		if field == "name" {
			want = sample.unread + fmt.Sprintf(`a %s has no "name"`, kind)
		}
		fields[field] = nil
		sample.expect(want)
		if field != "allowance" {
			delete(fields, field)
			sample.expect(want)
		}
		fields[field] = value
	}
}

func (sample parsedSample) loseEachNumber(numbers []any, wantAt func(at int) string) {
	for at, number := range numbers {
		numbers[at] = nil
		sample.expect(wantAt(at))
		numbers[at] = number
	}
}

func (sample parsedSample) loseEachStopsValues() {
	whole, stops := sample.printed(), sample.records("stops")
	for from, stop := range stops {
		sample.loseEachField(stop, "stop", fmt.Sprintf("at %s, ", stop["name"]))
		sample.loseEachNumber(stop["survey"].([]any), func(to int) string {
			if to <= from {
				return whole // Only the weights of forward trips are read.
			}
			return refused + fmt.Sprintf("the survey's weight from %s to %s is missing", stop["name"], stops[to]["name"])
		})
	}
}
