package main

import (
	"fmt"
	"testing"
)

const backwardWarning = "plan: the survey only has backward trips, so it was ignored\n"

// These are the same run, alone and as a period. Each takes the four rows of a survey.
const (
	surveyedRun = `{"seats": 19, "stops": [
		{"name": "A", "on": 8, "off": 0, "survey": [%s]}, {"name": "B", "on": 8, "off": 0, "survey": [%s]},
		{"name": "C", "on": 0, "off": 8, "survey": [%s]}, {"name": "D", "on": 0, "off": 8, "survey": [%s]}]}`
	surveyedPeriod = `{"stops": [
		{"name": "A", "survey": [%s]}, {"name": "B", "survey": [%s]},
		{"name": "C", "survey": [%s]}, {"name": "D", "survey": [%s]}],
		"runs": [{"name": "X", "seats": 19, "on": [8, 8, 0, 0], "off": [0, 0, 8, 8]}]}`
)

func TestASurveyThatIsTheWrongWayRoundGetsAWarning(t *testing.T) {
	const even = "From  To  Riders\nA     C   4\nA     D   4\nB     C   4\nB     D   4\n"
	const surveyed = "From  To  Riders\nA     C   7\nA     D   1\nB     C   1\nB     D   7\n"
	for _, test := range []struct {
		rows           []any
		table, warning string
	}{
		{[]any{"0, 0, 0, 0", "0, 0, 0, 0", "7, 1, 0, 0", "1, 7, 0, 0"}, even, backwardWarning},
		{[]any{"0, 0, 0, 0", "0, 0, 0, 0", "0, 0, 0, 0", "0, 0, 0, 0"}, even, ""},
		{[]any{"0, 0, 7, 1", "0, 0, 1, 7", "7, 1, 0, 0", "1, 7, 0, 0"}, surveyed, ""},
	} {
		for form, report := range map[string]string{
			surveyedRun:    "",
			surveyedPeriod: "plan: 1 run was used as it was, 0 mended and 0 set aside\n",
		} {
			got := runCommand(t, fmt.Sprintf(form, test.rows...))
			if want := (outcome{stdout: test.table, stderr: test.warning + report}); got != want {
				t.Errorf("got %#v, want %#v", got, want)
			}
		}
	}
}
