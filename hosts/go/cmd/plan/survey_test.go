package main

import (
	"fmt"
	"strings"
	"testing"
)

const backwardWarning = "plan: the survey only has backward trips, so it was ignored\n"

// These are the same run, alone and as a period. Each takes the four rows of a survey.
const (
	surveyedRun = `{"seats": 19, "stops": [
		{"name": "A", "on": 8, "off": 0, "survey": [%s]}, {"name": "B", "on": 8, "off": 0, "survey": [%s]},
		{"name": "C", "on": 0, "off": 8, "survey": [%s]}, {"name": "D", "on": 0, "off": 8, "survey": [%s]}]}`
	surveyedPeriod = `{"stops": [
		{"name": "A", "survey": [%s]}, {"name": "B", "survey": [%s]},
		{"name": "C", "survey": [%s]}, {"name": "D", "survey": [%s]}],
		"runs": [{"name": "X", "seats": 19, "on": [8, 8, 0, 0], "off": [0, 0, 8, 8]}]}`
)

func TestASurveyThatIsTheWrongWayRoundGetsAWarning(t *testing.T) {
	const even = "From  To  Riders\nA     C   4\nA     D   4\nB     C   4\nB     D   4\n"
	const surveyed = "From  To  Riders\nA     C   7\nA     D   1\nB     C   1\nB     D   7\n"
	for _, test := range []struct {
		rows           []any
		table, warning string
	}{
		{[]any{"0, 0, 0, 0", "0, 0, 0, 0", "7, 1, 0, 0", "1, 7, 0, 0"}, even, backwardWarning},
		{[]any{"0, 0, 0, 0", "0, 0, 0, 0", "0, 0, 0, 0", "0, 0, 0, 0"}, even, ""},
		{[]any{"0, 0, 7, 1", "0, 0, 1, 7", "7, 1, 0, 0", "1, 7, 0, 0"}, surveyed, ""},
	} {
		for form, report := range map[string]string{
			surveyedRun:    "",
			surveyedPeriod: "plan: 1 run was used as it was, 0 mended and 0 set aside\n",
		} {
			expectOutcome(t, fmt.Sprintf(form, test.rows...), outcome{stdout: test.table, stderr: test.warning + report})
		}
	}
}

// This tries every survey that has one or two weights, with a bus that has room and one that hasn't.
func TestTheWarningComesFirstExactlyWhenOnlyBackwardTripsWereSeen(t *testing.T) {
	for _, form := range []string{surveyedRun, surveyedPeriod} {
		for _, seats := range []string{"19", "15"} {
			for _, weight := range []string{"0", "null", "-1", "5e-324"} {
				for pair := 0; pair < 16*16; pair++ {
					checkWarning(t, strings.Replace(form, "19", seats, 1), map[int]string{pair / 16: "7", pair % 16: weight})
				}
			}
		}
	}
}

func checkWarning(t *testing.T, form string, weights map[int]string) {
	t.Helper()
	cells := strings.Fields(strings.Repeat("0 ", 16))
	var forward, backward bool
	for at, weight := range weights {
		cells[at] = weight
		if weight == "7" || weight == "5e-324" {
			way := ".FFF" + "B.FF" + "BB.F" + "BBB."
			forward, backward = forward || way[at] == 'F', backward || way[at] == 'B'
		}
	}
	row := func(from int) string { return strings.Join(cells[4*from:4*from+4], ", ") }

	var output, warnings strings.Builder
	err := plan(strings.NewReader(fmt.Sprintf(form, row(0), row(1), row(2), row(3))), &output, &warnings)
	rest, isWarned := strings.CutPrefix(warnings.String(), backwardWarning)
	if isWarned != (backward && !forward && err == nil) || strings.Contains(rest, backwardWarning) {
		t.Errorf("with weights %v, got %v and %q", weights, err, warnings.String())
	}
}

func TestAThinSurveyIsFollowedLessIfEveryTripGetsHalfARider(t *testing.T) {
	for table, rows := range map[string][]any{
		"A     C   8\nB     D   8\n":                           {"0, 0, 1, 0", "0, 0, 0, 0", "0, 0, 0, 0", "0, 0, 0, 0"},
		"A     C   5\nA     D   3\nB     C   3\nB     D   5\n": {"0, 0.5, 1.5, 0.5", "0, 0, 0.5, 0.5", "0, 0, 0, 0.5", "0, 0, 0, 0"},
	} {
		expectOutcome(t, fmt.Sprintf(surveyedRun, rows...), outcome{stdout: "From  To  Riders\n" + table})
	}
}

func TestAFitThatStallsMeetsTheCountsWithAWarning(t *testing.T) {
	input := `{"seats": 19, "stops": [
		{"name": "A", "on": 8, "off": 0, "survey": [0, 1e-200, 1, 1e-200, 1e-200]},
		{"name": "B", "on": 2, "off": 4, "survey": [0, 0, 1e-200, 0, 1]},
		{"name": "C", "on": 13, "off": 5, "survey": [0, 0, 0, 1, 1e-200]},
		{"name": "D", "on": 0, "off": 9, "survey": [0, 0, 0, 0, 1]},
		{"name": "E", "on": 0, "off": 5, "survey": [0, 0, 0, 0, 0]}]}`
	want := outcome{
		stdout: "From  To  Riders\nA     B   4\nA     C   4\nB     C   1\nB     E   1\nC     D   9\nC     E   4\n",
		stderr: "plan: the fit stopped 2.00 riders short, so the survey is followed loosely\n",
	}
	expectOutcome(t, input, want)
}
