package main

import (
	"strings"
	"testing"
)

// The counts leave nobody for the trip from B to C, and scaling only creeps toward that. The more
// riders there are, the more passes it takes.
func slowRoute(riders string) string {
	return strings.ReplaceAll(`{"seats": 4000, "stops": [
		{"name": "A", "on": RIDERS, "off": 0, "survey": [0, 0, 1, 0]},
		{"name": "B", "on": RIDERS, "off": 0, "survey": [0, 0, 1, 1]},
		{"name": "C", "on": 0, "off": RIDERS, "survey": [0, 0, 0, 0]},
		{"name": "D", "on": 0, "off": RIDERS, "survey": [0, 0, 0, 0]}]}`, "RIDERS", riders)
}

func TestTheCommand(t *testing.T) {
	for name, test := range map[string]struct {
		riders string
		want   outcome
	}{
		"a slow fit that converges has no warning": {"900", outcome{
			stdout: "From  To  Riders\nA     C   900\nB     D   900\n",
		}},
		"an unfinished fit has a warning, apart from its trips": {"2000", outcome{
			stdout: "From  To  Riders\nA     C   2000\nB     D   2000\n",
			stderr: "plan: the fit stopped 0.02 riders short, so the survey is followed loosely\n",
		}},
		"a refusal fails, and prints no trips": {"2001", outcome{
			stderr: "plan: at B, the bus leaves with more riders than seats\n",
			code:   1,
		}},
	} {
		t.Run(name, func(t *testing.T) { expectOutcome(t, slowRoute(test.riders), test.want) })
	}
}

func TestASecondRouteIsNotDropped(t *testing.T) {
	// The second route overfills the bus.
	expectRefusal(t, slowRoute("900")+"\n"+slowRoute("2001"), "can't read the route: more input follows it")
}

func TestARouteMayHaveNoStops(t *testing.T) {
	const heading = "From  To  Riders\n"
	for input, want := range map[string]outcome{
		`{"seats": 19, "stops": []}`: {stdout: heading},
		`{"stops": [], "runs": []}`:  {stdout: heading, stderr: "plan: 0 runs were used as they were, 0 mended and 0 set aside\n"},
	} {
		expectOutcome(t, input, want)
	}
	expectRefusal(t, `{"stops": []}`, `can't read the route: "seats" is missing`)
}
