package main

import (
	"errors"
	"os"
	"os/exec"
	"strings"
	"testing"
)

// The tests in this file run their own program again as the command, so that main is tested too.
func TestMain(m *testing.M) {
	if os.Getenv("RUN_AS_PLAN") != "" {
		main()
		return
	}
	os.Exit(m.Run())
}

type outcome struct {
	stdout, stderr string
	code           int
}

func runCommand(t *testing.T, input string) outcome {
	t.Helper()
	var stdout, stderr strings.Builder
	command := exec.Command(os.Args[0])
	command.Env = append(os.Environ(), "RUN_AS_PLAN=1")
	command.Stdin, command.Stdout, command.Stderr = strings.NewReader(input), &stdout, &stderr

	var exit *exec.ExitError
	if err := command.Run(); err != nil && !errors.As(err, &exit) {
		t.Fatal(err)
	}
	return outcome{stdout.String(), stderr.String(), command.ProcessState.ExitCode()}
}

// The counts leave nobody for the trip from B to C, and scaling only creeps toward that. The more
// riders there are, the more passes it takes.
func slowRoute(riders string) string {
	return strings.ReplaceAll(`{"seats": 4000, "stops": [
		{"name": "A", "on": RIDERS, "off": 0, "survey": [0, 0, 1, 0]},
		{"name": "B", "on": RIDERS, "off": 0, "survey": [0, 0, 1, 1]},
		{"name": "C", "on": 0, "off": RIDERS, "survey": [0, 0, 0, 0]},
		{"name": "D", "on": 0, "off": RIDERS, "survey": [0, 0, 0, 0]}]}`, "RIDERS", riders)
}

func TestTheCommand(t *testing.T) {
	for name, test := range map[string]struct {
		riders string
		want   outcome
	}{
		"a slow fit that converges has no warning": {"900", outcome{
			stdout: "From  To  Riders\nA     C   900\nB     D   900\n",
		}},
		"an unfinished fit has a warning, apart from its trips": {"2000", outcome{
			stdout: "From  To  Riders\nA     C   2000\nB     D   2000\n",
			stderr: "plan: the fit stopped 0.02 riders short, so the survey is followed loosely\n",
		}},
		"a refusal fails, and prints no trips": {"2001", outcome{
			stderr: "plan: at B, the bus leaves with more riders than seats\n",
			code:   1,
		}},
	} {
		if got := runCommand(t, slowRoute(test.riders)); got != test.want {
			t.Errorf("%s: got %#v, want %#v", name, got, test.want)
		}
	}
}

func TestASecondRouteIsNotDropped(t *testing.T) {
	// The second route overfills the bus.
	got := runCommand(t, slowRoute("900")+"\n"+slowRoute("2001"))
	want := outcome{stderr: "plan: can't read the route: more input follows it\n", code: 1}
	if got != want {
		t.Errorf("got %#v, want %#v", got, want)
	}
}

func TestARouteMayHaveNoStops(t *testing.T) {
	const heading = "From  To  Riders\n"
	for input, want := range map[string]outcome{
		`{"seats": 19, "stops": []}`: {stdout: heading},
		`{"stops": [], "runs": []}`:  {stdout: heading, stderr: "plan: 0 runs were used as they were, 0 mended and 0 set aside\n"},
	} {
		if got := runCommand(t, input); got != want {
			t.Errorf("got %#v, want %#v", got, want)
		}
	}
	expectRefusal(t, `{"stops": []}`, `can't read the route: "seats" is missing`)
}
