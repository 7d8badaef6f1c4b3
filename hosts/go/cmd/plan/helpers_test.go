package main

import (
	_ "embed"
	"errors"
	"os"
	"os/exec"
	"strings"
	"testing"
)

var (
	//go:embed sai_kung.json
	saiKung string
	//go:embed morning.json
	morning string
	//go:embed fares.json
	fares string
)

// runCommand runs the tests' own program again as the command, so that main is tested too.
func TestMain(m *testing.M) {
	if os.Getenv("RUN_AS_PLAN") != "" {
		main()
		return
	}
	os.Exit(m.Run())
}

type outcome struct {
	stdout, stderr string
	code           int
}

func runCommand(t *testing.T, input string) outcome {
	t.Helper()
	var stdout, stderr strings.Builder
	command := exec.Command(os.Args[0])
	command.Env = append(os.Environ(), "RUN_AS_PLAN=1")
	command.Stdin, command.Stdout, command.Stderr = strings.NewReader(input), &stdout, &stderr

	var exit *exec.ExitError
	if err := command.Run(); err != nil && !errors.As(err, &exit) {
		t.Fatal(err)
	}
	return outcome{stdout.String(), stderr.String(), command.ProcessState.ExitCode()}
}

func expectOutcome(t *testing.T, input string, want outcome) {
	t.Helper()
	if got := runCommand(t, input); got != want {
		t.Errorf("for %s\ngot %#v, want %#v", input, got, want)
	}
}

func expectRefusal(t *testing.T, input, message string) {
	t.Helper()
	expectOutcome(t, input, outcome{stderr: "plan: " + message + "\n", code: 1})
}

// This marks a refusal in what allPrinted returns.
const refused = "refused: "

// allPrinted returns plan's warnings, its table and its refusal, together. It starts no process, so
// it suits a test of thousands of inputs.
func allPrinted(input string) string {
	var output strings.Builder
	if err := plan(strings.NewReader(input), &output, &output); err != nil {
		output.WriteString(refused + err.Error())
	}
	return output.String()
}
