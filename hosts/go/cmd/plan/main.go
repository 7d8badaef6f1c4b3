// Plan reads one run of a route, or a period of many, as JSON from standard input, and prints who
// rode from where to where.
package main

import (
	"errors"
	"fmt"
	"io"
	"os"
	"unicode/utf8"
)

func main() {
	if err := plan(os.Stdin, os.Stdout, os.Stderr); err != nil {
		fmt.Fprintln(os.Stderr, "plan:", err)
		os.Exit(1)
	}
}

func plan(source io.Reader, output, warnings io.Writer) error {
	input, err := io.ReadAll(source)
	if err != nil {
		return fmt.Errorf("can't read the input: %w", err)
	}
	// The decoder would turn bad bytes into replacement characters, and carry on.
	if !utf8.Valid(input) {
		return errors.New("can't read the input: it isn't UTF-8")
	}
	if isPeriod(input) {
		return planPeriod(input, output, warnings)
	}
	return planRun(input, output, warnings)
}
