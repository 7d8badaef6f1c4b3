package main

import (
	"strings"
	"testing"
)

// A fault is a change that spoils an input, and the refusal that it gets.
type fault struct{ old, new, want string }

// expectEachToComeFirst adds the faults one after another, keeping the earlier ones.
func expectEachToComeFirst(t *testing.T, input string, faults []fault) {
	t.Helper()
	for _, fault := range faults {
		input = strings.Replace(input, fault.old, fault.new, 1)
		expectRefusal(t, input, fault.want)
	}
}

func TestWhichOfAPeriodsFaultsIsReported(t *testing.T) {
	const unread = "can't read the period: "
	expectEachToComeFirst(t, morning, []fault{
		{`[0, 1, 1]`, `[0, 1, -1]`, "the survey's weight from Choi Hung to Sai Kung is negative"},
		{`[3, 2, 0]`, `[3, 2]`, unread + `in run 07:10, "on" needs 3 counts`},
		{`[0, 0, 1]`, `[0, 1]`, "at Ho Chung, the survey needs 3 weights"},
		{`"name": "07:20", `, ``, unread + `a run has no "name"`},
		{`, "survey": [0, 0, 0]`, ``, unread + `at Sai Kung, "survey" is missing`},
		{`"allowance": 1`, `"allowance": -1`, unread + `"allowance" is negative`},
		{`07:00`, `A\tx`, unread + `the name "A\tx" has a control character`},
	})
}

func TestWhichOfASingleRunsFaultsIsReported(t *testing.T) {
	const unread = "can't read the route: "
	expectEachToComeFirst(t, saiKung, []fault{
		{`[0, 2, 3,`, `[0, -1, 3,`, "the survey's weight from Choi Hung to Tseng Lan Shue is negative"},
		{`"seats": 19`, `"seats": 18`, "at Ho Chung, the bus leaves with more riders than seats"},
		{`[0, 0, 0, 0, 0]`, `[0]`, "at Sai Kung, the survey needs 5 weights"},
		{`, "survey": [0, 0, 0, 0, 6]`, ``, unread + `at Pak Sha Wan, "survey" is missing`},
		{`, "off": 5`, ``, unread + `at Pak Sha Wan, "off" is missing`},
		{`, "survey": [0, 0, 1, 0, 4]`, ``, unread + `at Tseng Lan Shue, "survey" is missing`},
	})
}
