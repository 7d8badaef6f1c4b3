package main

import (
	"strings"
	"testing"
)

func expectRefusal(t *testing.T, input, message string) {
	t.Helper()
	if got, want := runCommand(t, input), (outcome{stderr: "plan: " + message + "\n", code: 1}); got != want {
		t.Errorf("got %#v, want %#v", got, want)
	}
}

func TestAFieldGivenTwiceIsRefused(t *testing.T) {
	const monday = `{
		"stops": [{"name": "A", "survey": [0, 1]}, {"name": "B", "survey": [0, 0]}],
		"runs": [{"name": "Mon", "seats": 19, "on": [5, 0], "off": [0, 5]}],`
	const tuesday = `[{"name": "Tue", "seats": 19, "on": [2, 0], "off": [0, 2]}]}`
	twice := func(input, field string) string { return strings.Replace(input, field, field+", "+field, 1) }
	for _, test := range []struct{ input, want string }{
		{monday + `"runs": ` + tuesday, `period: "runs" is given twice`},
		{monday + `"Runs": ` + tuesday, `period: "runs" is given twice, the second time as "Runs"`},
		{monday + `"runs": [{"name": "Tue"}]}`, `period: "runs" is given twice`},
		{twice(morning, `"on": [3, 2, 0]`), `period: "on" is given twice`},
		{twice(saiKung, `"seats": 19`), `route: "seats" is given twice`},
	} {
		expectRefusal(t, test.input, "can't read the "+test.want)
	}
}
