package main

import (
	"fmt"
	"os"
	"strings"
	"testing"
)

func TestTheSamplePeriod(t *testing.T) {
	want := outcome{
		stdout: `From       To        Riders
Choi Hung  Ho Chung  6
Choi Hung  Sai Kung  2
Ho Chung   Sai Kung  4
`,
		stderr: `plan: run 07:10 was mended by 1: at Ho Chung, more riders get off than were aboard
plan: run 07:20 was set aside: at Choi Hung, the bus leaves with more riders than seats
plan: 1 run was used as it was, 1 mended and 1 set aside
`,
	}
	expectOutcome(t, morning, want)
}

func TestTheReadmeShowsTheSamplePeriodAndWhatPlanPrintsForIt(t *testing.T) {
	readme, err := os.ReadFile("../../../../README.md")
	if err != nil {
		t.Fatal(err)
	}
	for _, block := range []string{"```json\n" + morning + "```", "```text\n" + allPrinted(morning) + "```"} {
		if !strings.Contains(string(readme), block) {
			t.Errorf("README.md doesn't show\n%s", block)
		}
	}
}

func TestAnAbsentAllowanceIsZero(t *testing.T) {
	got := runCommand(t, strings.Replace(morning, `"allowance": 1,`, "", 1))
	want := runCommand(t, strings.Replace(morning, `"allowance": 1`, `"allowance": 0`, 1))
	if got != want || got.code != 0 || !strings.HasSuffix(got.stderr, "0 mended and 2 set aside\n") {
		t.Errorf("got %#v, want %#v", got, want)
	}
}

func TestAPeriodWithNoRunUsedDoesNotFail(t *testing.T) {
	const stops = `"stops": [{"name": "A", "survey": [0, 1]}, {"name": "B", "survey": [0, 0]}]`
	for runs, stderr := range map[string]string{
		``: "plan: 0 runs were used as they were, 0 mended and 0 set aside\n",
		`{"name": "X", "seats": 19, "on": [-1, 0], "off": [0, 0]}`: "plan: run X was set aside: at A, a count is negative\n" +
			"plan: 0 runs were used as they were, 0 mended and 1 set aside\n",
	} {
		expectOutcome(t, `{"allowance": 9, `+stops+`, "runs": [`+runs+`]}`, outcome{stdout: "From  To  Riders\n", stderr: stderr})
	}
}

// This is slowRoute with 2,000 riders, as a period.
func TestAnUnfinishedPeriodHasAWarningBeforeItsLastLine(t *testing.T) {
	input := `{"stops": [
		{"name": "A", "survey": [0, 0, 1, 0]}, {"name": "B", "survey": [0, 0, 1, 1]},
		{"name": "C", "survey": [0, 0, 0, 0]}, {"name": "D", "survey": [0, 0, 0, 0]}],
		"runs": [{"name": "X", "seats": 4000, "on": [2000, 2000, 0, 0], "off": [0, 0, 2000, 2000]}]}`
	want := runCommand(t, slowRoute("2000"))
	want.stderr += "plan: 1 run was used as it was, 0 mended and 0 set aside\n"
	expectOutcome(t, input, want)
}

func TestAPeriodsRefusals(t *testing.T) {
	const unread = "can't read the period: "
	for _, test := range []struct{ old, new, want string }{
		{`"allowance": 1`, `"allowance": -1`, unread + `"allowance" is negative`},
		{`"allowance": 1`, `"seats": 19`, unread + `json: unknown field "seats"`},
		{`"Ho Chung",`, `"Ho Chung", "on": 2,`, unread + `json: unknown field "on"`},
		{`[3, 2, 0]`, `[3, 2]`, unread + `in run 07:10, "on" needs 3 counts`},
		{`[0, 4, 2]`, `[0, 4, 2, null]`, unread + `in run 07:10, "off" needs 3 counts`},
		{`[0, 4, 2]`, `[0, null, 2]`, unread + `in run 07:10, at Ho Chung, "off" is missing`},
		{"]\n}", "]\n} {}", unread + "more input follows it"},
		{`[0, 0, 1]`, `[0, 1]`, "at Ho Chung, the survey needs 3 weights"},
		{`[0, 1, 1]`, `[0, 1, -1]`, "the survey's weight from Choi Hung to Sai Kung is negative"},
		{`[0, 1, 1]`, `[0, 1, null]`, "the survey's weight from Choi Hung to Sai Kung is missing"},
	} {
		expectRefusal(t, strings.Replace(morning, test.old, test.new, 1), test.want)
	}
}

func TestASingleRunTakesNoAllowance(t *testing.T) {
	input := strings.Replace(saiKung, `"seats": 19`, `"seats": 18, "allowance": 9`, 1)
	expectRefusal(t, input, `can't read the route: json: unknown field "allowance"`)
}

func TestBoardingsAreTrustedOnlyIfThePeriodSaysSo(t *testing.T) {
	const trips = "From       To        Riders\nChoi Hung  Ho Chung  %d\nChoi Hung  Sai Kung  %d\nHo Chung   Sai Kung  %d\n"
	const report = `plan: run 07:10 was mended by 1: at Ho Chung, the bus leaves with more riders than seats
plan: 1 run was used as it was, 1 mended and 0 set aside
`
	for field, stdout := range map[string]string{
		`"trust_boardings": true,`:  fmt.Sprintf(trips, 6, 15, 5),
		`"trust_boardings": false,`: fmt.Sprintf(trips, 5, 16, 4),
		``:                          fmt.Sprintf(trips, 5, 16, 4),
	} {
		expectOutcome(t, strings.Replace(fares, `"trust_boardings": true,`, field, 1), outcome{stdout: stdout, stderr: report})
	}
}

func TestTrustIsTrueOrFalse(t *testing.T) {
	const notBool = "json: cannot unmarshal %s into Go struct field period.trust_boardings of type bool"
	for value, reason := range map[string]string{
		`null`:   `"trust_boardings" is missing`,
		`"yes"`:  fmt.Sprintf(notBool, "string"),
		`"true"`: fmt.Sprintf(notBool, "string"),
		`1`:      fmt.Sprintf(notBool, "number"),
		`[true]`: fmt.Sprintf(notBool, "array"),
		`{}`:     fmt.Sprintf(notBool, "object"),
	} {
		expectRefusal(t, strings.Replace(fares, "true", value, 1), "can't read the period: "+reason)
	}
}

func TestOnlyAPeriodTakesTrust(t *testing.T) {
	for input, reason := range map[string]string{
		strings.Replace(saiKung, "{", `{"trust_boardings": true,`, 1): `route: json: unknown field "trust_boardings"`,
		`{"trust_boardings": true, "stops": []}`:                      `period: "runs" is missing`,
	} {
		expectRefusal(t, input, "can't read the "+reason)
	}
}
