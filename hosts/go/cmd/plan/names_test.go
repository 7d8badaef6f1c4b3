package main

import (
	"encoding/json"
	"fmt"
	"regexp"
	"strings"
	"testing"
)

// The riders are those who board at Market on the way back.
func circularRoute(riders string) string {
	return strings.ReplaceAll(`{"seats": 16, "stops": [
		{"name": "MTR", "on": 4, "off": 0, "survey": [0, 1, 1, 1, 1]},
		{"name": "Market", "on": 0, "off": 1, "survey": [0, 0, 1, 1, 1]},
		{"name": "Estate", "on": 0, "off": 1, "survey": [0, 0, 0, 1, 1]},
		{"name": "Market", "on": RIDERS, "off": 2, "survey": [0, 0, 0, 0, 1]},
		{"name": "MTR", "on": 0, "off": RIDERS, "survey": [0, 0, 0, 0, 0]}]}`, "RIDERS", riders)
}

func TestACircularRoutesStopsAreToldApart(t *testing.T) {
	want := outcome{stdout: `From             To               Riders
MTR (1 of 2)     Market (1 of 2)  1
MTR (1 of 2)     Estate           1
MTR (1 of 2)     Market (2 of 2)  2
Market (2 of 2)  MTR (2 of 2)     1
`}
	expectOutcome(t, circularRoute("1"), want)
	expectRefusal(t, circularRoute("17"), "at Market (2 of 2), the bus leaves with more riders than seats")
}

func TestTheSameRunOnThreeDaysIsToldApart(t *testing.T) {
	input := `{"stops": [
		{"name": "A", "survey": [0, 1, 1]}, {"name": "B", "survey": [0, 0, 1]}, {"name": "C", "survey": [0, 0, 0]}],
		"runs": [
		{"name": "07:00", "seats": 19, "on": [5, 2, 0], "off": [0, 3, 4]},
		{"name": "07:10", "seats": 19, "on": [5, 2, 0], "off": [0, 3, 4]},
		{"name": "07:00", "seats": 19, "on": [5, 2, 0], "off": [0, 3, 3]},
		{"name": "07:00", "seats": 19, "on": [5, 2, 0], "off": [0, 3, 4]}]}`
	want := outcome{
		stdout: "From  To  Riders\nA     B   9\nA     C   6\nB     C   6\n",
		stderr: `plan: run 07:00 (2 of 3) was set aside: at C, riders are still aboard at the end of the route
plan: 3 runs were used as they were, 0 mended and 1 set aside
`,
	}
	expectOutcome(t, input, want)
}

func TestNamesThatAreOnlyNearlySharedAreWrittenAsTheyAre(t *testing.T) {
	const route = `{"seats": 19, "stops": [
		{"name": %q, "on": 5, "off": 0, "survey": [0, 1, 1]},
		{"name": %q, "on": 2, "off": 3, "survey": [0, 0, 1]},
		{"name": %q, "on": 0, "off": 4, "survey": [0, 0, 0]}]}`
	for input, table := range map[string]string{
		fmt.Sprintf(route, "Market", "market", "Market "): `From    To       Riders
Market  market   3
Market  Market   2
market  Market   2
`,
		fmt.Sprintf(route, "Market", "Market", "Market (2 of 2)"): `From             To               Riders
Market (1 of 2)  Market (2 of 2)  3
Market (1 of 2)  Market (2 of 2)  2
Market (2 of 2)  Market (2 of 2)  2
`,
	} {
		expectOutcome(t, input, outcome{stdout: table})
	}
}

func TestMissingNamesAreNotASharedOne(t *testing.T) {
	expectRefusal(t, strings.ReplaceAll(circularRoute("1"), "MTR", ""), `can't read the route: a stop has no "name"`)
	expectRefusal(t, strings.NewReplacer("07:00", "", "07:10", "").Replace(morning), `can't read the period: a run has no "name"`)
}

// Whatever plan prints, a shared name has to come out as if its place had been typed in by hand. Each
// value in the samples is spoiled in turn, so this reaches any message that one of them can cause.
func TestEveryMessageTellsSharedNamesApart(t *testing.T) {
	var shared, typed []string
	for _, names := range [][]string{{"Choi Hung", "Ho Chung", "Sai Kung"}, {"07:10", "07:20"}} {
		for at, name := range names {
			shared = append(shared, name, "X") // The runs are counted apart from the stops.
			typed = append(typed, name, fmt.Sprintf("X (%d of %d)", at+1, len(names)))
		}
	}
	for _, input := range append(spoiled(saiKung), spoiled(morning)...) {
		got := allPrinted(strings.NewReplacer(shared...).Replace(input))
		if want := allPrinted(strings.NewReplacer(typed...).Replace(input)); got != want {
			t.Errorf("got %q, want %q", got, want)
		}
	}
}

// spoiled returns the sample, and copies in which one number or one list of them has been changed.
func spoiled(sample string) []string {
	inputs := []string{sample}
	for pattern, values := range map[string][]string{
		`[\[ ](\d+)`:    {"null", "-1", "1", "99"},
		`(\[[\d, ]+\])`: {"null", "[]"},
	} {
		for _, match := range regexp.MustCompile(pattern).FindAllStringSubmatchIndex(sample, -1) {
			for _, value := range values {
				inputs = append(inputs, sample[:match[2]]+value+sample[match[3]:])
			}
		}
	}
	return inputs
}

func TestChineseNamesAreReadOnlyAsUTF8(t *testing.T) {
	const island = `{"seats": 19, "stops": [
		{"name": "中環", "on": 5, "off": 0, "survey": [0, 1, 1]},
		{"name": "灣仔", "on": 2, "off": 3, "survey": [0, 0, 1]},
		{"name": "北角", "on": 0, "off": 4, "survey": [0, 0, 0]}]}`
	want := outcome{stdout: "From  To  Riders\n中環    灣仔  3\n中環    北角  2\n灣仔    北角  2\n"}
	expectOutcome(t, island, want)

	big5 := strings.NewReplacer("中環", "\xa4\xa4\xc0\xf4", "灣仔", "\xc6\x57\xa5\x4a", "北角", "\xa5\x5f\xa8\xa4")
	expectRefusal(t, big5.Replace(island), "can't read the input: it isn't UTF-8")
}

func TestANameWithATabOrANewlineIsRefused(t *testing.T) {
	expectRefusal(t, strings.Replace(saiKung, "Ho Chung", `A\tx`, 1), `can't read the route: the name "A\tx" has a control character`)
	expectRefusal(t, strings.Replace(morning, "07:00", `07:00\nMon`, 1), `can't read the period: the name "07:00\nMon" has a control character`)
}

func TestBytesThatAreNotUTF8AreRefusedAnywhere(t *testing.T) {
	for _, sample := range []string{saiKung, morning} {
		for at := 0; at <= len(sample); at++ {
			// These are UTF-16's mark, a character that's cut off, an overlong one and a surrogate.
			for _, bad := range []string{"\xff\xfe", "\xe4\xb8", "\xc0\xaf", "\xed\xa0\x80"} {
				if got := allPrinted(sample[:at] + bad + sample[at:]); got != refused+"can't read the input: it isn't UTF-8" {
					t.Errorf("with %q at byte %d, got %q", bad, at, got)
				}
			}
		}
	}
}

// A stop of a single run, a stop of a period and a run, each of which plan prints.
var printedNames = []struct{ sample, name, kind string }{
	{saiKung, "Ho Chung", "route"}, {morning, "Ho Chung", "period"}, {morning, "07:10", "period"},
}

func TestANameIsPrintedAsGivenUnlessItHasAControlCharacter(t *testing.T) {
	characters := []rune("邨\u3000\u200d\ufffd𨋢")
	for character := rune(0); character < 0x100; character++ {
		characters = append(characters, character)
	}
	for _, test := range printedNames {
		for _, character := range characters {
			name := "A" + string(character) + "x"
			quoted, err := json.Marshal(name)
			if err != nil {
				t.Fatal(err)
			}
			got := allPrinted(strings.Replace(test.sample, `"`+test.name+`"`, string(quoted), 1))
			isRight := strings.Contains(got, name) && strings.Contains(got, "Riders")
			if character < 0x20 || (0x7f <= character && character < 0xa0) {
				isRight = got == refused+fmt.Sprintf("can't read the %s: the name %q has a control character", test.kind, name)
			}
			if !isRight {
				t.Errorf("with the name %q, got %q", name, got)
			}
		}
	}
}

func TestNoOtherRefusalPrintsAControlCharacter(t *testing.T) {
	for _, test := range printedNames {
		for _, input := range spoiled(strings.Replace(test.sample, test.name, `A\nx`, 1)) {
			if got := allPrinted(input); strings.Contains(got, "\n") {
				t.Errorf("got %q", got)
			}
		}
	}
}
