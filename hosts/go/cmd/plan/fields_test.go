package main

import (
	"fmt"
	"regexp"
	"strings"
	"testing"
)

func TestAFieldGivenTwiceIsRefused(t *testing.T) {
	const monday = `{
		"stops": [{"name": "A", "survey": [0, 1]}, {"name": "B", "survey": [0, 0]}],
		"runs": [{"name": "Mon", "seats": 19, "on": [5, 0], "off": [0, 5]}],`
	const tuesday = `[{"name": "Tue", "seats": 19, "on": [2, 0], "off": [0, 2]}]}`
	twice := func(input, field string) string { return strings.Replace(input, field, field+", "+field, 1) }
	for _, test := range []struct{ input, want string }{
		{monday + `"runs": ` + tuesday, `period: "runs" is given twice`},
		{monday + `"Runs": ` + tuesday, `period: "runs" is given twice, the second time as "Runs"`},
		{monday + `"runs": [{"name": "Tue"}]}`, `period: "runs" is given twice`},
		{twice(morning, `"on": [3, 2, 0]`), `period: "on" is given twice`},
		{twice(saiKung, `"seats": 19`), `route: "seats" is given twice`},
	} {
		expectRefusal(t, test.input, "can't read the "+test.want)
	}
}

// Each field of each sample is repeated in turn, so this covers any that's added to them. The extra
// one goes first in its object, where the decoder would overwrite it.
func TestNoFieldOverwritesAnother(t *testing.T) {
	for _, sample := range []string{saiKung, morning, fares} {
		var objects []int // Where each object that's still open begins.
		for _, match := range regexp.MustCompile(`[{}]|"(\w+)":`).FindAllStringSubmatchIndex(sample, -1) {
			switch sample[match[0]] {
			case '{':
				objects = append(objects, match[1])
			case '}':
				objects = objects[:len(objects)-1]
			default:
				field, start := sample[match[2]:match[3]], objects[len(objects)-1]
				for _, spelling := range spellingsOf(field) {
					input := sample[:start] + `"` + spelling + `" : null, ` + sample[start:]
					got := allPrinted(input)
					if !strings.HasPrefix(got, refused) || !strings.Contains(got, "twice") || !strings.Contains(got, `"`+field+`"`) {
						t.Errorf("with %s before %s at byte %d, got %q", spelling, field, start, got)
					}
				}
			}
		}
	}
}

// The decoder reads all of these as the same field.
func spellingsOf(field string) []string {
	escaped := fmt.Sprintf(`\u%04x%s`, field[0], field[1:])
	return []string{field, strings.ToUpper(field), strings.ReplaceAll(field, "s", "ſ"), escaped}
}

func TestANameIsNeverTakenForAField(t *testing.T) {
	for _, name := range []string{`name`, `on`, `{`, `}}`, `"on": 1, "on": 2`, `x\`, `\":`} {
		got := runCommand(t, strings.Replace(morning, `"07:20"`, fmt.Sprintf("%q", name), 1))
		if got.code != 0 || !strings.Contains(got.stderr, "run "+name+" was set aside") {
			t.Errorf("with a run named %s, got %#v", name, got)
		}
	}
}

func TestAFieldMayBeInAnyCase(t *testing.T) {
	shouted := strings.NewReplacer(`"runs"`, `"Runs"`, `"on"`, `"ON"`).Replace(morning)
	expectOutcome(t, shouted, runCommand(t, morning))
}

func TestAPeriodsStopHasNoCountsNotEvenNullOnes(t *testing.T) {
	input := strings.Replace(morning, `"Ho Chung",`, `"Ho Chung", "on": null,`, 1)
	expectRefusal(t, input, `can't read the period: json: unknown field "on"`)
}

// The decoder's messages name the Go types, so renaming or embedding one would reword them.
func TestAValueOfTheWrongTypeIsRefusedInTheDecodersWords(t *testing.T) {
	const wrong = "json: cannot unmarshal number into Go struct field "
	for input, want := range map[string]string{
		`{"stops": [1]}`:                       "route: " + wrong + "route.Stops of type main.stop",
		`{"stops": [{"name": 1}]}`:             "route: " + wrong + "stop.Stops.Name of type string",
		`{"runs": [1]}`:                        "period: " + wrong + "period.Runs of type main.periodRun",
		`{"runs": [], "stops": [{"name": 1}]}`: "period: " + wrong + "periodStop.Stops.Name of type string",
	} {
		expectRefusal(t, input, "can't read the "+want)
	}
}
