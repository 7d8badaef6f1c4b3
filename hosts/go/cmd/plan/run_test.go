package main

import (
	"strings"
	"testing"
)

func TestTheSampleRoute(t *testing.T) {
	want := `From            To              Riders
Choi Hung       Tseng Lan Shue  2
Choi Hung       Ho Chung        2
Choi Hung       Pak Sha Wan     3
Choi Hung       Sai Kung        10
Tseng Lan Shue  Ho Chung        1
Tseng Lan Shue  Sai Kung        2
Ho Chung        Pak Sha Wan     2
Ho Chung        Sai Kung        2
Pak Sha Wan     Sai Kung        2
`
	expectOutcome(t, saiKung, outcome{stdout: want})
}

func TestRefusalsUseTheStopsNames(t *testing.T) {
	for _, test := range []struct{ old, new, want string }{
		{`"seats": 19`, `"seats": 18`, "at Ho Chung, the bus leaves with more riders than seats"},
		{`"off": 2,`, `"off": 18,`, "at Tseng Lan Shue, more riders get off than were aboard"},
		{`"off": 16`, `"off": 15`, "at Sai Kung, riders are still aboard at the end of the route"},
		{`0, 6]`, `0, -6]`, "the survey's weight from Pak Sha Wan to Sai Kung is negative"},
		{`0, 6]`, `6]`, "at Pak Sha Wan, the survey needs 5 weights"},
		{`"seats"`, `"seat"`, `can't read the route: json: unknown field "seat"`},
	} {
		expectRefusal(t, strings.Replace(saiKung, test.old, test.new, 1), test.want)
	}
}

func TestOnlyWhiteSpaceMayFollowTheRoute(t *testing.T) {
	for cut := range saiKung {
		for _, rest := range []string{saiKung[:cut], saiKung[cut:]} {
			want := refused + "can't read the route: more input follows it"
			if strings.TrimSpace(rest) == "" {
				want = allPrinted(saiKung)
			}
			if got := allPrinted(saiKung + rest); got != want {
				t.Fatalf("with %q after the route, got %q", rest, got)
			}
		}
	}
}

func TestALostCountIsNotTakenForZero(t *testing.T) {
	// Two riders got on at B and two got off, so the counts still add up without that stop's.
	input := `{"seats": 19, "stops": [
		{"name": "A", "on": 5, "off": 0, "survey": [0, 1, 1]},
		{"name": "B", "on": null, "off": null, "survey": [0, 0, 1]},
		{"name": "C", "on": 0, "off": 5, "survey": [0, 0, 0]}]}`
	expectRefusal(t, input, `can't read the route: at B, "on" is missing`)
}
