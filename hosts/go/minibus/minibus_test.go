package minibus

import (
	"reflect"
	"testing"
)

var impossibleCounts = map[string]struct {
	counts Counts
	want   error
}{
	"negative count": {Counts{[]int64{3, -1, 0}, []int64{0, 0, 2}, 19}, &CountsError{1, NegativeCount}},
	"negative load":  {Counts{[]int64{2, 0, 5, 0}, []int64{0, 1, 2, 4}, 19}, &CountsError{2, NegativeLoad}},
	"overfull":       {Counts{[]int64{17, 9, 0}, []int64{0, 0, 26}, 16}, &CountsError{0, Overfull}},
	"left aboard":    {Counts{[]int64{3, 0}, []int64{0, 2}, 19}, &CountsError{1, LeftAboard}},
	"uneven counts":  {Counts{[]int64{3, 0}, []int64{0}, 19}, ErrWrongSize},
}

func TestCheckAcceptsPossibleCounts(t *testing.T) {
	for _, counts := range []Counts{{}, {[]int64{19, 19, 0}, []int64{0, 19, 19}, 19}} {
		if err := Check(counts); err != nil {
			t.Errorf("%v: %v", counts, err)
		}
	}
}

func TestCheckNamesTheFirstBadStop(t *testing.T) {
	for name, test := range impossibleCounts {
		if err := Check(test.counts); !reflect.DeepEqual(err, test.want) {
			t.Errorf("%s: got %v, want %v", name, err, test.want)
		}
	}
}
