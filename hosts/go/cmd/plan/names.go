package main

import (
	"fmt"
	"strings"
	"unicode"
)

// checkAndLabelNames makes the items' names fit to print, or refuses one. It's called as soon as the
// input is decoded, so that nothing can print a name before that.
func checkAndLabelNames[Item any](items []Item, nameOf func(*Item) *string) error {
	names := make([]*string, len(items))
	for at := range items {
		names[at] = nameOf(&items[at])
		if err := checkName(*names[at]); err != nil {
			return err
		}
	}
	labelSharedNames(names)
	return nil
}

// checkName refuses a name that would shift or split a line.
func checkName(name string) error {
	if strings.ContainsFunc(name, unicode.IsControl) {
		return fmt.Errorf("the name %q has a control character", name)
	}
	return nil
}

// labelSharedNames gives each name that's shared its place among them, as in "Market (2 of 2)".
func labelSharedNames(names []*string) {
	sharers := map[string][]*string{}
	for _, name := range names {
		// A missing name has to stay empty, to be refused.
		if *name != "" {
			sharers[*name] = append(sharers[*name], name)
		}
	}
	for shared, same := range sharers {
		if len(same) > 1 {
			for place, name := range same {
				*name = fmt.Sprintf("%s (%d of %d)", shared, place+1, len(same))
			}
		}
	}
}
