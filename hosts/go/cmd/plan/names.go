package main

import (
	"fmt"
	"strings"
	"unicode"
)

// labelNames gives each item that shares its name its place among them, as in "Market (2 of 2)".
// It refuses a name that would shift or split a line. It's called as soon as the input is decoded,
// so that nothing can print a name before that.
func labelNames[Item any](items []Item, nameOf func(*Item) *string) error {
	sharers := map[string][]*string{}
	for at := range items {
		name := nameOf(&items[at])
		if strings.ContainsFunc(*name, unicode.IsControl) {
			return fmt.Errorf("the name %q has a control character", *name)
		}
		// A missing name has to stay empty, to be refused.
		if *name != "" {
			sharers[*name] = append(sharers[*name], name)
		}
	}
	for shared, names := range sharers {
		if len(names) > 1 {
			for place, name := range names {
				*name = fmt.Sprintf("%s (%d of %d)", shared, place+1, len(names))
			}
		}
	}
	return nil
}
