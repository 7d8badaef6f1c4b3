package main

import "fmt"

// labelNames gives each item that shares its name its place among them, as in "Market (2 of 2)".
// It's called as soon as the input is decoded, so that nothing can print a name without its place.
func labelNames[Item any](items []Item, nameOf func(*Item) *string) {
	sharers := map[string][]*string{}
	for at := range items {
		// A missing name has to stay empty, to be refused.
		if name := nameOf(&items[at]); *name != "" {
			sharers[*name] = append(sharers[*name], name)
		}
	}
	for shared, names := range sharers {
		if len(names) > 1 {
			for place, name := range names {
				*name = fmt.Sprintf("%s (%d of %d)", shared, place+1, len(names))
			}
		}
	}
}
