package main

import (
	"bytes"
	"encoding/json"
	"errors"
	"fmt"
	"io"
	"strings"
)

// decodeAll reads one JSON value, and refuses an unknown field, one that's given twice, or anything
// after the value.
func decodeAll(input []byte, value any) error {
	// The decoder says what's wrong with any input that isn't valid.
	if json.Valid(input) {
		if err := checkNoFieldRepeats(input); err != nil {
			return err
		}
	}
	decoder := json.NewDecoder(bytes.NewReader(input))
	decoder.DisallowUnknownFields()
	if err := decoder.Decode(value); err != nil {
		return err
	}
	if _, err := decoder.Token(); err != io.EOF {
		return errors.New("more input follows it")
	}
	return nil
}

// checkNoFieldRepeats returns an error for the first field that an object gives twice. The input has
// to be valid JSON, so that a colon always follows a field's name. It scans the bytes itself because
// Decoder.Token would parse every count a second time, and slowly.
func checkNoFieldRepeats(input []byte) error {
	var objects []map[string]string // For each one that's still open, how its fields were spelled.
	var quoted []byte               // The latest string.
	for at := 0; at < len(input); at++ {
		switch input[at] {
		case '{':
			objects = append(objects, map[string]string{})
		case '}':
			objects = objects[:len(objects)-1]
		case '"':
			quoted = leadingString(input[at:])
			at += len(quoted) - 1
		case ':':
			var field string
			if err := json.Unmarshal(quoted, &field); err != nil {
				return err
			}
			if err := addField(objects[len(objects)-1], field); err != nil {
				return err
			}
		}
	}
	return nil
}

// leadingString returns the JSON string that the input begins with, and its quotes.
func leadingString(input []byte) []byte {
	end := 1
	for ; input[end] != '"'; end++ {
		if input[end] == '\\' {
			end++
		}
	}
	return input[:end+1]
}

func addField(spellings map[string]string, field string) error {
	// The decoder ignores case by Unicode's rules, so even "runſ" is read as "runs".
	key := strings.ToLower(strings.ToUpper(field))
	first, isGiven := spellings[key]
	switch {
	case !isGiven:
		spellings[key] = field
		return nil
	case first == field:
		return fmt.Errorf("%q is given twice", first)
	}
	return fmt.Errorf("%q is given twice, the second time as %q", first, field)
}
