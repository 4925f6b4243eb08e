// The Go side of written_times.stet. stet adds its types and a main function to this package.
//
// The date, the clock and the offset each go to time.Parse alone, and a zone's name never does.
// Given a name, time.Parse takes one that it doesn't know for universal time, looks up others in
// this machine's own zone, moves the clock for "GMT+3", and drops the offset from "+0200 UTC".
package main

import (
	"regexp"
	"slices"
	"strings"
	"time"
)

const clockShape = `\d\d?:\d\d(?::\d\d(?:\.\d+)?)?(?: ?[AP]M\b)?`

// A zone with no letters of its own is abbreviated by its offset, as Dubai's is by "+04".
const numericNameShape = `[+-]\d\d(?:\d\d)?`

var clockAlone = regexp.MustCompile(`^` + clockShape + `$`)

var shape = regexp.MustCompile(`^(?:(?P<weekday>MON|TUE|WED|THU|FRI|SAT|SUN),? )?` +
	`(?P<date>.+?)(?:T|,? )` +
	`(?P<clock>` + clockShape + `)` +
	`(?: ?(?P<base>UTC|GMT)?(?P<offset>[+-][\d:]+)` +
	`(?: (?P<numericName>` + numericNameShape + `|\(` + numericNameShape + `\)))?)?` +
	`(?: ?(?P<name>[A-Z]+|\([A-Z]+\)))?$`)

// No layout is like 03/10/2027, which is in March for some suppliers and in October for others.
var dateLayouts = []string{
	"2006-01-02", "2006/01/02",
	"2 Jan 2006", "2 January 2006", "2-Jan-2006", "2Jan2006",
	"Jan 2, 2006", "January 2, 2006", "Jan 2 2006", "January 2 2006",
}

var clockLayouts = []string{"15:04", "15:04:05", "3:04PM", "3:04:05PM"}

// time.Parse takes "0:30 PM" for 12:30, though its hour says that it's just after midnight.
var zeroHourPM = regexp.MustCompile(`^0+:.*PM$`)

// time.Parse drops the digits after the nanoseconds, so seconds are looked for in the text.
var hasSeconds = regexp.MustCompile(`:\d\d:.*[1-9]`)

// time.Parse allows 24 hours and 60 minutes, and so takes "-04:60" for "-05:00".
var offsetInRange = regexp.MustCompile(`^[+-]([01]\d|2[0-3])(:?[0-5]\d)?$`)

// The "+1" in "12:00+1" may mean the next day, as it does in our own report.
var dayMarker = regexp.MustCompile(`^[+-]\d$`)

var offsetLayouts = []string{"-07:00", "-0700", "-07"}

var universalNames = []string{"Z", "UT", "UTC", "GMT"}

func Parse(texts []string) []Reading {
	readings := make([]Reading, len(texts))
	for i, text := range texts {
		readings[i] = read(text)
	}
	return readings
}

func read(text string) Reading {
	text = strings.ToUpper(strings.Join(strings.Fields(text), " "))
	parts := shape.FindStringSubmatch(text)
	if parts == nil {
		return readClockAlone(text)
	}
	part := func(name string) string { return parts[shape.SubexpIndex(name)] }

	date, isDate := parseAny(dateLayouts, part("date"))
	timeOfDay, isClock := parseClock(part("clock"))
	zone, fault := parseZone(part("base"), part("offset"), part("numericName"), part("name"))
	weekday := part("weekday")

	// A time with several faults gets the reason of the first case that fits, so suppliers see
	// this order. "18:30:15-5" is in no known layout, but "18:30:15 -25:00" has seconds.
	switch {
	case !isDate || !isClock || fault == zoneUnclear:
		return ReadingFlawed{FlawUnknownLayout}
	case hasSeconds.MatchString(part("clock")):
		return ReadingFlawed{FlawHasSeconds}
	case weekday != "" && !strings.EqualFold(weekday, date.Format("Mon")):
		return ReadingFlawed{FlawWrongWeekday}
	case fault == zoneBadOffset:
		return ReadingFlawed{FlawUnknownLayout}
	case fault == zoneTwoOffsets:
		return ReadingFlawed{FlawTwoOffsets}
	}
	wall := int(date.Unix()/60) + timeOfDay
	return ReadingTime{Written{Wall: wall, Offset: zone.offset, Abbreviation: zone.abbreviation}}
}

func readClockAlone(text string) Reading {
	timeOfDay, isClock := parseClock(text)
	if !isClock || !clockAlone.MatchString(text) {
		return ReadingFlawed{FlawUnknownLayout}
	}
	if hasSeconds.MatchString(text) {
		return ReadingClockWithSeconds{}
	}
	return ReadingClock{timeOfDay}
}

// parseClock returns the minutes since midnight in a clock such as "19:05" or "7:05 PM".
func parseClock(text string) (minutes int, ok bool) {
	parsed, ok := parseAny(clockLayouts, strings.ReplaceAll(text, " ", ""))
	return parsed.Hour()*60 + parsed.Minute(), ok && !zeroHourPM.MatchString(text)
}

// writtenZone is what a time says about its zone. A part that it doesn't give is nil.
type writtenZone struct {
	offset       *int
	abbreviation *string
}

type zoneFault int

const (
	zoneSound      zoneFault = iota
	zoneUnclear              // The offset could be a day marker, or the number after it differs.
	zoneBadOffset            // The offset is out of range, or in no layout.
	zoneTwoOffsets           // It names universal time, and gives another offset.
)

// parseZone reads all that follows a clock, in the parts that shape finds. In "GMT+4 (+04) GST",
// those are "GMT", "+4", "(+04)" and "GST". Any of them may be empty.
func parseZone(base, offset, numericName, name string) (writtenZone, zoneFault) {
	var zone writtenZone
	if base == "" && dayMarker.MatchString(offset) {
		return zone, zoneUnclear
	}
	if numericName != "" && !isSameOffset(strings.Trim(numericName, "()"), offset) {
		return zone, zoneUnclear
	}
	if offset != "" {
		minutes, isOffset := parseOffset(offset)
		if !isOffset {
			return zone, zoneBadOffset
		}
		zone.offset = &minutes
	}
	if name := strings.Trim(name, "()"); slices.Contains(universalNames, name) {
		if zone.offset != nil && *zone.offset != 0 {
			return zone, zoneTwoOffsets
		}
		zone.offset = new(int)
	} else if name != "" {
		zone.abbreviation = &name
	}
	return zone, zoneSound
}

// parseOffset returns the minutes in an offset such as "-05:00" or "+3".
func parseOffset(text string) (minutes int, ok bool) {
	if len(text) == 2 || text[2] == ':' { // time.Parse needs two digits for the hours.
		text = text[:1] + "0" + text[1:]
	}
	parsed, ok := parseAny(offsetLayouts, text)
	_, seconds := parsed.Zone()
	return seconds / 60, ok && offsetInRange.MatchString(text)
}

func isSameOffset(a, b string) bool {
	aMinutes, isA := parseOffset(a)
	bMinutes, isB := parseOffset(b)
	return isA && isB && aMinutes == bMinutes
}

func parseAny(layouts []string, text string) (parsed time.Time, ok bool) {
	for _, layout := range layouts {
		if parsed, err := time.Parse(layout, text); err == nil {
			return parsed, true
		}
	}
	return time.Time{}, false
}
