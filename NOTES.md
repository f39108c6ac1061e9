# Notes

## Rules that must always hold
A *list* is the checklist of a period or of a season. A species is *ordinary* if it isn't sensitive.
A place *shows* its sensitive species on some days exactly when at least two of its sites each have
a sighting of an ordinary species on those days, taking all of a season's years together. Otherwise
it *withholds* them, as a single site always does.

1. A list has every species that was seen at its place on its days, once, apart from those that are
   withheld, and nothing else. Each comes with its earliest sighting there. In a period that's by
   date, and in a season it's by day in the season and then by year. Ties go to the lowest id.
2. When a place withholds, its list (probes included), count and first dates are as if no sensitive
   species had ever been seen.
3. No answer points to the sighting of a sensitive species, and none about a season gives its year.
   So its table of arrivals is empty, even for years when two sites reported.
4. Moving a sensitive sighting from one of a place's sites to another never changes that place's
   answers. Moving it to the same day in another of a season's years never changes that season's
   entries. No table depends on it at all.
5. A bird is called new exactly when it's on the first list and not on the second, and is either
   ordinary or the place shows its sensitive species for both sides. Either side may be a period or
   a season. So a new bird was never seen at that place on the other side's days, and if that side
   withholds, the new birds' entries are as if no sensitive species had ever been seen.
6. An ordinary bird's table of arrivals has one line for each of the season's years in which it was
   seen at the place on the season's days, oldest first, and no others. Each line is its earliest
   sighting there in that year's season, and then the one with the lowest id. Its entry on the
   season's list is that of the line that's earliest in the season, or the oldest of those that tie.
   A bird that isn't on the list has an empty table.
7. A list takes at most two probes for each species on it, however many sightings there were. A
   season over every year may take four if it runs over New Year, and one with chosen years may take
   two for each of those years.
8. Deciding whether to withhold doesn't go through the sightings or the place's sites. When a place
   withholds for a season, a question's work doesn't grow with the years between the withheld
   sightings and its other records.
9. A table costs about a checklist for each year from the place's first ordinary record to its last,
   however many sightings those had. Building takes no time or room for tables.
10. The notes of where each species last appeared aren't kept. Their shape takes a few bits for each
    sighting.
11. A program that doesn't ask for seasons pays no time or memory for them, and can't get a wrong
    answer about one. Asking takes at most three times the time and room, at ten million sightings.

## Other rules
- Two sites count as two even if they saw only the same species on the same day.
- `new_since` accepts any two periods, even if they overlap or the "earlier" one is later. What was
  seen between them doesn't stop a bird from being new.
- A site that the index has never heard of has an empty list, just like one that has only had
  sensitive species.
- A region may name a site that has no sightings. A site that it names twice counts once.
- `probes` is one for each species, and one for each run of rows that only repeat a species. A list
  that needs no search, because it's on a life list or within one day, reports that same number.
- Sightings' ids are only handed back, so nothing checks that they're unique.
- Over every year, a season over New Year includes the start of year 0, though that belongs to a
  year that can't be chosen, which a table calls -1. The one that starts in 9999 ends with the
  calendar.
