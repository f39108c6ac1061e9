# Notes

## Open questions
None.

## Rules that must always hold
A species is *ordinary* if it isn't sensitive. A place *shows* its sensitive species for a period
exactly when at least two of its sites each have a sighting of an ordinary species in that period.
The same goes for a season, taking all of its years together.

1. Every species that was seen at the place in the period is on my checklist, once, and nothing else
   is, apart from what rule 3 hides.
2. Each species comes with its earliest sighting at that place in that period.
3. If fewer than two of a place's sites had ordinary birds in a period, its checklist (probes
   included), count and first dates are as if no sensitive species had ever been seen. So a site's
   answers always are.
4. A wider list never points to the sighting of a sensitive species, and a season's never gives its
   year.
5. A bird is called new exactly when it's on the first list and not on the second, and is either
   ordinary or the place shows its sensitive species for both sides. Either side may be a period or
   a season.
6. A period's checklist takes at most two probes for each species on it, however many sightings
   there were. Deciding whether to withhold, for a period or a season, doesn't go through its
   sightings or the place's sites.
7. The notes of where each species last appeared aren't kept. Their shape takes a few bits for each
   sighting.
8. Moving a sensitive sighting from one of a place's sites to another never changes that place's
   answers.
9. A season's list has every species that the place shows on its days, once, and nothing else. Each
   has the sighting that's earliest in the season by month and day, then by year, and then by id.
10. If fewer than two of a place's sites had ordinary birds in a season, its answers (probes
    included) are as if no sensitive species had ever been seen. Moving a sensitive sighting to the
    same day in another of the season's years never changes that season's entries.
11. Over every year, a season's list takes at most two probes for each species on it, or four over
    New Year. With chosen years, it takes at most two for each species, times the number of years.
12. A program that doesn't ask for seasons pays no time or memory for them, and can't get a wrong
    answer about one. Asking takes at most three times the time and room, at ten million sightings.
13. An ordinary bird's table of arrivals has one line for each of the season's years in which it was
    seen at the place on the season's days, oldest first, and no others. Each line is its earliest
    sighting there in that year's season, and then the one with the lowest id.
14. A bird that isn't on a season's list has an empty table. An ordinary one that's on it has the
    entry of the line that's earliest in the season, or the oldest of those that tie.
15. A sensitive bird's table is empty, even for years when two sites reported, and no table depends
    on any sensitive sighting.
16. A table costs about a checklist for each year from the place's first ordinary record to its
    last, however many sightings those had. Building takes no time or room for tables.
17. A bird that's called new was never seen at that place on the other side's days.
18. If the other side withholds sensitive species, the new birds' entries are as if none had ever
    been seen.
19. When a place withholds for a season, a question's work doesn't grow with the years between the
    withheld sightings and its other records.

## Other rules
- Two sites count as two even if they saw only the same species on the same day.
- A wider list that shows a sensitive species gives its exact first date, and no id.
- A bird is new if it was absent from the earlier period, whatever was seen in between.
- `new_since` may cost both periods' lists even if no bird is new, and `first_date` may cost one.
- The direct scans stay, within their caps, though they don't always pay. A long skip may cost a few
  more steps than a short one.
- A site that the index has never heard of has an empty checklist, just like one that has only had
  sensitive species. A region that wasn't declared is refused.
- Regions may overlap, and may name a site that has no sightings. One that's named twice counts
  once.
- `probes` is one for each species, and one for each run of rows that only repeat a species. A list
  that needs no search, because it's on a life list or within one day, reports that same number.
- Sightings' ids are only handed back, so nothing checks that they're unique.
- `new_since` accepts any two periods, even if they overlap or the "earlier" one is later.
- Over every year, a season over New Year includes the start of year 0, though that belongs to a
  year that can't be chosen, which a table calls -1. The one that starts in 9999 ends with the
  calendar.
- A season's count, or one species' earliest day in it, costs as much as its list.
- With chosen years, a season's probes may depend on which of those years had a sensitive bird that
  it shows.
- Where a season with chosen years shows sensitive species, its list takes a little time for each of
  those years in which the place has any record, even one of a sensitive bird outside the season.
