# Notes

## Open questions
None.

## Rules that must always hold
A species is *ordinary* if it isn't sensitive. A place *shows* its sensitive species for a period
exactly when at least two of its sites each have a sighting of an ordinary species in that period.

1. Every species that was seen at the place in the period is on my checklist, once, and nothing else
   is, apart from what rule 3 hides.
2. Each species comes with its earliest sighting at that place in that period.
3. If fewer than two of a place's sites had ordinary birds in a period, its checklist (probes
   included), count and first dates are as if no sensitive species had ever been seen. So a site's
   answers always are.
4. A wider list never points to the sighting of a sensitive species.
5. A bird is called new exactly when it's on this period's checklist and not on the earlier one's.
6. A checklist takes at most two probes for each species on it, however many sightings there were.
   Deciding whether to withhold doesn't go through the period's sightings or the place's sites.
7. The notes of where each species last appeared aren't kept. Their shape takes a few bits for each
   sighting.
8. Moving a sensitive sighting from one of a place's sites to another never changes that place's
   answers.

## Other rules
- Two sites count as two even if they saw only the same species on the same day.
- A wider list that shows a sensitive species gives its exact first date, and no id.
- "New" means absent from the earlier period's list, whatever was seen in between. Each period is
  judged by itself, so a sensitive bird that was withheld in the earlier one can be new.
- `new_since` may cost both periods' lists even if no bird is new, and `first_date` may cost one.
- The direct scans stay, within their caps, though they don't always pay. A long skip may cost a few
  more steps than a short one.
- A site that the index has never heard of has an empty checklist, just like one that has only had
  sensitive species. A region that wasn't declared is refused.
- Regions may overlap, and may name a site that has no sightings. One that's named twice counts
  once.
- `probes` is one for each species, and one for each run of rows that only repeat a species. A list
  that needs no search, because it's on a life list or within one day, reports that same number.
- Sightings' ids are only handed back, so nothing checks that they're unique.
- `new_since` accepts any two periods, even if they overlap or the "earlier" one is later.
