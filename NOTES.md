# Notes

## Open questions
- **Where may a sensitive species appear?** SPEC.md bars it from a single site's list and count, and
  also wants every species listed. So it appears for a region or for everywhere, with its first
  date, but without the sighting's id, which would lead to the site.
- **Is that enough to hide its site?** Not from someone who compares lists. Two regions that differ
  by one site give that site away, and so does a day on which only one site sent in sightings. The
  caller chooses the regions, and can leave a species out of the input to hide it altogether. Should
  the package withhold more?
- **Should a site with only sensitive sightings make its region a wider place?** Here it does, and
  that can give the site away. Take a region of a marsh, which has robins, and a nest site, which
  has no ordinary birds. The region lists a harrier only if a sensitive bird was seen at the nest,
  since otherwise it counts as a single site. Counting just the sites that have ordinary birds would
  stop that, but would drop the harrier from this region's list. One ordinary sighting from any year
  also counts, so a region's list may in effect be one site's for the period that's asked about.
- **What's "new since an earlier period"?** Here it's a species that was seen at the place in the
  period, and wasn't seen there in the earlier one. What was seen between the two doesn't count.
- **Which species are "found" by a question that isn't a checklist?** Here it's those on the
  checklists that it stands for. So `new_since` takes both periods' probes even if no bird is new,
  and `first_date` may cost as much as the whole list. Work in proportion to just the new birds
  would need more than the shape to be kept.

## Rules that must always hold
1. Every species that was seen at the place in the period is on my checklist, once, and nothing else
   is, apart from what rule 3 hides.
2. Each species comes with its earliest sighting at that place in that period.
3. A site's answers are the same as if no sensitive species had ever been seen there.
4. A wider list never points to the sighting of a sensitive species.
5. A bird is called new exactly when it's on this period's checklist and not on the earlier one's.
6. A checklist takes at most two probes for each species on it, however many sightings there were.
7. The notes of where each species last appeared aren't kept. Their shape takes a few bits for each
   sighting.

## Other rules
- A region, or everywhere, counts as a single site if fewer than two of its sites have any sightings
  in the index. That goes by all dates, and not by the period that's asked about.
- A site that the index has never heard of has an empty checklist, just like one that has only had
  sensitive species. A region that wasn't declared is refused.
- Regions may overlap, and may name a site twice or name one that has no sightings.
- `probes` is one for each species, and one for each run of rows that only repeat a species. A list
  that needs no search, because it's on a life list or within one day, reports that same number.
- Sightings' ids are only handed back, so nothing checks that they're unique.
- `new_since` accepts any two periods, even if they overlap or the "earlier" one is later.
