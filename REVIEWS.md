# Reviews

## 2027-01-07, of commit 8674bda
**No bug found.**

### What I tried
All of it was from a separate program that imports the package.
- Every kind of question, against a plain model of my own, on 20,000 small forums and about 1,100
  of up to 600,000 sightings. They had sizes at the edges of words, chunks and timelines, 16,384 and
  16,385 species, ids of every width, many ties, rising and falling runs of species, empty and
  overlapping regions, 29 February, and both ends of the calendar. Nothing differed or panicked.
- On the same forums, that probes don't change when withheld sightings are removed, or when
  sensitive ones move among the sites of everywhere. They didn't.
- Six awkward forums, at 30,000 and 3 million sightings. Time followed the species found, and for
  chosen years or a table, the years too. A table of 8,214 lines took 2 to 6 ms.
- Rule 12, on 15 kinds of forum with ten million sightings. An almanac took at most 1.9 times an
  index's time, and twice its room.
- Eight tasks that ask, or build and ask, at once, and the same on one core. The answers agreed.
- slow/importers.sh, which passes.

### For the owner to decide
README.md or NOTES.md names each of these gaps, so none is a bug. I saw each, and each could hurt.
The harrier is sensitive, and the region is the marsh and the wood. Dates are in 2026, unless a
year is given.

1. **A sensitive bird's site can be worked out from the package's own answers.** The marsh has a
   harrier and a robin on 6 May, the wood a robin on 20 May, and the hill a robin on 21 May.
   - The region's May lists the harrier, and the May of a second region, the wood and the hill,
     doesn't. That proves that it was at the marsh. Should overlapping regions show such birds?
   - The region's May gives the harrier's date, 6 May, though the list for that day alone withholds
     it. The same list has the id of the marsh's robin on that day, and no other site reported then.
     Should a wider list give the exact date?
2. **Any report from a second site unlocks the bird, however old or false.** With only the marsh's
   two sightings, the harrier is withheld. Add a robin in the wood on 6 May 1900, and the region's
   Mays list the harrier. The period 1900 to 2026 then gives its full date, though the marsh is the
   only site to have reported in 126 years. Should the second site have to be near in time?
3. **A season's hidden year can be found.** With the sightings of 1, the harrier is in the Mays of
   2026 to 2026, and not those of 0 to 2025. Fixing the years that members may choose isn't enough
   if they see `probes`. With robins at the marsh on 1 May 2025 and in the wood on 2 and 9 May 2025,
   the Mays of 2025 to 2026 take 4 probes if the harrier came on 6 May 2025, and 3 if in 2026.
4. **A bird that was there last year can be called new.** The marsh has a harrier and a robin on 6
   May of both 2025 and 2026, and the wood a robin on 9 May 2026. `new_since` says that the harrier
   is new to the region in May 2026. Nothing warns the member that it may not be.
5. **A listed sensitive bird has an empty table of arrivals,** where the ticket says that the table
   agrees with the list. With the sightings of 1, the region's Mays list the harrier, and its table
   is empty, just like that of a bird that never came. This is the open question in NOTES.md.
