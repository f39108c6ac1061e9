# Reviews

## 2027-01-07, of commit 8674bda
**No bug found.**

### What I tried
All of it was from a separate program that imports the package.
- Every kind of question, against a plain model of my own, on 20,000 small forums and about 1,100
  of up to 600,000 sightings. They had sizes at the edges of words, chunks and timelines, 16,384 and
  16,385 species, ids of every width, many ties, rising and falling runs of species, empty and
  overlapping regions, 29 February, and both ends of the calendar. Nothing differed or panicked.
- On the same forums, that probes don't change when withheld sightings are removed, or when
  sensitive ones move among the sites of everywhere. They didn't.
- Six awkward forums, at 30,000 and 3 million sightings. Time followed the species found, and for
  chosen years or a table, the years too. A table of 8,214 lines took 2 to 6 ms.
- Rule 12, on 15 kinds of forum with ten million sightings. An almanac took at most 1.9 times an
  index's time, and twice its room.
- Eight tasks that ask, or build and ask, at once, and the same on one core. The answers agreed.
- slow/importers.sh, which passes.

### For the owner to decide
README.md or NOTES.md names each of these gaps, so none is a bug. I saw each, and each could hurt.
The harrier is sensitive, and the region is the marsh and the wood. Dates are in 2026, unless a
year is given.

1. **A sensitive bird's site can be worked out from the package's own answers.** The marsh has a
   harrier and a robin on 6 May, the wood a robin on 20 May, and the hill a robin on 21 May.
   - The region's May lists the harrier, and the May of a second region, the wood and the hill,
     doesn't. That proves that it was at the marsh. Should overlapping regions show such birds?
   - The region's May gives the harrier's date, 6 May, though the list for that day alone withholds
     it. The same list has the id of the marsh's robin on that day, and no other site reported then.
     Should a wider list give the exact date?
2. **Any report from a second site unlocks the bird, however old or false.** With only the marsh's
   two sightings, the harrier is withheld. Add a robin in the wood on 6 May 1900, and the region's
   Mays list the harrier. The period 1900 to 2026 then gives its full date, though the marsh is the
   only site to have reported in 126 years. Should the second site have to be near in time?
3. **A season's hidden year can be found.** With the sightings of 1, the harrier is in the Mays of
   2026 to 2026, and not those of 0 to 2025. Fixing the years that members may choose isn't enough
   if they see `probes`. With robins at the marsh on 1 May 2025 and in the wood on 2 and 9 May 2025,
   the Mays of 2025 to 2026 take 4 probes if the harrier came on 6 May 2025, and 3 if in 2026.
4. **A bird that was there last year can be called new.** The marsh has a harrier and a robin on 6
   May of both 2025 and 2026, and the wood a robin on 9 May 2026. `new_since` says that the harrier
   is new to the region in May 2026. Nothing warns the member that it may not be.
5. **A listed sensitive bird has an empty table of arrivals,** where the ticket says that the table
   agrees with the list. With the sightings of 1, the region's Mays list the harrier, and its table
   is empty, just like that of a bird that never came. This is the open question in NOTES.md.

## 2027-01-07, of commit 6859656
**No bug found.** This review looked where the one above didn't.

### What I tried
- Other builds. One program compared every kind of question with a plain model of my own, as a
  development build, a plain one, one without AVX-512 and an importer's release (5,000 small forums,
  and 120 of up to 225,000 sightings), and as JavaScript and Wasm (1,000 and 15). All agreed with
  the model, and gave the same total of probes. ARM couldn't be built here.
- Other importers. I released programs that use just `count`, `first_date`, `arrivals`, `footprint`
  or `Period`, one with a claim of its own about probes, a package, and a server. All passed, as did
  an importer's `stet prove deps` and the package's own `stet release`.
- That server, with 16 callers asking and building at once, and some hanging up. All 1,000 answers
  were right.
- Builds that are interrupted. One in a canceled task gave the usual answer, and so did the build
  after each of 23 that a limit on CPU or memory had stopped part way.
- 300 rebuilds in a row, of a million sightings. The peak was 135 MB, against 107 MB for ten.
- Ten million sightings with up to a million regions, or two million sites. The slowest build took
  8 s, and rule 12 held. README.md's 60 bytes a sighting is for its own forum only: with 200 regions
  that each have half of the sites, the peak is 230.
- README.md's figures for 100 million sightings and for seasons, and the demo. They hold, within
  about a quarter. The worst forum that I made for `count`'s direct scan took 4.6 times its list.

### For the owner to decide
These follow the five above, which are still open. README.md warns that no rule stops every
inference, so none is a bug, but it doesn't mention the ids in 6. The harrier is sensitive.

6. **A gap in the ids points to a sensitive bird's site,** if a forum numbers its sightings as they
   come in. On 6 May, the marsh sends a robin, a harrier and a wren (ids 1 to 3), and the wood a
   robin and a wren (4 and 5). Everywhere's list for that day has the harrier, with no id. The
   marsh's has ids 1 and 3, and the wood's 4 and 5, so the missing one came in with the marsh's.
   Should README.md tell callers to use random ids, or to keep them from members?
7. **A bird that stays gives its site away, even where many sites report each day.** This widens 1,
   and needs no regions. From April to June, each of 200 sites has a robin on a random third of the
   days, and one has a harrier on half of its days. Ask everywhere's `first_date` for the harrier,
   keep the sites whose `count` for that day isn't 0, and ask again from the next day. That left just
   the right site in 100 forums of 100, after six dates on average. So asking for more than two sites
   wouldn't cure it. Should a wider list give only the month, or members choose only whole months?
8. **A call's time shows that a bird was withheld, and about when.** The marsh has a robin on 6 May
   2026, and the wood one on 6 June. Their region's Mays of 1900 to 2026 take 0.15 µs. With a harrier
   at the marsh on 6 May 2016 they take 0.5 µs, and with one in 1996, 1.1 µs. The list has one entry
   and one probe each time. It needs a bird from outside the years of the place's other records, and
   very fine timing, so it matters least.
