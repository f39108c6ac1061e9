# Design
This page is for someone who will change the package. README.md says how to use it, and NOTES.md has
the rules that a change must keep.

## Where things are
- checklists.stet and seasons.stet have the public calls and their claims. The claims' words are
  defined in index/given.stet and index/given_seasons.stet, which share no code with the index.
- index/ builds and searches the index, and succinct/ has the compact structures that it's made of.
  The longer lemmas are in their proofs/ folders. Nothing that's `spec`, `proof` or `ProofOnly` is
  compiled.
- tests/ has the tests of the public calls, and test/ has scripts that time them or try large
  forums. They share the helpers in tests/birds.stet and tests/timing.stet.
- proofs/found/ is kept by `stet prove`, for proofs that took a long search. A generic function can
  have several files there, since it's proved again for each use and for other programs.

After any change to the code or its proofs, run slow/importers.sh as well as .ci/run. An importer
proves the claims again without proofs/found/, so its release can fail where the package's passes.

## How it works
Each place's sightings are sorted by date, and only one *row* is kept for a species on a day. Each
row is noted with where its species last appeared, so the smallest note in a stretch is at a first
appearance. A *probe* looks at that row, and the search goes on to its left and right until it meets
species that it has already found (index/search.stet). The notes aren't kept, just their shape
(succinct/range_min.stet). That's written in the order of the search, so the row after a find is
simply the next. Skipping the rows after a wasted probe takes one step for up to about 30 rows, and
one or two more each time that the distance grows 16 times. Apart from its probes, a query makes two
short searches for its days, and with up to 16,384 species it clears a byte for each.

Everywhere and each region also have a *rota*, which has the runs of days on which one site after
another had ordinary birds (index/rota.stet). One more short search of that says whether a period
has two such sites. If it has just one, the answer comes from that site's own rows, which never had
the sensitive species. index/place_numbers.stet says how the places are numbered, and
index/baseline.stet has the rule for new birds.

There are three shortcuts, which don't change any answer.
- A place with at least four rows for each species keeps its *life list*, which is each species'
  first row ever. That answers any period that starts with the place's records, or before them.
- A stretch within one day repeats no species.
- `count` and `first_date` read a short stretch's species directly. They give up and search after
  about 48 rows for each species that's been counted, or 16,384 rows for a date. That doesn't always
  pay. A date can take 5 µs where its list of a few birds takes 0.3, and among 16,000 species a
  count can take four times as long as its list.

An almanac also has each place's rows *folded* onto one year, with one row for a species on a day of
the year, which leads to its earliest year's row (index/folding.stet). Those get the same shape and
the same search, and the rotas are folded too. A season is then one run of folded days, or two over
New Year, or with chosen years one run of unfolded days for each (index/windows.stet). Its list has
the earliest of what those runs' searches find, and jumps over years that have no rows
(index/history.stet). A table of arrivals searches one run of unfolded days for each year, and keeps
the one species' row, so nothing is built for it. A table, and the decision to withhold, only go
through the years that the place's rota spans, which no sensitive bird can stretch.

## Speed
These times are for made-up sightings of 600 species at 2,000 sites in 20 regions, over 30 years.
The build uses four cores, and takes about three times as long on one. A query uses one. Times on
this kind of shared machine vary by a quarter or more.

Indexing ten million sightings takes 0.35 s, and 200,000 mixed questions then take 1.1 s. The
program peaks at 650 MB, of which 380 MB is its own list of sightings and 130 MB is the index.
That's bench/load.stet. bench/unusual.stet times forums of other kinds, and this table is from
`stet build bench/main.stet -o tmp/bench && tmp/bench 10000000`.

| Sightings | Build | Rows | Shape, per row | The rest, per row | A site's year | Everywhere, a year | Everywhere, 30 years |
|-|-|-|-|-|-|-|-|
| 100,000 | 0.01 s | 273,000 | 3.3 bits | 76 bits | 20 species, 2 µs | 255 species, 9 µs | 539 species, 2 µs |
| 10 million | 0.35 s | 14.7 million | 3.3 bits | 67 bits | 193 species, 11 µs | 580 species, 25 µs | 600 species, 3 µs |
| 100 million | 2.6 s | 83.5 million | 3.3 bits | 66 bits | 349 species, 21 µs | 598 species, 18 µs | 600 species, 2 µs |

A sighting can have a row for its site, for each of its regions and for everywhere, so the memory
that a build needs depends on how much the regions overlap. In this forum each site is in one
region, and building peaks at about 60 bytes for each sighting, including the caller's list of them.
With 200 regions that each have half of the sites, the peak was 230. It also takes more if a date, a
species and an id don't fit in 64 bits together.

An almanac of the ten million takes 0.5 s to build and 180 MB to keep, which is about 1.4 times the
index, and the program's peak is no higher. Everywhere's Mays have 594 species, and take 689 probes.
A month's list takes 20 to 60 µs over every year, and 100 to 500 µs for thirty chosen ones. A bird's
table for a month of all thirty takes 70 to 340 µs. That's bench/seasons.stet. A forum with only one
year has nothing to fold away, and takes up to about twice the time and 2.3 times the room.
