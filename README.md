# checklists
An index of bird sightings that lists the species seen at a place between two dates, each with its
earliest sighting there. A query's work is proportional to the species that it finds, however many
sightings there were.

Add it to a program with `stet add PATH_TO_THIS_FOLDER birds/checklists`.

```stet
import time { Date }
import birds/checklists { Index, Period, Sighting, SiteId, SpeciesId }

fn may(day: Int) -> Date { Date.of(2026, 5, day) else panic("not a day in May") }

fn main() {
  marsh = SiteId(1)
  robin = SpeciesId(10)
  harrier = SpeciesId(11)
  sightings = [
    Sighting { id: 1, site: marsh, species: robin, date: may(9) },
    Sighting { id: 2, site: marsh, species: robin, date: may(2) },
    Sighting { id: 3, site: marsh, species: harrier, date: may(6) },
  ]

  index = Index.new(sightings, sensitive: [harrier])
  for entry in index.checklist(:site(marsh), Period.new(may(1), may(31))).entries {
    Console.print("species {entry.species} on {entry.first_date}")  // species 10 on 2026-05-02
  }
}
```

| Call | What it gives |
|-|-|
| `Index.new(sightings, sensitive, regions)` | An index. `regions` is optional, and maps each RegionId to its sites. |
| `checklist(place, period)` | Each species once, in order of first date and then of species, and how many probes that took. |
| `count(place, period)` | How many species are on that list. |
| `first_date(place, period, species)` | One species' date on that list, if it's there. It costs as much as the list. |
| `new_since(place, period, earlier)` | The entries whose species aren't on the earlier period's list. It costs as much as both lists. |
| `footprint()` | The index's size, apart from its map of places and its set of sensitive species. |

A place is `:site(id)`, `:region(id)` or `:everywhere`. A period includes its first and last days. If
a species was seen several times on its first date, the entry has the lowest sighting id. An index
doesn't change, so build a new one to add sightings or to mark another species as sensitive.

**Sensitive species** are left out of all of a single site's answers. A wider list has them, with a
date but no sighting id. Someone who compares lists may still work out the site, so read NOTES.md
before you choose regions.

demo/main.stet is a longer example: `stet build demo/main.stet -o tmp/demo && tmp/demo`.

## How it works
Each place's sightings are sorted by date, and only one *row* is kept for a species on a day. Each
row is noted with where its species last appeared, so the smallest note in a stretch is at a first
appearance. A *probe* finds that row, and the search goes on to its left and right until it meets
species that it has already found (index/timeline.stet). The notes aren't kept, just their shape,
which finds a range's minimum in constant time (succinct/range_min.stet). Apart from its probes, a
query makes two binary searches of the place's days, of at most 22 steps each.

These times are for made-up sightings of 600 species at 2,000 sites in 20 regions, over 30 years, on
one core. To repeat them: `stet build bench/main.stet -o tmp/bench && tmp/bench 10000000`.

| Sightings | Build | Rows | Shape, per row | The rest, per row | A site's year | Everywhere, 30 years |
|-|-|-|-|-|-|-|
| 100,000 | 0.04 s | 273,000 | 2.9 bits | 76 bits | 20 species, 2 µs | 539 species, 52 µs |
| 10 million | 2.6 s | 14.7 million | 3.2 bits | 67 bits | 193 species, 21 µs | 600 species, 52 µs |
| 100 million | 25 s | 83.5 million | 3.3 bits | 64 bits | 349 species, 52 µs | 600 species, 40 µs |

A sighting can have a row for its site, for each of its regions and for everywhere. Building peaks at
about 100 bytes for each sighting, including the caller's list of them.

## What's proved
These hold for every call that returns.
- No species is on a checklist twice, and `count` is that list's length.
- A checklist of k species takes at most 2k + 1 probes.
- A checklist has a sighting id for every entry except those of sensitive species, which never do.
- `new_since` has exactly the entries of the period's checklist whose species aren't on the earlier
  one's, and takes as many probes as the two of them.
- The rows that are picked for a single site, or for a place where only one site has sightings,
  have no sensitive species. That the index then stores and searches just those rows is only tested.

## What's only tested
- That a checklist misses no species, has none from outside its place and period, and gives the
  earliest sighting; that `first_date` agrees with it; and that it takes at most 2k probes. These are
  compared with a plain scan, on generated forums, and for checklists on three million sightings.
- That a site's answers, and their probes, are the same as if its sensitive sightings had never
  happened.
- The packed columns, the range-minimum structure, and that its shape takes under four bits a row
  once there are thousands of rows.

Indexes and arithmetic that the compiler couldn't show to be safe are checked at run time.
