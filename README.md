# checklists
An index of bird sightings that lists the species seen at a place between two dates, each with its
earliest sighting there. A query's work is proportional to the species that it finds, however many
sightings there were. An *almanac* does the same for a season, such as May in any year.

Add it to a program with `stet add PATH_TO_THIS_FOLDER birds/checklists`. Your program's first
`stet prove` or `stet release` then proves the claims that the index relies on, which takes a minute
or two.

```stet
import time { Date }
import birds/checklists { Index, Period, Sighting, SiteId, SpeciesId }

fn may(day: Int) -> Date { Date.of(2026, 5, day) else panic("not a day in May") }

fn main() {
  marsh = SiteId(1)
  robin = SpeciesId(10)
  harrier = SpeciesId(11)
  sightings = [
    Sighting { id: 1, site: marsh, species: robin, date: may(9) },
    Sighting { id: 2, site: marsh, species: robin, date: may(2) },
    Sighting { id: 3, site: marsh, species: harrier, date: may(6) },
  ]

  index = Index.new(sightings, sensitive: [harrier])
  for entry in index.checklist(:site(marsh), Period.new(may(1), may(31))).entries {
    Console.print("species {entry.species} on {entry.first_date}")  // species 10 on 2026-05-02
  }
}
```

| Call | What it gives |
|-|-|
| `Index.new(sightings, sensitive, regions)` | An index. `regions` is optional, and maps each RegionId to its sites. |
| `checklist(place, period)` | Each species once, in order of first date and then of species, and how many probes that took. |
| `count(place, period)` | How many species are on that list. |
| `first_date(place, period, species)` | One species' date on that list, if it's there. It's usually much quicker than the list. |
| `new_since(place, period, earlier)` | The entries whose species were absent from the earlier period. It costs as much as both lists. |
| `footprint()` | The index's size, apart from its tables of places and species. |

A place is `:site(id)`, `:region(id)` or `:everywhere`. A period includes its first and last days. If
a species was seen several times on its first date, the entry has the lowest sighting id. An index
doesn't change, so build a new one to add sightings or to mark another species as sensitive.

**Sensitive species** are left out of all of a single site's answers. A region, or everywhere, shows
them for a period only if at least two of its sites each had an *ordinary* species, one that isn't
sensitive, in that period. Each then has its first date, but no sighting id. Otherwise they're left
out of the checklist, count and first dates alike, and nothing says that any were. A sensitive
bird is only new if the place shows them for both periods. If either withholds them, none is new,
even one that really was absent, and again nothing says so.

**Marking a species as sensitive doesn't keep its site secret.** It can be found in these ways.
- **A bird that stays gives its site away,** however many sites report. Wider lists give its exact
  dates, and anyone can keep just the sites that reported on them all. Among 200 sites that each
  report on a third of the days, about six dates leave only the right one. **So leave a nesting or
  roosting bird's sightings out of the index.** Even one date is enough, if only one site reported
  that day.
- **A gap in the ids points to the site.** If the marsh's list has sightings 1 and 3, then the
  hidden one probably came in with them. **Use random ids, or keep them from members.**
- **The second site's report counts however old it is,** so long as it's in the period or season.
  One robin in the wood in May 1900 puts the marsh's harrier of May 2026 on their region's list of
  Mays, and on that for the period from 1900 to 2026. A false report counts too.
- **Overlapping regions can be compared,** to see which of them have the bird.

To hide a species altogether, leave its sightings out of the index.

demo/main.stet is a longer example: `stet build demo/main.stet -o tmp/demo && tmp/demo`.

## Seasons
To ask what's seen at some time of year, build an `Almanac` in place of an `Index`. It takes the
same arguments, and its `index` answers the questions above. A plain index has no questions about
seasons, and pays nothing for them.

```stet
import time { Date }
import birds/checklists { Almanac, MonthDay, Season, Sighting, SiteId, SpeciesId, Years }

fn may(day: Int, year: Int) -> Date { Date.of(year, 5, day) else panic("not a day in May") }

fn main() {
  marsh = SiteId(1)
  swift = SpeciesId(14)
  sightings = [
    Sighting { id: 1, site: marsh, species: swift, date: may(9, 2024) },
    Sighting { id: 2, site: marsh, species: swift, date: may(3, 2025) },
  ]

  almanac = Almanac.new(sightings, sensitive: [])
  mays = Season { first: MonthDay(5, 1), last: MonthDay(5, 31) }
  for season in [mays, Season { ..mays, years: Years(2001, 2024) }] {
    for entry in almanac.checklist(:site(marsh), season).entries {
      Console.print("species {entry.species} by {entry.first_day.day} May")  // 3 May, then 9 May
    }
  }
}
```

| Call | What it gives |
|-|-|
| `checklist(place, season)` | Each species once, in order of day in the season and then of species, and how many probes that took. |
| `count(place, season)` | How many species are on that list. It costs as much as the list. |
| `earliest(place, season, species)` | One species' entry on that list, if it's there. It costs as much as the list. |
| `arrivals(place, season, species)` | One species' earliest sighting in each of the season's years. It costs about a checklist for each year that the place's ordinary records span. |
| `new_in_season(place, season, without)` | The list's entries whose species were absent from `without`, which is `:season(s)` or `:period(p)`. It has the probes of both. |
| `new_in_period(place, period, without)` | The same, for a period's checklist. |
| `footprint()` | The almanac's size, including its index. |

A season includes its first and last days. If the last comes before the first, it runs over New
Year, and belongs to the year in which it starts. It covers every year unless it has `years`, which
include both ends. 29 February lies between 28 February and 1 March, and other years simply lack it.
`MonthDay` refuses a day that no year has, and `Years` those that are backward or outside 0 to 9999.

An entry has the month, day, year and id of the sighting that's earliest in the season by month and
day. Ties go to the earliest year, and then the lowest id. Over every year, a list takes at most two
probes for each species, or four over New Year. With chosen years it may take two for each species
in each of them, so leave `years` out unless you mean to narrow them.

A bird's **table of arrivals** tells a regular from a stray. It has a line for each of the season's
years in which the bird came, oldest first. Above, `almanac.arrivals(:site(marsh), mays, swift)` has
two. A line has its `season_year`, and the `first_date` and `sighting` id of that year's earliest
sighting, with ties going to the lowest id. A winter bird in January 2020 is on the line for 2019,
and one in January of year 0 on that for -1. An unknown site or species has an empty table.

A place shows its **sensitive species** for a season only if at least two of its sites each had an
ordinary species on the season's days, taking all of its years together. Each then has its month and
day, but no year and no id. So **its table of arrivals is always empty,** even while it's on the
list, where its entry's missing year tells it apart. As with periods, it's only new if the place
shows them for both sides of the comparison.

The warnings above go for seasons too. And **narrowing the years can reveal a year,** since a bird
is only listed while its year is chosen. So can the `probes` of a list with chosen years.

## How it works
Each place's sightings are sorted by date, and only one *row* is kept for a species on a day. Each
row is noted with where its species last appeared, so the smallest note in a stretch is at a first
appearance. A *probe* looks at that row, and the search goes on to its left and right until it meets
species that it has already found (index/search.stet). The notes aren't kept, just their shape
(succinct/range_min.stet). That's written in the order of the search, so the row after a find is
simply the next. Skipping the rows after a wasted probe takes one step for up to about 30 rows, and
one or two more each time that the distance grows 16 times. Apart from its probes, a query makes two
short searches for its days, and with up to 16,384 species it clears a byte for each.

Everywhere and each region also have a *rota*, which has the runs of days on which one site after
another had ordinary birds (index/rota.stet). One more short search of that says whether a period
has two such sites. If it has just one, the answer comes from that site's own rows, which never had
the sensitive species.

There are three shortcuts, which don't change any answer.
- A place with at least four rows for each species keeps its *life list*, which is each species'
  first row ever. That answers any period that starts with the place's records, or before them.
- A stretch within one day repeats no species.
- `count` and `first_date` read a short stretch's species directly. They give up and search after
  about 48 rows for each species that's been counted, or 16,384 rows for a date. That doesn't always
  pay. A date can take 5 µs where its list of a few birds takes 0.3, and among 16,000 species a
  count can take four times as long as its list.

An almanac also has each place's rows *folded* onto one year, with one row for a species on a day of
the year, which leads to its earliest year's row (index/folding.stet). Those get the same shape and
the same search, and the rotas are folded too. A season is then one run of folded days, or two over
New Year, or with chosen years one run of unfolded days for each (index/windows.stet). Its list has
the earliest of what those runs' searches find, and jumps over years that have no rows
(index/history.stet). A table of arrivals searches one run of unfolded days for each year, and keeps
the one species' row, so nothing is built for it. A table, and the decision to withhold, only go
through the years that the place's rota spans, which no sensitive bird can stretch.

## Speed
These times are for made-up sightings of 600 species at 2,000 sites in 20 regions, over 30 years.
The build uses four cores, and takes about three times as long on one. A query uses one. Times on
this kind of shared machine vary by a quarter or more.

Indexing ten million sightings takes 0.35 s, and 200,000 mixed questions then take 1.1 s. The
program peaks at 650 MB, of which 380 MB is its own list of sightings and 120 MB is the index.
That's bench/load.stet. bench/unusual.stet times forums of other kinds, and this table is from
`stet build bench/main.stet -o tmp/bench && tmp/bench 10000000`.

| Sightings | Build | Rows | Shape, per row | The rest, per row | A site's year | Everywhere, a year | Everywhere, 30 years |
|-|-|-|-|-|-|-|-|
| 100,000 | 0.01 s | 273,000 | 3.3 bits | 76 bits | 20 species, 2 µs | 255 species, 9 µs | 539 species, 2 µs |
| 10 million | 0.35 s | 14.7 million | 3.3 bits | 67 bits | 193 species, 11 µs | 580 species, 25 µs | 600 species, 3 µs |
| 100 million | 2.6 s | 83.5 million | 3.3 bits | 66 bits | 349 species, 21 µs | 598 species, 18 µs | 600 species, 2 µs |

A sighting can have a row for its site, for each of its regions and for everywhere. Building peaks at
about 60 bytes for each sighting, including the caller's list of them. It takes more if a date, a
species and an id don't fit in 64 bits together.

An almanac of the ten million takes 0.5 s to build and 180 MB to keep, which is about 1.4 times the
index, and the program's peak is no higher. Everywhere's Mays have 594 species, and take 689 probes.
A month's list takes 20 to 60 µs over every year, and 100 to 500 µs for thirty chosen ones. A bird's
table for a month of all thirty takes 70 to 340 µs. That's bench/seasons.stet. A forum with only one
year has nothing to fold away, and takes up to about twice the time and 2.3 times the room.

## What's proved
These rules hold for any sightings, sensitive species and regions, from the arguments of `Index.new`
or `Almanac.new` through to the answer. A *list* is the checklist of a period or of a season. The
rules share three limits.
- **They cover the calls that return.** That none panics or hangs is only tested. A rule that
  compares two answers assumes that both calls return.
- **They say what an answer leaves out, and not that a site stays secret.** Someone can still work
  out a sensitive bird's site or year from what the lists do give, as described above. Nothing
  covers that, or what could be learned by timing calls.
- **They limit counted steps, and not time.** How long a call takes is only tested.

**Answers**
- A list has every species that was seen at its place on its days, apart from those that the place
  hides, and no others. Each comes once, in order, with its earliest sighting there.
- `count`, `first_date` and `earliest` agree with the list.
- The new birds are the entries of one list whose species aren't on the other, leaving out the
  sensitive ones unless the place shows them for both sides.
- A bird that's called new was never seen at that place on the other side's days.
- A question is refused exactly when its region wasn't declared.
- A `Period`, `MonthDay` or `Years` keeps what it was given. It's refused exactly when it's
  backward, is a day that no year has, or has a year outside 0 to 9999.

**Tables of arrivals**
- An ordinary bird's table has a line for each of the season's years in which it was seen at the
  place on the season's days, and no others. Each year comes once, oldest first, with the bird's
  earliest sighting in that year's season.
- A bird that isn't on the season's list has an empty table.
- An ordinary bird's entry on that list matches its line that's earliest in the season, or the
  oldest of those that tie.

**Sensitive species**
- A place hides them exactly when fewer than two of its sites had ordinary birds in the period or
  season. So a single site's answers never have one.
- A sensitive bird's entry never has a sighting id, or on a season's list a year. An ordinary bird's
  always does.
- A list that hides them has the same entries as if they had never been seen. So do the new birds,
  if the other side hides them. Their `probes` are still both lists', so they can differ.
- A list's entries stay the same if sensitive sightings are moved among its place's sites. For this
  rule and the one before, it's only tested that `probes` stays the same too.
- A season's entries stay the same if sensitive sightings are moved to the same day in others of its
  years. With chosen years its `probes` can change, and so can give a year away.
- A sensitive bird's table is empty, and no sensitive sighting changes any other table.

**Work**
- A period's list of k species reports at most 2k probes. A season's reports at most 2k over every
  year, or 4k if it runs over New Year. With chosen years, the limit is 2k times their number.
- A list's search makes no more probes than it reports. For a period, it also makes at most three
  skips for each probe, plus two.
- A period's `count`, `first_date` and `new_since` keep within the same limits as the lists that
  they're about. The work of an almanac's questions, other than `checklist`, is only tested.
- New birds report the probes of both lists, added together.
- When `count` reads rows directly, it marks at most 48 for each species that it counts, plus 384.
  When `first_date` does, it gives up and searches unless the first 16,384 rows settle the answer.

The claims are in checklists.stet and seasons.stet. Their words are defined in index/given.stet and
index/given_seasons.stet, which share no code with the index. The longer lemmas are in index/proofs
and succinct/proofs, and nothing that's `spec`, `proof` or `ProofOnly` is compiled. The proofs take
Stet's standard library as correct.

## What's only tested
- That a call returns at all. Indexes and arithmetic that the compiler couldn't show to be safe are
  checked at run time, so a slip there would be a panic and not a wrong answer. Every answer is
  compared with a plain scan, on generated forums and on up to three million sightings.
- That time doesn't grow with the sightings, the sites, or species that aren't found. The proofs
  count probes, skips and marks, and not the search of a rota, the steps within a skip, or rows and
  brackets that are read in some other way. So index/search.tests makes every row that needn't be
  probed unreadable, index/scan.tests checks where a scan gives up, and test/steady_work.stet times
  each question on pairs of forums, one with 500 times the sightings, or 1,000 times the sites or
  the other species. test/many_years.stet does so for seasons, with 500 times the years over every
  year, or 1,000 times the sites.
- That a question about a season doesn't slow with the years between a withheld bird and the place's
  other records. test/withheld_years.stet times each one with and without such birds, up to 10,000
  years away. Finer differences in time may remain.
- What a table of arrivals costs. test/arrivals.stet times one against a checklist for each of its
  years, in a forum with a 150th of the sightings.
- That `probes` are the same as if hidden sightings had never happened, and don't change when a
  sensitive sighting is moved among the place's sites. That goes for periods and seasons. The lists,
  counts and dates are proved.
- `footprint`, that the shape takes under four bits a row once there are thousands of rows, and that
  an almanac takes at most three times an index's room. Its time to build is only measured, by hand.
- That a program which imports the package can be released. That's slow/importers.sh, which the gate
  doesn't run, so run it after any change to the code or its proofs.
