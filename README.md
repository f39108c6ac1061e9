# checklists
This Stet package answers a birdwatcher's question: which species were seen at this place between
these dates, and when was each first seen? You build an index of your sightings once. The work of a
checklist then depends on how many species it finds, however many millions of sightings there were.
It can also answer for a season, such as May in any year.

You can mark species as sensitive to keep them off a single site's list. Before you rely on that,
read [what "sensitive" doesn't hide](#what-sensitive-doesnt-hide).

## Your first checklist
Make a program in an empty folder, and add the package to it.

```sh
stet new . tool empty
stet add PATH_TO_THIS_FOLDER birds/checklists
```

Put this in src/main.stet.

```stet
import time { Date }
import birds/checklists { Index, Period, Sighting, SiteId, SpeciesId }

fn may(day: Int) -> Date { Date.of(2026, 5, day) else panic("not a day in May") }

fn main() {
  marsh = SiteId(1)
  robin = SpeciesId(10)
  harrier = SpeciesId(11)
  sightings = [
    Sighting { id: 1, site: marsh, species: robin, date: may(9) },
    Sighting { id: 2, site: marsh, species: robin, date: may(2) },
    Sighting { id: 3, site: marsh, species: harrier, date: may(6) },
  ]

  index = Index.new(sightings, sensitive: [harrier])
  for entry in index.checklist(:site(marsh), Period.new(may(1), may(31))).entries {
    Console.print("species {entry.species} on {entry.first_date}")
  }
}
```

`stet run` prints `species 10 on 2026-05-02`. The robin is listed once, with its earliest date, and
the harrier is left out because it's sensitive. Your first `stet prove` or `stet release` takes a
minute or two, since it proves the claims that the index relies on. demo/main.stet is a longer
example.

| Call | What it gives |
|-|-|
| `Index.new(sightings, sensitive, regions)` | An index. `regions` is optional, and maps each RegionId to its sites. |
| `checklist(place, period)` | Each species once, in order of first date and then of species. |
| `count(place, period)` | How many species are on that list. |
| `first_date(place, period, species)` | One species' date on that list, if it's there. It may cost as much as the list. |
| `new_since(place, period, earlier)` | The entries whose species were absent from the earlier period. It costs as much as both lists. |
| `footprint()` | The index's size, apart from its tables of places and species. |

A place is `:site(id)`, `:region(id)` or `:everywhere`, and regions may overlap. A period includes
its first and last days. An entry has the id of its species' earliest sighting, or the lowest id if
several tie. A list's `probes` says how many rows of the index its search looks at. An index doesn't
change, so build a new one to add sightings or to mark another species as sensitive.

## Seasons
To ask what's seen at some time of year, build an `Almanac` in place of an `Index`. It takes the
same arguments, and its `index` answers the questions above.

```stet
import time { Date }
import birds/checklists { Almanac, MonthDay, Season, Sighting, SiteId, SpeciesId, Years }

fn may(day: Int, year: Int) -> Date { Date.of(year, 5, day) else panic("not a day in May") }

fn main() {
  marsh = SiteId(1)
  swift = SpeciesId(14)
  sightings = [
    Sighting { id: 1, site: marsh, species: swift, date: may(9, 2024) },
    Sighting { id: 2, site: marsh, species: swift, date: may(3, 2025) },
  ]

  almanac = Almanac.new(sightings, sensitive: [])
  mays = Season { first: MonthDay(5, 1), last: MonthDay(5, 31) }
  for season in [mays, Season { ..mays, years: Years(2001, 2024) }] {
    for entry in almanac.checklist(:site(marsh), season).entries {
      Console.print("species {entry.species} by {entry.first_day.day} May")  // 3 May, then 9 May
    }
  }
}
```

| Call | What it gives |
|-|-|
| `checklist(place, season)` | Each species once, in order of day in the season and then of species. |
| `count(place, season)` | How many species are on that list. It costs as much as the list. |
| `earliest(place, season, species)` | One species' entry on that list, if it's there. It costs as much as the list. |
| `arrivals(place, season, species)` | A table of one species' earliest sighting in each year that it came, oldest first. |
| `new_in_season(place, season, without)` | The entries whose species were absent from `without`, which is `:season(s)` or `:period(p)`. |
| `new_in_period(place, period, without)` | The same, for a period's checklist. |
| `footprint()` | The almanac's size, including its index. |

A season includes its first and last days. If the last comes before the first, it runs over New
Year, and belongs to the year in which it starts. 29 February lies between 28 February and 1 March,
and other years simply lack it. A season covers every year unless it has `years`, which include both
ends. Each chosen year is searched separately, so leave them out unless you mean to narrow them.

An entry has the month, day, year and id of the sighting that's earliest in the season by month and
day. Ties go to the earliest year, and then the lowest id.

## Sensitive species
A single site's answers never have a sensitive species. A region, or everywhere, *shows* them only
if at least two of its sites each had an *ordinary* species, one that isn't sensitive, in the period
or season. All of a season's years count together. Otherwise the place *withholds* them from every
answer, and nothing says that it did.

A sensitive bird that's shown has its exact first date, but no sighting id. In a season it has no
year either, and its table of arrivals is always empty. It's only called new if the place shows
sensitive species for both sides of the comparison, even if it really was absent.

### What "sensitive" doesn't hide
**Marking a species as sensitive doesn't keep its site or its year secret.** To hide a species
altogether, leave its sightings out of the index. Otherwise it can be traced in these ways.
- **A bird that stays gives its site away,** however many sites report. Wider lists give its exact
  dates, and anyone can keep just the sites that reported on them all. Among 200 sites that each
  report on a third of the days, about six dates leave only the right one. **So leave a nesting or
  roosting bird's sightings out of the index.** Even one date is enough, if only one site reported
  that day.
- **A gap in the ids points to the site.** If the marsh's list has sightings 1 and 3, then the
  hidden one probably came in with them. **Use random ids, or keep them from members.**
- **The second site's report counts however old it is,** so long as it's in the period or season.
  One robin in the wood in May 1900 puts the marsh's harrier of May 2026 on their region's list of
  Mays, and on that for the period from 1900 to 2026. A false report counts too.
- **Overlapping regions can be compared,** to see which of them have the bird.
- **Narrowing a season's years can reveal a year,** since a bird is only listed while its year is
  chosen. So can the `probes` of a list with chosen years.
- **A call's time may give something away.** Where a season with chosen years shows sensitive
  species, its list takes a little time for each of those years in which the place has any record,
  even one of a sensitive bird outside the season. Finer differences may remain elsewhere.

The first four apply to periods and seasons alike.

## What's proved
The compiler proves these rules for any sightings, sensitive species and regions. They cover the
calls that return, and they limit counted steps and not time. They say what an answer leaves out,
and not that a site stays secret. The claims are in checklists.stet and seasons.stet, and their
proofs take Stet's standard library as correct.

**Answers**
- A list, for a period or a season, has every species that was seen at its place on its days, apart
  from those that are withheld, and no others. Each comes once, in order, with its earliest
  sighting.
- `count`, `first_date` and `earliest` agree with the list.
- The new birds are the entries of one list whose species aren't on the other, leaving out the
  sensitive ones unless both sides show them. None was seen at that place on the other side's days.
- An ordinary bird's table has its earliest sighting in each of the season's years in which it came,
  oldest first, and nothing else. Its entry on the list matches the line that's earliest in the
  season, or the oldest of those that tie. A bird that isn't on the list has an empty table.
- A question is refused exactly when its region wasn't declared. A `Period`, `MonthDay` or `Years`
  is refused exactly when it's backward, is a day that no year has, or has a year outside 0 to 9999.
  Otherwise it keeps what it was given.

**Sensitive species**
- A place withholds them exactly when fewer than two of its sites had ordinary birds on those days.
  Its list then has the same entries as if they had never been seen. So do the new birds, if the
  other side withholds, though their `probes` can differ.
- A sensitive bird's entry never has a sighting id, or in a season a year. An ordinary bird's always
  does.
- A list's entries stay the same if sensitive sightings move among its place's sites, or to the same
  day in others of its season's years.
- A sensitive bird's table is empty, and no sensitive sighting changes any other table.

**Work**
- A list reports at most two probes for each species on it. A season over every year may take four
  if it runs over New Year, and one with chosen years may take two for each of those years. New
  birds report the probes of both lists, added together.
- A list's search makes no more probes than it reports. For a period, it also skips ahead at most
  three times for each probe, plus two, and `count`, `first_date` and `new_since` keep within the
  limits of their lists.
- When a period's `count` reads rows directly, it marks at most 48 for each species that it counts,
  plus 384. When `first_date` does, it gives up and searches after 16,384 rows.

## What's only tested
- No call panics or hangs. Every kind of answer is compared with a plain scan, on generated forums
  and on up to three million sightings.
- A call's time doesn't grow with the sightings, the sites or the species that aren't found
  (test/steady_work.stet), nor a season's over every year with the years (test/many_years.stet). The
  proofs don't count the work of deciding to withhold, the steps within a skip or rows that are read
  in other ways, or the work of an almanac's questions other than `checklist`.
- A question about a season doesn't slow with the years between a withheld bird and the place's
  other records (test/withheld_years.stet).
- A table of arrivals costs about a checklist for each year that the place's ordinary records span
  (test/arrivals.stet).
- A list's `probes` are as if withheld sightings had never happened, and don't change when a
  sensitive sighting moves among the place's sites.
- By `footprint`, the structure that's searched takes under four bits a row once there are thousands
  of rows, and an almanac takes at most three times an index's room. Their time to build is only
  measured by hand.
- A program that imports the package can be released (slow/importers.sh).

## Speed and inner workings
In the benchmark, ten million sightings take about a third of a second to index on four cores, the
index takes 130 MB, and a checklist takes 2 to 25 µs. Building needs several times that memory, and
far more if many regions overlap. [DESIGN.md](DESIGN.md) has the figures and explains how the index
works. [NOTES.md](NOTES.md) lists the rules that a change must keep.
