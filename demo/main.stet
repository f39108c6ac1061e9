// A program that uses the package: one spring at two sites, where the hen harrier is sensitive.
import checklists { Checklist, Index, Period, Sighting, SightingId, SiteId, SpeciesId }
import time { Date }

// The index only sees numbers. Here a bird's or a site's number is its position in these tables.
table Bird | title: Str {
  robin    | "Robin"
  wren     | "Wren"
  swift    | "Swift"
  harrier  | "Hen harrier"
}

type Site = marsh | wood

fn Bird.id(self) -> SpeciesId { SpeciesId(Int(self)) }
fn Site.id(self) -> SiteId { SiteId(Int(self)) }

fn date(month: Int, day: Int) -> Date { Date.of(2026, month, day) else panic("not a date") }

fn seen(id: SightingId, bird: Bird, site: Site, date_seen: Date) -> Sighting {
  Sighting { id, site: site.id(), species: bird.id(), date: date_seen }
}

fn show(heading: Str, list: Checklist) {
  Console.print(heading)
  for entry in list.entries {
    source = if entry.sighting is some(id) { "sighting {id}" } else { "site withheld" }
    Console.print("  {entry.first_date}  {Bird.all[Int(entry.species)].title} ({source})")
  }
}

fn main() {
  sightings = [
    seen(1, :robin, :marsh, date(4, 3)),
    seen(2, :wren, :wood, date(4, 11)),
    seen(3, :robin, :marsh, date(5, 2)),
    seen(4, :harrier, :marsh, date(5, 6)),
    seen(5, :swift, :marsh, date(5, 9)),
    seen(6, :robin, :marsh, date(5, 9)),
    seen(7, :wren, :wood, date(5, 20)),
  ]

  index = Index.new(sightings, sensitive: [Bird.harrier.id()])
  april = Period.new(date(4, 1), date(4, 30))
  may = Period.new(date(5, 1), date(5, 31))
  marsh = Site.marsh.id()

  show("The marsh in May", index.checklist(:site(marsh), may))
  show("New at the marsh since April", index.new_since(:site(marsh), may, earlier: april))
  show("Everywhere in May", index.checklist(:everywhere, may))
}
