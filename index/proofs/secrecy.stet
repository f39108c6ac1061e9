// Why two forums that differ only in what's withheld have the same checklist.
part of checklists

// Each sighting that counts in one forum also counts in the other, though maybe at another site.
spec fn counts_in_both(one: Given, other: Given, place: Place, period: Period) -> Bool {
  every sighting in one.sightings {
    if one.counts(sighting, place, period) {
      one.sensitive.has(sighting.species) == other.sensitive.has(sighting.species)
        and any twin in other.sightings {
          other.counts(twin, place, period) and twin == Sighting { ..sighting, site: twin.site }
        }
    }
  }
}

spec fn count_alike(one: Given, other: Given, place: Place, period: Period) -> Bool {
  counts_in_both(one, other, place, period) and counts_in_both(other, one, place, period)
}

proof fn moving_keeps_counted(given: Given, moved: Given, place: Place, period: Period) {
  require given.is_moved_to(moved, place)
  claim count_alike(given, moved, place, period)
}

proof fn entries_carry_over(
  one: Given,
  other: Given,
  entries: [Entry],
  others: [Entry],
  place: Place,
  period: Period,
) {
  require count_alike(one, other, place, period)
  require one.is_checklist(entries, place, period), other.is_checklist(others, place, period)
  claim every entry in entries { others.has(entry) }
}

proof fn lists_agree(index: Index, other: Index, place: Place, period: Period) {
  require count_alike(index.given(), other.given(), place, period)
  claim if index.checklist(place, period) returns list
      and other.checklist(place, period) returns same {
    list.entries == same.entries
  }

  if index.checklist(place, period) returns list and other.checklist(place, period) returns same {
    entries_carry_over(index.given(), other.given(), list.entries, same.entries, place, period)
    entries_carry_over(other.given(), index.given(), same.entries, list.entries, place, period)
    same_members_sorted(list.entries, same.entries, (a, b) => {
      a.first_date < b.first_date or (a.first_date == b.first_date and a.species < b.species)
    })
  }
}
