// Gives each place a number, and is the only code that knows what those mean. In order, they are:
//
//   everywhere | each region | each site that has sightings | a place with no sites
//
// Everywhere and the regions are the *wider* places. They come first, so their numbers also index
// the lists that only they have, such as the rotas.
part of places

const everywhere_number = 0
const first_region_number = 1

type PlaceNumbers { regions: Map<RegionId, Int>, sites: Numbering }

fn PlaceNumbers.wider_count(self) -> Int { first_region_number + @regions.size }
fn PlaceNumbers.is_wider(self, number: Int) -> Bool { number < @wider_count() }
fn PlaceNumbers.of_site(self, site: Int) -> Int { @wider_count() + site }
fn PlaceNumbers.of_no_sites(self) -> Int { @of_site(@sites.ids.size) }
fn PlaceNumbers.count(self) -> Int { @of_no_sites() + 1 }

// Just these regions are numbered, in their own order.
spec fn PlaceNumbers.are_for(self, regions: Map<RegionId, List<SiteId>>) -> Bool {
  @regions.size == regions.size
    and (every region: RegionId { @regions.has(region) == regions.has(region) })
    and every region, number in @regions {
      first_region_number <= number < @wider_count()
        and regions.keys()[number - first_region_number] == region
    }
}

fn PlaceNumbers.new(regions: Map<RegionId, List<SiteId>>, take sites: Numbering) -> PlaceNumbers {
  claim result.are_for(regions) and identical(result.sites, sites)

  var numbers = Map<RegionId, Int>()
  ids = regions.keys()
  for done, region in ids {
    invariant numbers.size == done
    invariant every other, number in numbers {
      0 <= number - first_region_number < done and ids[number - first_region_number] == other
    }

    numbers[region] = first_region_number + done
  }

  PlaceNumbers { regions: numbers, sites }
}

// A place's own number.
inline fn PlaceNumbers.of_place(self, place: Place) -> Int fails UnknownRegion {
  match place {
    :everywhere => everywhere_number
    :region(region) => @regions.get(region) else fail UnknownRegion { region }

    // An unknown site isn't refused, since that would single out those with only sensitive birds.
    :site(site) => match @sites.number_of(u32(site)) {
      some(known) => @of_site(Int(known))
      none => @of_no_sites()
    }
  }
}

// The sites of each wider place, by its number.
fn PlaceNumbers.wider_sites(self, regions: Map<RegionId, List<SiteId>>) -> List<List<Int>> {
  proved require @are_for(regions)
  claim result.size == @wider_count() and @has_wider_sites(result, regions)
  claim every members in result { are_sites(members, @sites) }

  var wider: List<List<Int>> = [List.filled_by(@sites.ids.size, site => site)]
  for _, ids in regions {
    invariant wider.size == first_region_number + regions.size - _rest.size()
    invariant every number in first_region_number..wider.size {
      are_numbers_of(wider[number], regions.values()[number - first_region_number], @sites)
    }

    wider.push(with_sightings(ids, @sites))
  }

  wider
}

// The sites of every place, by its number.
fn PlaceNumbers.members(self, wider: [List<Int>]) -> List<[Int]> {
  proved require wider.size == @wider_count()
    and wider[everywhere_number] == range_list(0, @sites.ids.size)
  claim result.size == @count() and result[@of_no_sites()].size == 0
  claim every number, sites in wider { result[number] == sites }
  claim every number in @wider_count()..@of_no_sites() {
    result[number] == [number - @wider_count()]
  }

  all_sites = wider[everywhere_number][..]
  List.filled_by(@count(), number => {
    site = number - @wider_count()
    if @is_wider(number) {
      wider[number][..]
    } else if number == @of_no_sites() {
      all_sites[..0]
    } else {
      all_sites[site..site + 1]
    }
  })
}

// The numbers of those of a region's sites that have sightings, once each.
fn with_sightings(ids: [SiteId], sites: Numbering) -> List<Int> {
  claim are_sites(result, sites) and are_numbers_of(result, ids, sites)

  var numbers = List<Int>()
  for done, id in ids {
    invariant are_sites(numbers, sites)
    invariant every number in numbers {
      any at in 0..done { sites.number(u32(ids[at])) == number }
    }

    invariant every at in 0..done {
      sites.number(u32(ids[at])) < 0 or numbers.has(sites.number(u32(ids[at])))
    }

    if sites.number_of(u32(id)) is some(number) { numbers.push(number) }
  }

  numbers.sort()
  numbers.dedup()
  numbers
}
