// The provider's towers and backbone, by name. Each has one main uplink and may have backups.
import graph
import ./links { Links, internet }

const internet_name = "internet"

pub data Listing { name: Text, uplink: Text, backup_uplinks: List<Text> = [] }

// `listing` is the position of the listing at fault.
pub data Mistake { listing: Size, message: Text }

// The towers that a subscriber can connect to.
pub data Access { tower: Size, backup_towers: List<Size> = [] }

// The internet has the number 0, and the equipment follows in the order that it was listed.
pub type Network {
  pub readonly names: List<Text>,
  pub readonly links: Links,
  pub readonly main_links: Links,
  main_uplinks: List<Size>,
  numbers: Map<Text, Size>,
  feeders: graph.Graph,
}

pub fn Network.new(listings: [Listing]) -> Network {
  numbers = numbered(listings)
  var feeds = List.filled(numbers.size, List<Size>())
  var main_feeds = List.filled(numbers.size, List<Size>()), main_uplinks: List<Size> = [internet]
  for at, listing in listings {
    for rank, name in [listing.uplink] + listing.backup_uplinks {
      uplink = numbers.get(name)
        else fail Mistake { listing: at, message: "the uplink \"{name}\" isn't listed" }
      feeds[uplink].push(at + 1)
      if rank == 0 {
        main_feeds[uplink].push(at + 1)
        main_uplinks.push(uplink)
      }
    }
  }

  // Otherwise its subscribers would be credited for a whole month in which nothing failed.
  main_links = Links { feeds: main_feeds }
  is_connected = main_links.connected(List.filled(numbers.size, false))
  for at, listing in listings {
    if is_connected[at + 1] { continue }
    message = "the main uplinks from \"{listing.name}\" lead in a circle, and not to the internet"
    fail Mistake { listing: at, message }
  }

  feeders = graph.Graph.of_lists(feeds.map(fed => fed.map(number => Int(number)))).reversed()
  Network {
    names: numbers.keys(),
    links: Links { feeds },
    main_links,
    main_uplinks,
    numbers,
    feeders,
  }
}

fn numbered(listings: [Listing]) -> Map<Text, Size> {
  var numbers = Map<Text, Size>()
  numbers[internet_name] = internet
  for at, listing in listings {
    if listing.name == internet_name {
      fail Mistake { listing: at, message: "equipment can't be named \"{internet_name}\"" }
    }

    if numbers.has(listing.name) {
      fail Mistake { listing: at, message: "\"{listing.name}\" is listed twice" }
    }

    numbers[listing.name] = at + 1
  }

  numbers
}

// Returns the number of a piece of equipment, which the internet itself isn't.
pub fn Network.find(self, name: Str) -> Size? {
  if name == internet_name { none } else { @numbers.get(name) }
}

pub fn Network.main_uplink(self, equipment: Size) -> Size { @main_uplinks[equipment] }

// Flags the tower and each main uplink between it and the internet.
pub fn Network.main_route(self, tower: Size) -> List<Bool> {
  var is_on_route = List.filled(@names.size, false), equipment = tower
  while equipment != internet {
    is_on_route[equipment] = true
    equipment = @main_uplinks[equipment]
  }

  is_on_route
}

// Flags the towers, and all that their main and backup uplinks lead to.
pub fn Network.serving(self, access: Access) -> List<Bool> {
  // allow(slow-guard): it only checks one subscriber's towers.
  @feeders.reached(([access.tower] + access.backup_towers).map(tower => Int(tower)))
}
