// The provider's towers and backbone, by name. Each has one main uplink and may have backups.
import graph
import ./links { Links, internet }
import ./mask { Mask }

const internet_name = "internet"

pub data Listing { name: Text, uplink: Text, backup_uplinks: List<Text> = [] }

// `listing` is the position of the listing at fault.
pub data Mistake { listing: Size, message: Text }

// The towers that a subscriber can connect to.
pub data Access { tower: Size, backup_towers: List<Size> = [] }

// The internet has the number 0, and the equipment follows in the order that it was listed.
pub type Network {
  pub readonly names: List<Text>,
  pub readonly links: Links,
  pub readonly main_links: Links,
  main_uplinks: List<Size>,
  numbers: Map<Text, Size>,
  feeders: graph.Graph,
}
  claim is_numbering(@numbers, @names)
  claim @main_uplinks.size == @names.size

// Each name has its position as its number, and nothing else has a number.
spec fn is_numbering(numbers: Map<Text, Size>, names: [Text]) -> Bool {
  names.size > 0
    and names[internet] == internet_name
    and every number, name in names { numbers.get(name) == number }
    and every name, number in numbers { number < names.size and names[number] == name }
}

pub spec fn is_listed_uplink(listing: Listing, name: Str) -> Bool {
  listing.uplink == name or any backup in listing.backup_uplinks { backup == name }
}

// The network has the listed equipment, and a link exactly where one is listed.
pub spec fn is_as_listed(network: Network, listings: [Listing]) -> Bool {
  network.names.size == listings.size + 1
    and network.names[internet] == internet_name
    and network.links.feeds.size == network.names.size
    and network.main_links.feeds.size == network.names.size
    and every at, listing in listings {
      network.names[at + 1] == listing.name
        and network.names.get(network.main_uplinks[at + 1]) == listing.uplink
    }
    and every uplink, name in network.names {
      every fed: Size {
        network.links.feeds[uplink].has(fed)
            == (1 <= fed <= listings.size and is_listed_uplink(listings[fed - 1], name))
          and network.main_links.feeds[uplink].has(fed)
            == (1 <= fed <= listings.size and listings[fed - 1].uplink == name)
      }
    }
}

pub fn Network.new(listings: [Listing]) -> Network {
  claim if succeeds { is_as_listed(result, listings) }

  numbers = numbered(listings)
  names = numbers.keys()
  var feeds = List.filled(numbers.size, List<Size>())
  var main_feeds = List.filled(numbers.size, List<Size>()), main_uplinks: List<Size> = [internet]
  for at, listing in listings {
    invariant main_uplinks.size == at + 1
    invariant feeds.size == names.size and main_feeds.size == names.size
    invariant every uplink, name in names {
      every fed: Size {
        feeds[uplink].has(fed) == (1 <= fed <= at and is_listed_uplink(listings[fed - 1], name))
      }
    }

    invariant every uplink, name in names {
      every fed: Size {
        main_feeds[uplink].has(fed) == (1 <= fed <= at and listings[fed - 1].uplink == name)
      }
    }

    spec (feeds_before, main_feeds_before) = (feeds, main_feeds)
    uplinks = [listing.uplink] + listing.backup_uplinks
    for rank, name in uplinks {
      invariant main_uplinks.size == at + 1 + min(rank, 1)
      invariant every done in 0..main_uplinks.size - 1 {
        names.get(main_uplinks[done + 1]) == listings[done].uplink
      }

      invariant every uplink in 0..names.size {
        every fed: Size {
          feeds[uplink].has(fed)
            == (feeds_before[uplink].has(fed)
              or (fed == at + 1 and uplinks[..rank].has(names[uplink])))
        }
      }

      invariant every uplink in 0..names.size {
        every fed: Size {
          main_feeds[uplink].has(fed)
            == (main_feeds_before[uplink].has(fed)
              or (fed == at + 1 and rank > 0 and listing.uplink == names[uplink]))
        }
      }

      uplink = numbers.get(name)
        else fail Mistake { listing: at, message: "the uplink \"{name}\" isn't listed" }
      feeds[uplink].push(at + 1)
      if rank == 0 {
        main_feeds[uplink].push(at + 1)
        main_uplinks.push(uplink)
      }
    }
  }

  // Otherwise its subscribers would be credited for a whole month in which nothing failed.
  main_links = Links { feeds: main_feeds }
  connected = main_links.connected(List.filled(numbers.size, Mask.empty()))
  for at, listing in listings {
    if not connected[at + 1].is_empty() { continue }
    message = "the main uplinks from \"{listing.name}\" lead in a circle, and not to the internet"
    fail Mistake { listing: at, message }
  }

  feeders = graph.Graph.of_lists(feeds.map(fed => fed.map(number => Int(number)))).reversed()
  Network { names, links: Links { feeds }, main_links, main_uplinks, numbers, feeders }
}

fn numbered(listings: [Listing]) -> Map<Text, Size> {
  claim if succeeds {
    result.size == listings.size + 1
      and is_numbering(result, result.keys())
      and every at, listing in listings { result.keys()[at + 1] == listing.name }
  }

  var numbers = Map<Text, Size>()
  numbers[internet_name] = internet
  for at, listing in listings {
    if listing.name == internet_name {
      fail Mistake { listing: at, message: "equipment can't be named \"{internet_name}\"" }
    }

    if numbers.has(listing.name) {
      fail Mistake { listing: at, message: "\"{listing.name}\" is listed twice" }
    }

    numbers[listing.name] = at + 1
  }

  numbers
}

// Returns the number of a piece of equipment, which the internet itself isn't.
pub fn Network.find(self, name: Str) -> Size? {
  claim if result is some(number) { 0 < number < @names.size and @names[number] == name }
  claim every number in 1..@names.size {
    if @names[number] == name { result == number }
  }

  if name == internet_name { none } else { @numbers.get(name) }
}

pub fn Network.main_uplink(self, equipment: Size) -> Size { @main_uplinks[equipment] }

// Where `count` main uplinks lead from the tower. The walk stops at the internet.
spec fn Network.above(self, tower: Int, count: Int) -> Int {
  if count <= 0 { return tower }
  below = @above(tower, count - 1)
  if below == internet { internet } else { @main_uplinks.get(below) else internet }
}

spec data Walk { count: Int }

pub spec fn Network.is_on_main_route(self, tower: Int, equipment: Int) -> Bool {
  opaque
  equipment != internet
    and any walk: Walk { walk.count >= 0 and @above(tower, walk.count) == equipment }
}

// Returns the tower and each main uplink between it and the internet.
pub fn Network.main_route(self, tower: Size) -> List<Size> {
  claim every equipment: Size { result.has(equipment) == @is_on_main_route(tower, equipment) }
  claim result.all_distinct(equipment => equipment)

  var route = List<Size>(), equipment = tower
  while equipment != internet {
    invariant equipment == @above(tower, route.size)
    invariant every count, each in route { each == @above(tower, count) and each != internet }

    route.push(equipment)
    equipment = @main_uplinks[equipment]
  }

  prove every walk: Walk {
    if walk.count >= route.size { @above(tower, walk.count) == internet }
  }

  // A walk that came back to where it had been would have reached the internet sooner.
  prove every later in 0..route.size {
    every earlier in 0..later { route[earlier] != route[later] }
  } by {
    walks_stay_together(self, tower, earlier, later, route.size - later)
  }

  route
}

proof fn walks_stay_together(network: Network, tower: Int, one: Int, other: Int, more: Int) {
  require one >= 0, other >= 0, more >= 0
  claim if network.above(tower, one) == network.above(tower, other) {
    network.above(tower, one + more) == network.above(tower, other + more)
  }

  if more > 0 { walks_stay_together(network, tower, one, other, more - 1) }
}

// Returns the towers, and all that their main and backup uplinks lead to, each once.
pub fn Network.serving(self, access: Access) -> List<u32> {
  // allow(slow-guard): it only checks one subscriber's towers.
  @feeders.reachable(([access.tower] + access.backup_towers).map(tower => Int(tower)))
}
