part of network

proof fn walk_is_on_route(network: Network, tower: Int, walk: Walk) {
  require walk.count >= 0, network.above(tower, walk.count) != internet
  claim network.is_on_main_route(tower, network.above(tower, walk.count))
}

proof fn walk_ends(network: Network, tower: Int, count: Int, later: Int) {
  require 0 <= count <= later, network.above(tower, count) == internet
  claim network.above(tower, later) == internet

  if later > count { walk_ends(network, tower, count, later - 1) }
}
