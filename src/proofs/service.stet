part of service

pub proof fn same_service(
  network: Network,
  access: Access,
  first: Events,
  first_minute: Int,
  second: Events,
  second_minute: Int,
) {
  require events.agree(first, first_minute, second, second_minute)
  claim service_at(network, first, access, first_minute)
    == service_at(network, second, access, second_minute)
}
