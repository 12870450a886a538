// A small network that several modules' tests share.
import ./clock { Minute, Span }
import ./events { Ticket, Window }
import ./legacy { Shillings }
import ./network { Access, Listing, Network }
import ./subscribers { Term }

// The cases are in the order of their numbers, which start at 1.
pub type Site = fibre | microwave | hill | lake

pub fn number(site: Site) -> Size { Int(site) + 1 }

// Hill has only the fibre. Lake can fall back on the microwave link.
pub fn sample_network() -> Network {
  Network([
    Listing { name: "fibre", uplink: "internet" },
    Listing { name: "microwave", uplink: "internet" },
    Listing { name: "hill", uplink: "fibre" },
    Listing { name: "lake", uplink: "fibre", backup_uplinks: ["microwave"] },
  ])
}

pub fn access(tower: Site, backup_towers: [Site] = []) -> Access {
  Access { tower: number(tower), backup_towers: backup_towers.map(number) }
}

pub fn term(towers: Access, start: Minute, end: Minute, monthly_fee: Shillings = 1000) -> Term {
  Term { span: Span { start, end }, name: "", monthly_fee, access: towers }
}

pub fn ticket(site: Site, start: Minute, end: Minute) -> Ticket {
  Ticket { id: "T{start}", equipment: number(site), span: Span { start, end } }
}

pub fn window(site: Site, start: Minute, end: Minute) -> Window {
  span = Span { start, end }
  Window { id: "M{start}", equipment: number(site), span, announced: start - 48 * 60 }
}
