// Why the ledger's links never make a circle.
part of links

// The ledger's claims are about the lists that code can hold, while a lemma's may be of any size.
const longest_list = 1 << 48

proof fn stays_within(links: [Link], group: List<LotId>, from: LotId, to: LotId) {
  require group.has(from), not group.has(to), keeps_to(links, group)
  claim never_leads(links, from, to)
}

proof fn nothing_leads_to(ledger: Ledger, from: LotId, to: LotId) {
  require from < ledger.lots.size, to < ledger.lots.size, from != to
  require every night: Int {
    if ledger.lots[to].booking.covers(night) { rooms_taken_over(ledger.links, to, night) <= 0 }
  }

  claim never_leads(ledger.links, from, to)

  prove every at in 0..ledger.links.size {
    ledger.links[at].rooms
      <= rooms_taken_over(ledger.links, ledger.links[at].replacement, ledger.links[at].arrival)
  }

  ids = range_list(0, ledger.lots.size)
  others = ids.filter(id => id != to)
  prove every id in 0..ids.size { ids[id] == id and others.has(id) == (id != to) }
  prove every link in ledger.links { link.replacement < ids.size and others.has(link.replacement) }
  prove ids[from] == from and others.has(from)
  stays_within(ledger.links, others, from, to)
}

// A circle that needed the new link would have had a smaller one beyond its replacement.
proof fn closes_no_circle(ledger: Ledger, link: Link, group: List<LotId>) {
  require group.size <= longest_list
  require never_leads(ledger.links, link.replacement, link.original)
    or is_replaced(ledger.links, link.original)
  claim not is_circle(ledger.links + [link], group)

  if is_circle(ledger.links + [link], group) {
    prove every beyond: List<LotId> {
      not (beyond.has(link.replacement)
        and not beyond.has(link.original)
        and keeps_to(ledger.links, beyond))
    } by {
      prove not is_circle(ledger.links, group.filter(id => beyond.has(id)))
    }
  }
}

proof fn closes_no_circle_on(night: Day, ledger: Ledger, link: Link, group: List<LotId>) {
  require group.size <= longest_list
  require link.original < ledger.lots.size, link.replacement < ledger.lots.size
  require never_leads(ledger.links, link.replacement, link.original) or may_go_back(ledger, link)
  claim not is_circle_on(night, ledger.lots, ledger.links + [link], group)

  links = ledger.links + [link]
  prove not is_circle_on(night, ledger.lots, ledger.links, group)
  if is_circle_on(night, ledger.lots, links, group) {
    prove group.has(link.replacement)
    prove every beyond: List<LotId> {
      not (beyond.has(link.replacement)
        and not beyond.has(link.original)
        and keeps_to(ledger.links, beyond))
    } by {
      prove not is_circle_on(night, ledger.lots, ledger.links, group.filter(id => beyond.has(id)))
    }

    prove not has_way_out(night, ledger, link)
  }
}
