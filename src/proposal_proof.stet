// Why the highest of the largest antichains is the right proposal. Nothing here is built into a
// program.

part of proposal

spec fn are_forced_by(forced: Set<Text>, pairs: [Contradiction], protected: Set<Text>) -> Bool {
  (every pair in pairs {
    (if protected.has(pair.stronger) { forced.has(pair.weaker) })
      and if protected.has(pair.weaker) { forced.has(pair.stronger) }
  })
    and every id in forced {
      not protected.has(id) and any pair in pairs {
        (pair.weaker == id and protected.has(pair.stronger))
          or (pair.stronger == id and protected.has(pair.weaker))
      }
    }
}

// Whether these are just the precedents that contradict a protected one, and none is protected.
spec fn are_forced(forced: Set<Text>, holdings: Holdings, protected: Set<Text>) -> Bool {
  opaque
  (every id in forced { not protected.has(id) }) and every id, holding in holdings {
    forced.has(id)
      == any other_id, other in holdings { protected.has(other_id) and clash(holding, other) }
  }
}

proof fn pairs_force_out(
  holdings: Holdings,
  pairs: [Contradiction],
  protected: Set<Text>,
  forced: Set<Text>,
) {
  require every pair: Contradiction { pairs.has(pair) == is_contradiction(pair, holdings) }
  require are_forced_by(forced, pairs, protected)

  claim are_forced(forced, holdings, protected)

  prove every stronger, holding in holdings {
    every weaker, other in holdings {
      if is_unfair(holding, other) {
        (if protected.has(stronger) { forced.has(weaker) })
          and if protected.has(weaker) { forced.has(stronger) }
      }
    }
  } by {
    prove pairs.has(Contradiction { stronger, weaker })
  }
}

spec fn is_ranked_above(
  high: Int,
  low: Int,
  holdings: Holdings,
  forced: Set<Text>,
  leaning: Leaning,
) -> Bool {
  0 <= high < holdings.size
    and 0 <= low < holdings.size
    and is_preferred(holdings.value_at(high), holdings.value_at(low), leaning)
    and not forced.has(holdings.key_at(high))
    and not forced.has(holdings.key_at(low))
}

spec fn is_order_of(order: Order, holdings: Holdings, forced: Set<Text>, leaning: Leaning) -> Bool {
  order.size == holdings.size
    and (every highs in order {
      every high in highs { high < order.size }
    })
    and every high in 0..order.size {
      every low in 0..order.size {
        is_above(order, high, low) == is_ranked_above(high, low, holdings, forced, leaning)
      }
    }
}

spec fn has_pair(
  order: Order,
  pair: Contradiction,
  holdings: Holdings,
  forced: Set<Text>,
  leaning: Leaning,
) -> Bool {
  if forced.has(pair.stronger) or forced.has(pair.weaker) { return true }
  stronger = holdings.position(pair.stronger) else return false
  weaker = holdings.position(pair.weaker) else return false
  match leaning {
    :lenient => is_above(order, weaker, stronger)
    :strict => is_above(order, stronger, weaker)
  }
}

proof fn pairs_give_order(
  holdings: Holdings,
  pairs: [Contradiction],
  forced: Set<Text>,
  leaning: Leaning,
  order: Order,
) {
  require every pair: Contradiction { pairs.has(pair) == is_contradiction(pair, holdings) }
  require order.size == holdings.size
  require every low, highs in order {
    every high in highs { is_ranked_above(high, low, holdings, forced, leaning) }
  }

  require every pair in pairs { has_pair(order, pair, holdings, forced, leaning) }

  claim is_order_of(order, holdings, forced, leaning)

  prove every high in 0..order.size {
    every low in 0..order.size {
      if is_ranked_above(high, low, holdings, forced, leaning) { is_above(order, high, low) }
    }
  } by {
    if leaning is :lenient {
      prove pairs.has(Contradiction {
        stronger: holdings.key_at(low),
        weaker: holdings.key_at(high),
      })
    } else {
      prove pairs.has(Contradiction {
        stronger: holdings.key_at(high),
        weaker: holdings.key_at(low),
      })
    }
  }
}

// All that `fewest_to_set_aside` was given and worked out.
spec data Search {
  holdings: Holdings,
  protected: Set<Text>,
  forced: Set<Text>,
  leaning: Leaning,
  order: Order,
  leaders: List<Size>,
  ids: Set<Text>,
}

spec fn Search.is_done(self) -> Bool {
  are_forced(@forced, @holdings, @protected)
    and is_order_of(@order, @holdings, @forced, @leaning)
    and are_leaders(@leaders, @order)
    and (every id in @ids { @holdings.has(id) })
    and every at in 0..@holdings.size {
      @ids.has(@holdings.key_at(at)) == (@forced.has(@holdings.key_at(at)) or @leaders[at] != at)
    }
}

// A precedent that isn't forced out has a leader that stays.
proof fn leaders_stay(search: Search, at: Int) {
  require search.is_done(), 0 <= at < search.holdings.size, search.leaders[at] != at

  claim search.leaders[at] < search.holdings.size
  claim not search.ids.has(search.holdings.key_at(search.leaders[at]))
  claim not search.protected.has(search.holdings.key_at(at))
  claim clash(search.holdings.value_at(at), search.holdings.value_at(search.leaders[at]))
}

proof fn search_finds_remedy(search: Search) {
  require search.is_done()

  claim is_remedy(search.ids.keys(), search.holdings, search.protected.keys())
  claim are_at_fault(search.ids, search.holdings)

  holdings = search.holdings
  prove every at in 0..holdings.size {
    if search.protected.has(holdings.key_at(at)) { not search.ids.has(holdings.key_at(at)) }
  } by {
    if search.leaders[at] != at { leaders_stay(search, at) }
  }

  prove every a in 0..holdings.size {
    every b in 0..holdings.size {
      if is_unfair(holdings.value_at(a), holdings.value_at(b)) {
        search.ids.has(holdings.key_at(a)) or search.ids.has(holdings.key_at(b))
      }
    }
  } by {
    prove if not search.ids.has(holdings.key_at(a)) and not search.ids.has(holdings.key_at(b)) {
      not is_above(search.order, a, b) and not is_above(search.order, b, a)
    }
  }

  prove every at in 0..holdings.size {
    if search.ids.has(holdings.key_at(at)) {
      any other_id, other in holdings {
        not search.ids.has(other_id) and clash(holdings.value_at(at), other)
      }
    }
  } by {
    if search.leaders[at] != at { leaders_stay(search, at) }
  }
}

// If another remedy keeps a precedent that ours sets aside, then it sets that one's leader aside.
spec fn Search.counterpart(self, id: Text, other: [Text]) -> Text {
  at = @holdings.position(id) else return id
  leader = @leaders.get(at) else return id
  if other.has(id) or leader >= @holdings.size { id } else { @holdings.key_at(leader) }
}

proof fn remedy_has_the_forced(search: Search, other: [Text]) {
  require are_forced(search.forced, search.holdings, search.protected)
  require is_remedy(other, search.holdings, search.protected.keys())

  claim every id, _ in search.holdings {
    if search.forced.has(id) { other.has(id) }
  }
}

proof fn counterparts_differ(search: Search, other: [Text], a: Text, b: Text) {
  require search.is_done(), is_remedy(other, search.holdings, search.protected.keys())
  require search.ids.has(a), search.ids.has(b), a != b

  claim search.counterpart(a, other) != search.counterpart(b, other)
}

proof fn search_finds_best(search: Search, other: List<Text>) {
  require search.is_done(), is_remedy(other, search.holdings, search.protected.keys())
  require every picked: List<Bool> { is_no_higher(picked, search.leaders, search.order) }

  claim is_as_good_a_remedy(search.ids, other, search.holdings, search.leaning)

  ours = search.ids.keys()

  prove every later in 0..ours.size {
    every earlier in 0..later {
      search.counterpart(ours[earlier], other) != search.counterpart(ours[later], other)
    }
  } by {
    counterparts_differ(search, other, ours[earlier], ours[later])
  }

  pigeonhole(ours, id => search.counterpart(id, other), other)
  if ours.size == other.size {
    picked = search.holdings.keys().map(id => search.forced.has(id) or not other.has(id))
    picks_each_chain(search, other, picked)
    lower_picks_are_less_preferred(search, other, picked)
  }
}

// Whether these are the precedents that another remedy keeps, and those that are forced out.
spec fn Search.are_picked(self, picked: [Bool], other: [Text]) -> Bool {
  picked.size == @holdings.size and every at, is_picked in picked {
    is_picked == (@forced.has(@holdings.key_at(at)) or not other.has(@holdings.key_at(at)))
  }
}

proof fn picks_each_chain(search: Search, other: [Text], picked: [Bool]) {
  require search.is_done(),
    is_remedy(other, search.holdings, search.protected.keys()),
    search.are_picked(picked, other)
  require every named in other {
    any id in search.ids { search.counterpart(id, other) == named }
  }

  claim is_antichain(picked, search.order) and follows_each(picked, search.leaders)

  prove every leader in search.leaders {
    any node in 0..search.leaders.size { picked[node] and search.leaders[node] == leader }
  }
}

proof fn lower_picks_are_less_preferred(search: Search, other: [Text], picked: [Bool]) {
  require search.is_done(),
    is_remedy(other, search.holdings, search.protected.keys()),
    search.are_picked(picked, other)
  require is_antichain(picked, search.order), follows_each(picked, search.leaders)
  require is_no_higher(picked, search.leaders, search.order)

  claim keeps_preferred(search.ids.keys(), other, search.holdings, search.leaning)

  Search { holdings, ids, leaders, leaning, .. } = search
  remedy_has_the_forced(search, other)
  prove every at, leader in leaders {
    if picked[at] and leader != at {
      not other.has(holdings.key_at(at))
        and not ids.has(holdings.key_at(leader))
        and is_preferred(holdings.value_at(leader), holdings.value_at(at), leaning)
    }
  } by {
    prove is_above(search.order, leader, at)
  }

  prove every at in 0..holdings.size {
    if ids.has(holdings.key_at(at)) and not other.has(holdings.key_at(at)) {
      any kept_id, kept in holdings {
        not ids.has(kept_id) and is_preferred(kept, holdings.value_at(at), leaning)
      }
    }
  } by {
    prove picked[at] and leaders[at] != at
  }

  prove every at in 0..holdings.size {
    if other.has(holdings.key_at(at)) and not ids.has(holdings.key_at(at)) {
      any kept_id, kept in holdings {
        not other.has(kept_id) and is_preferred(holdings.value_at(at), kept, leaning)
      }
    }
  } by {
    prove leaders[at] == at and not picked[at]
    prove any node in 0..leaders.size { picked[node] and leaders[node] == at }
  }
}
