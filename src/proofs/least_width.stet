// Why following the best tails gives the fewest feeds, and then the least width.
part of power

// The feed could supply the modules in `start..end`, but not the next one too.
spec fn is_reach(feed: Feed, parts: [Part], start: Int, end: Int) -> Bool {
  0 <= start <= end <= parts.size
    and can_supply(feed, parts[start..end])
    and (end == parts.size or not can_supply(feed, parts[start..end + 1]))
}

spec fn are_reaches(reaches: [Size], parts: [Part], feed: Feed) -> Bool {
  reaches.size == parts.size and every start, end in reaches { is_reach(feed, parts, start, end) }
}

// The tail from `start` is one feed, followed by the tail from where that stops.
spec fn is_possible(tails: [Tail], start: Int, parts: [Part], feeds: [Feed]) -> Bool {
  0 <= start < tails.size
    and start < tails[start].end <= parts.size < tails.size
    and tails[start].count == tails[tails[start].end].count + 1
    and any feed in feeds {
      can_supply(feed, parts[start..tails[start].end])
        and tails[start].width == tails[tails[start].end].width + feed.width.units
    }
}

spec fn costs_less(tail: Tail, count: Int, width: Int) -> Bool {
  tail.count < count or (tail.count == count and tail.width < width)
}

spec fn costs_at_most(tail: Tail, count: Int, width: Int) -> Bool {
  tail.count < count or (tail.count == count and tail.width <= width)
}

// `tail` is at least as good as having this feed supply the modules up to `end`.
spec fn is_as_good(tail: Tail, feed: Feed, end: Int, tails: [Tail]) -> Bool {
  if not 0 <= end < tails.size { return false }
  (count, width) = (tails[end].count + 1, tails[end].width + feed.width.units)
  costs_less(tail, count, width) or (costs_at_most(tail, count, width) and end <= tail.end)
}

spec fn is_unbeaten(tail: Tail, start: Int, tails: [Tail], parts: [Part], feeds: [Feed]) -> Bool {
  0 <= start and every feed in feeds {
    every end in start + 1..=parts.size {
      if can_supply(feed, parts[start..end]) { is_as_good(tail, feed, end, tails) }
    }
  }
}

// The tails from `from` on are the best.
spec fn are_best(tails: [Tail], from: Int, parts: [Part], feeds: [Feed]) -> Bool {
  0 <= from
    and tails.size == parts.size + 1
    and tails[parts.size].count == 0
    and tails[parts.size].width == 0
    and every start in from..parts.size {
      is_possible(tails, start, parts, feeds)
        and is_unbeaten(tails[start], start, tails, parts, feeds)
    }
}

// Each group starts the best tail from its first module.
spec fn follows(groups: [Group], tails: [Tail]) -> Bool {
  every group in groups {
    group.start < tails.size
      and group.end < tails.size
      and tails[group.start].end == group.end
      and tails[group.start].count == tails[group.end].count + 1
      and tails[group.start].width == tails[group.end].width + group.feed.width.units
  }
}

// A later tail never costs more, since the earlier one's feeds could supply it.
proof fn later_costs_no_more(tails: [Tail], from: Int, to: Int, parts: [Part], feeds: [Feed]) {
  require are_best(tails, from, parts, feeds), from <= to <= parts.size

  claim costs_at_most(tails[to], tails[from].count, tails[from].width)

  if from < to {
    later_costs_no_more(tails, from + 1, to, parts, feeds)

    // If the first feed has more modules, it could start one later, and the next tail is no worse.
    if from + 1 < tails[from].end {
      prove is_unbeaten(tails[from + 1], from + 1, tails, parts, feeds)
    }
  }
}

// A tail that's as good as a feed at its full reach is as good as that feed stopping anywhere.
proof fn reach_is_enough(
  tail: Tail,
  feed: Feed,
  start: Int,
  reach: Int,
  tails: [Tail],
  parts: [Part],
  feeds: [Feed],
) {
  require are_best(tails, start + 1, parts, feeds), is_reach(feed, parts, start, reach)
  require reach == start or is_as_good(tail, feed, reach, tails)

  claim every end in start + 1..=parts.size {
    if can_supply(feed, parts[start..end]) { is_as_good(tail, feed, end, tails) }
  } by {
    if end <= reach { later_costs_no_more(tails, end, reach, parts, feeds) }
  }
}

// No safe placement supplies the modules from its group `index` on at less cost than the best tail.
proof fn bounds_rest(other: [Group], index: Int, tails: [Tail], parts: [Part], feeds: [Feed]) {
  require are_best(tails, 0, parts, feeds), is_safe(other, parts, parts.size, feeds)
  require 0 <= index <= other.size

  claim costs_at_most(
    tails[boundary(other, index)],
    other.size - index,
    total_width(other[index..]),
  )

  if index < other.size {
    bounds_rest(other, index + 1, tails, parts, feeds)
    group = other[index]
    prove is_unbeaten(tails[group.start], group.start, tails, parts, feeds)
  }
}

// Groups that follow the best tails cost just what those say.
proof fn costs_match(groups: [Group], index: Int, tails: [Tail], parts: [Part], feeds: [Feed]) {
  require are_best(tails, 0, parts, feeds),
    is_safe(groups, parts, parts.size, feeds),
    follows(groups, tails)
  require 0 <= index <= groups.size

  claim tails[boundary(groups, index)].count == groups.size - index
  claim tails[boundary(groups, index)].width == total_width(groups[index..])

  if index < groups.size { costs_match(groups, index + 1, tails, parts, feeds) }
}

// If the rest of a placement costs just what the best tail does, it doesn't win the tie.
proof fn rest_loses_tie(
  groups: [Group],
  other: [Group],
  index: Int,
  tails: [Tail],
  parts: [Part],
  feeds: [Feed],
) {
  require are_best(tails, 0, parts, feeds),
    is_safe(groups, parts, parts.size, feeds),
    follows(groups, tails)
  require is_safe(other, parts, parts.size, feeds), other.size == groups.size
  require 0 <= index <= other.size, boundary(other, index) == boundary(groups, index)
  require tails[boundary(other, index)].count == other.size - index
  require tails[boundary(other, index)].width == total_width(other[index..])

  claim every i in index..groups.size {
    other[i].end <= groups[i].end
      or any earlier in index..i { other[earlier].end != groups[earlier].end }
  }

  if index < other.size {
    bounds_rest(other, index + 1, tails, parts, feeds)
    group = other[index]
    prove is_as_good(tails[group.start], group.feed, group.end, tails)
    if group.end == groups[index].end {
      rest_loses_tie(groups, other, index + 1, tails, parts, feeds)
    }
  }
}

proof fn best_tails_win(groups: [Group], tails: [Tail], parts: [Part], feeds: [Feed]) {
  require are_best(tails, 0, parts, feeds), is_safe(groups, parts, parts.size, feeds)
  require follows(groups, tails)

  claim is_fewest(groups, parts, feeds) and is_narrowest(groups, parts, feeds)

  costs_match(groups, 0, tails, parts, feeds)
  prove every other: List<Group> {
    if is_safe(other, parts, parts.size, feeds) {
      costs_at_most(tails[0], other.size, total_width(other))
    }
  } by {
    bounds_rest(other, 0, tails, parts, feeds)
  }

  prove every other: List<Group> {
    if is_safe(other, parts, parts.size, feeds)
        and other.size == groups.size
        and total_width(other) == total_width(groups) {
      wins_tie(groups, other)
    }
  } by {
    rest_loses_tie(groups, other, 0, tails, parts, feeds)
  }
}
