// Places the power feeds on one rail.
part proofs/least_width

import ./catalog { Feed, Part, has_feed_for }
import ./units { Milliamps, Voltage }

// A feed, and the modules in `start..end` that it supplies. It sits just left of the first of them.
pub data Group { feed: Feed, start: Size, end: Size, load: Milliamps }

// How to choose among the placements that have the fewest feeds. Plans are saved with these names,
// and their machines are built that way, so neither can change. A new rule needs a new case.
pub type FeedRule =
  | longest_runs  // Each feed takes as many modules as any could. Only older installations have it.
  | least_width

spec fn total_draw(parts: [Part]) -> Int { parts.sum(part => part.draw) }

spec fn can_supply(feed: Feed, parts: [Part]) -> Bool {
  total_draw(parts) <= feed.rating and every part in parts { part.voltage == feed.voltage }
}

// Where the group with this index has to start, if there's to be no gap and no overlap.
spec fn boundary(groups: [Group], index: Int) -> Int {
  if 0 < index <= groups.size { groups[index - 1].end } else { 0 }
}

// Each of the first `count` modules is in one group, whose feed is from the catalog, has the
// module's voltage and isn't overloaded.
spec fn is_safe(groups: [Group], parts: [Part], count: Int, feeds: [Feed]) -> Bool {
  boundary(groups, groups.size) == count and every i, group in groups {
    group.start == boundary(groups, i)
      and group.start < group.end <= parts.size
      and feeds.has(group.feed)
      and can_supply(group.feed, parts[group.start..group.end])
  }
}

// No safe placement has fewer feeds.
spec fn is_fewest(groups: [Group], parts: [Part], feeds: [Feed]) -> Bool {
  every other: List<Group> {
    if is_safe(other, parts, parts.size, feeds) { groups.size <= other.size }
  }
}

spec fn total_width(groups: [Group]) -> Int { groups.sum(group => group.feed.width.units) }

// The first group in which the two differ, if there is one, has more modules in `groups`.
spec fn wins_tie(groups: [Group], other: [Group]) -> Bool {
  groups.size == other.size and every i in 0..groups.size {
    other[i].end <= groups[i].end
      or any earlier in 0..i { other[earlier].end != groups[earlier].end }
  }
}

// No safe placement with as many feeds has less width, or has the same and would win the tie.
spec fn is_narrowest(groups: [Group], parts: [Part], feeds: [Feed]) -> Bool {
  every other: List<Group> {
    if is_safe(other, parts, parts.size, feeds) and other.size == groups.size {
      total_width(groups) < total_width(other)
        or (total_width(groups) == total_width(other) and wins_tie(groups, other))
    }
  }
}

// Each load is the total that its group's modules draw.
spec fn has_true_loads(groups: [Group], parts: [Part]) -> Bool {
  every group in groups {
    group.start <= group.end <= parts.size
      and group.load == total_draw(parts[group.start..group.end])
  }
}

// No feed that would do is narrower than this one, or as narrow with a lower rating.
spec fn is_smallest(chosen: Feed, load: Int, feeds: [Feed]) -> Bool {
  every feed in feeds {
    if feed.voltage == chosen.voltage and feed.rating >= load {
      chosen.width < feed.width or (chosen.width == feed.width and chosen.rating <= feed.rating)
    }
  }
}

// No feed could supply this group and the next module too.
spec fn is_full(group: Group, parts: [Part], feeds: [Feed]) -> Bool {
  group.start < group.end < parts.size
    and every feed in feeds { not can_supply(feed, parts[group.start..group.end + 1]) }
}

pub spec fn is_placed_by(rule: FeedRule, groups: [Group], parts: [Part], feeds: [Feed]) -> Bool {
  is_safe(groups, parts, parts.size, feeds)
    and has_true_loads(groups, parts)
    and (every group in groups { is_smallest(group.feed, group.load, feeds) })
    and is_fewest(groups, parts, feeds)
    and match rule {
      :longest_runs => every i in 0..groups.size - 1 { is_full(groups[i], parts, feeds) }
      :least_width => is_narrowest(groups, parts, feeds)
    }
}

pub fn place_feeds(parts: [Part], feeds: [Feed], rule: FeedRule) -> List<Group> {
  require parts.all(part => has_feed_for(feeds, part))
  proved require parts.all(part => has_feed_for(feeds, part))

  claim is_placed_by(rule, result, parts, feeds)

  match rule {
    :longest_runs => place_longest_runs(parts, feeds)
    :least_width => place_least_width(parts, feeds)
  }
}

fn place_least_width(parts: [Part], feeds: [Feed]) -> List<Group> {
  proved require parts.all(part => has_feed_for(feeds, part))

  claim is_placed_by(:least_width, result, parts, feeds)

  tails = best_tails(parts, feeds)
  var groups = List<Group>(), start = 0
  while start < parts.size {
    invariant 0 <= start <= parts.size and is_safe(groups, parts, start, feeds)
    invariant has_true_loads(groups, parts)
    invariant every group in groups { is_smallest(group.feed, group.load, feeds) }
    invariant follows(groups, tails)

    end = tails[start].end
    prove is_possible(tails, start, parts, feeds)
    load = parts[start..end].sum(part => part.draw)
    feed = choose_feed(feeds, parts[start].voltage, load) else panic("a feed reaches that far")
    prove can_supply(feed, parts[start..end])
    prove feed.width.units + tails[end].width == tails[start].width
    groups.push(Group { feed, start, end, load })
    start = end
  }

  proof best_tails_win(groups, tails, parts, feeds)
  groups
}

// A way to supply a rail from some module to its end. It takes `count` feeds, whose widths add up
// to `width` tenths of a millimeter, and the first of them supplies the modules up to `end`.
data Tail { count: Int, width: Int, end: Size }

// Returns the best tail from each module, and last the empty one.
fn best_tails(parts: [Part], feeds: [Feed]) -> List<Tail> {
  claim are_best(result, 0, parts, feeds)

  reaches = feeds.map(feed => find_reaches(parts, feed))
  var tails = List.filled(parts.size + 1, Tail { count: 0, width: 0, end: parts.size })
  for start in reverse 0..parts.size {
    invariant are_best(tails, start, parts, feeds)

    // Fewer modules never need more feeds or width, so each feed is only tried at its full reach.
    var best: Tail? = none
    for index, feed in feeds {
      invariant if best is some(known) {
        start < known.end <= parts.size
          and known.count == tails[known.end].count + 1
          and any first in feeds {
            can_supply(first, parts[start..known.end])
              and known.width == tails[known.end].width + first.width.units
          }
      }

      invariant every done in 0..index {
        reaches[done][start] == start
          or (best is some(known) and is_as_good(known, feeds[done], reaches[done][start], tails))
      }

      end = reaches[index][start]
      prove is_reach(feed, parts, start, end)
      if end == start { continue }
      tail = Tail { count: tails[end].count + 1, width: tails[end].width + feed.width.units, end }
      if best is not some(known) or is_better(tail, known) { best = tail }
    }

    chosen = best else panic("every part has a feed")
    prove every index, feed in feeds {
      every end in start + 1..=parts.size {
        if can_supply(feed, parts[start..end]) { is_as_good(chosen, feed, end, tails) }
      }
    } by {
      reach_is_enough(chosen, feed, start, reaches[index][start], tails, parts, feeds)
    }

    prove is_unbeaten(chosen, start, tails, parts, feeds)
    tails[start] = chosen
    prove is_possible(tails, start, parts, feeds)
    prove is_unbeaten(chosen, start, tails, parts, feeds)
  }

  tails
}

fn is_better(a: Tail, b: Tail) -> Bool { (a.count, a.width, -a.end) < (b.count, b.width, -b.end) }

// For each module, returns the end of the longest run from there that the feed could supply.
fn find_reaches(parts: [Part], feed: Feed) -> List<Size> {
  claim are_reaches(result, parts, feed)

  var reaches = List<Size>(), end = 0, load = 0
  for start, first in parts {
    invariant start <= end <= parts.size and load == total_draw(parts[start..end])
    invariant can_supply(feed, parts[start..end]) and reaches.size == start

    while parts.get(end) is some(next)
        and next.voltage == feed.voltage
        and load + next.draw <= feed.rating {
      invariant start <= end <= parts.size and load == total_draw(parts[start..end])
      invariant can_supply(feed, parts[start..end])

      load += next.draw
      end += 1
    }

    reaches.push(end)
    if end == start { end += 1 } else { load -= first.draw }
  }

  reaches
}

// Each group takes as many modules as any feed could supply, which is what makes them fewest.
fn place_longest_runs(parts: [Part], feeds: [Feed]) -> List<Group> {
  proved require parts.all(part => has_feed_for(feeds, part))

  claim is_placed_by(:longest_runs, result, parts, feeds)

  var groups = List<Group>()
  for at, part in parts {
    invariant is_safe(groups, parts, at, feeds)
    invariant has_true_loads(groups, parts)

    // A group is only closed when it's full, which is what `stays_ahead` relies on.
    invariant every i in 0..groups.size - 1 { is_full(groups[i], parts, feeds) }

    if groups.last() is some(last)
        and last.feed.voltage == part.voltage
        and choose_feed(feeds, part.voltage, last.load + part.draw) is some(feed) {
      groups[groups.size - 1] = Group {
        feed,
        start: last.start,
        end: at + 1,
        load: last.load + part.draw,
      }
    } else {
      feed = choose_feed(feeds, part.voltage, part.draw) else panic("every part has a feed")
      groups.push(Group { feed, start: at, end: at + 1, load: part.draw })
    }
  }

  prove every other: List<Group> {
    if is_safe(other, parts, parts.size, feeds) { groups.size <= other.size }
  } by {
    stays_ahead(groups, other, parts, feeds, other.size)
  }

  groups
}

// The narrowest feed that's enough, and of those the one with the lowest rating.
fn choose_feed(feeds: [Feed], voltage: Voltage, load: Int) -> Feed? {
  claim (result is none) == every feed in feeds { feed.voltage != voltage or feed.rating < load }
  claim if result is some(feed) {
    feeds.has(feed) and feed.voltage == voltage and feed.rating >= load
  }

  claim if result is some(feed) { is_smallest(feed, load, feeds) }

  feeds
    .filter(feed => feed.voltage == voltage and feed.rating >= load)
    .min_by(feed => (feed.width, feed.rating))
}

// After the same number of feeds, no safe placement has got further along the rail than one whose
// groups are full. So none reaches the end with fewer.
proof fn stays_ahead(full: [Group], other: [Group], parts: [Part], feeds: [Feed], count: Int) {
  require is_safe(full, parts, parts.size, feeds), is_safe(other, parts, parts.size, feeds)
  require every i in 0..full.size - 1 { is_full(full[i], parts, feeds) }
  require 0 <= count <= other.size

  claim if count < full.size { boundary(other, count) <= boundary(full, count) }

  if 0 < count < full.size {
    stays_ahead(full, other, parts, feeds, count - 1)
    ours = full[count - 1]
    theirs = other[count - 1]
    if theirs.end > ours.end {
      supplies_fewer(theirs.feed, parts, theirs.start, ours.start, ours.end + 1, theirs.end)
    }
  }
}

// A feed that can supply a run of modules can supply any stretch of it.
proof fn supplies_fewer(feed: Feed, parts: [Part], start: Int, from: Int, to: Int, end: Int) {
  require 0 <= start <= from <= to <= end <= parts.size, can_supply(feed, parts[start..end])

  claim can_supply(feed, parts[from..to])
}
