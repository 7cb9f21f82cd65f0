// Which trucks can still pass messages to each other. A message hops from truck to truck, and a
// silent truck isn't counted on to pass it on.
import ./column { Column }
import ./placing { Placed }
import ./units { Metres }

// Groups are numbered from 1, at the front. `gap` is the hop to the nearest truck ahead that isn't
// silent, if there is one.
pub data Link { group: Int, gap: Metres? }

// Returns a link for each of the column's placed trucks, or none for one that's silent.
pub fn links(column: Column, range: Metres) -> List<Link?> {
  claim result.size == column.placed.size
  claim are_right(result, column.placed, range)
  claim are_gaps_right(result, column.placed)
  claim group_count(result) == fronts_among(column.placed, column.placed.size, range)

  var found = List<Link?>(), group = 1, ahead: Size? = none
  for index, truck in column.placed {
    invariant if ahead is some(last) {
      last < index
        and found[last]?.group == some(group)
        and are_silent(column.placed, last + 1, index)
    } else {
      are_silent(column.placed, 0, index)
    }

    invariant group_count(found) == fronts_among(column.placed, index, range)
    invariant group_count(found) == if ahead is none { 0 } else { group }
    invariant ahead is not none or group == 1

    if truck.is_silent {
      found.push(none)
      continue
    }

    gap = ahead.map(last => Metres(column.placed[last].fix.position - truck.fix.position))
    prove is_front(column.placed, index, range)
      == (gap is none or (gap is some(hop) and hop > range))
    if gap is some(hop) and hop > range { group += 1 }
    found.push(Link { group, gap })
    ahead = index
  }

  found
}

// **Groups.** Trucks that are in range of each other share a group. Where two are out of range, and
// no truck that's heard lies between them, they don't. No group's number is used again behind it.
pub spec fn are_right(links: [Link?], placed: [Placed], range: Int) -> Bool {
  links.size <= placed.size and every back in 0..links.size {
    (links[back] is none) == placed[back].is_silent and every front in 0..back {
      if links[front] is some(a) and links[back] is some(b) {
        in_range = placed[front].fix.position - placed[back].fix.position <= range
        a.group <= b.group
          and (not in_range or a.group == b.group)
          and (in_range or not are_silent(placed, front + 1, back) or a.group != b.group)
      } else {
        true
      }
    }
  }
}

// A gap is the distance to the nearest truck ahead that's heard.
pub spec fn are_gaps_right(links: [Link?], placed: [Placed]) -> Bool {
  links.size <= placed.size and every back in 0..links.size {
    if links[back] is some(link) {
      (link.gap is none) == are_silent(placed, 0, back) and every front in 0..back {
        if not placed[front].is_silent and are_silent(placed, front + 1, back) {
          link.gap is some(gap) and gap == placed[front].fix.position - placed[back].fix.position
        }
      }
    }
  }
}

// **Splits.** How many of the first trucks are heard, but have no heard truck in range ahead. Each
// of those is the front of a group.
pub spec fn fronts_among(placed: [Placed], count: Int, range: Int) -> Int {
  range_list(0, count).count(index => is_front(placed, index, range))
}

spec fn is_front(placed: [Placed], index: Int, range: Int) -> Bool {
  placed.get(index) is some(truck) and not truck.is_silent and every ahead in 0..index {
    placed[ahead].is_silent or placed[ahead].fix.position - truck.fix.position > range
  }
}

spec fn are_silent(placed: [Placed], from: Int, to: Int) -> Bool {
  every index in 0..placed.size {
    if from <= index < to { placed[index].is_silent }
  }
}

pub fn group_count(all: [Link?]) -> Int { all.filter_map(link => link?.group).last() else 0 }
