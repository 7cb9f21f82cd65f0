// Which trucks can still pass messages to each other. A message hops from truck to truck, and a
// silent truck isn't counted on to pass it on.
import ./column { Column, Placed }
import ./units { Metres }

// Groups are numbered from 1, at the front. `gap` is the hop to the nearest truck ahead that isn't
// silent, if there is one.
pub data Link { group: Int, gap: Metres? }

// Returns a link for each of the column's placed trucks, or none for one that's silent.
pub fn links(column: Column, range: Metres) -> List<Link?> {
  claim result.size == column.placed.size
  claim are_right(result, column.placed, range)

  var found = List<Link?>(), group = 1, ahead: Size? = none
  for index, truck in column.placed {
    invariant if ahead is some(last) {
      last < index
        and found[last]?.group == some(group)
        and are_silent(column.placed, last + 1, index)
    } else {
      are_silent(column.placed, 0, index)
    }

    if truck.is_silent {
      found.push(none)
      continue
    }

    gap = ahead.map(last => Metres(column.placed[last].fix.position - truck.fix.position))
    if gap is some(hop) and hop > range { group += 1 }
    found.push(Link { group, gap })
    ahead = index
  }

  found
}

// **Groups.** Trucks that are in range of each other share a group. Where two are out of range, and
// no truck that's heard lies between them, they don't. No group's number is used again behind it.
pub spec fn are_right(links: [Link?], placed: [Placed], range: Int) -> Bool {
  links.size <= placed.size and every back in 0..links.size {
    (links[back] is none) == placed[back].is_silent and every front in 0..back {
      if links[front] is some(a) and links[back] is some(b) {
        in_range = placed[front].fix.position - placed[back].fix.position <= range
        a.group <= b.group
          and (not in_range or a.group == b.group)
          and (in_range or not are_silent(placed, front + 1, back) or a.group != b.group)
      } else {
        true
      }
    }
  }
}

spec fn are_silent(placed: [Placed], from: Int, to: Int) -> Bool {
  every index in 0..placed.size {
    if from <= index < to { placed[index].is_silent }
  }
}

pub fn group_count(all: [Link?]) -> Int { all.filter_map(link => link?.group).last() else 0 }
