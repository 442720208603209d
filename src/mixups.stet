// Finds two names that may be one name, typed in two ways. look_alikes.stet and slips.stet each
// define one kind of mix-up, and the search here serves both.
import ./look_alikes
import ./slips

pub type Mixup = look_alike | slip

pub fn Mixup.is_between(self, first: Str, second: Str) -> Bool {
  match self {
    :look_alike => look_alikes.are_alike(first, second)
    :slip => slips.differ_by_slip(first, second)
  }
}

// Two names can only be mixed up if they have the same key.
fn Mixup.key_of(self, name: Str) -> Text {
  match self {
    :look_alike => look_alikes.shape_of(name)
    :slip => slips.key_of(name)
  }
}

// A quick test that most names pass. One that does is its own key, so no two of them are mixed up.
fn Mixup.is_ordinary(self, name: Str) -> Bool {
  match self {
    :look_alike => look_alikes.is_ascii_without_quotes(name)
    :slip => slips.is_ascii_without_capitals_or_stops(name)
  }
}

// A label or a feature, and the number of a line that has it.
pub data Mention { name: Str, line_number: Int }

// The positions of two mentions whose names are mixed up in this way, the earlier one first.
pub fn Mixup.find_pair(self, mentions: [Mention]) -> (Size, Size)? {
  claim if result is some((i, j)) {
    i < j < mentions.size and @is_between(mentions[i].name, mentions[j].name)
  }

  claim if result is none {
    every a in mentions {
      every b in mentions { not @is_between(a.name, b.name) }
    }
  }

  // First compare the names that aren't ordinary, and store where each spelling first comes. A key
  // needs a list, since Löß and Löss share one and aren't a slip. Any two spellings of one shape
  // are look-alikes, so there a list never gets a second item.
  var spellings = Map<Text, List<Size>>()
  for at, Mention { name, .. } in mentions {
    invariant every key, stored in spellings {
      every i in stored {
        i < at and not @is_ordinary(mentions[i].name) and @key_of(mentions[i].name) == key
      }
    }

    invariant every each in mentions[..at] {
      @is_ordinary(each.name)
        or (spellings.get(@key_of(each.name)) is some(stored)
          and any i in stored { mentions[i].name == each.name })
    }

    invariant every a in mentions[..at] {
      every b in mentions[..at] {
        @is_ordinary(a.name) or @is_ordinary(b.name) or not @is_between(a.name, b.name)
      }
    }

    if @is_ordinary(name) { continue }
    edit earlier = spellings.get_or_insert(@key_of(name), [])
    if earlier.any(i => mentions[i].name == name) { continue }
    if earlier.first_where(i => @is_between(mentions[i].name, name)) is some(i) { return (i, at) }
    earlier.push(at)
  }

  if spellings.is_empty() { return none }

  // Then look up each ordinary name among those.
  for at, Mention { name, .. } in mentions {
    invariant every a in mentions[..at] {
      every b in mentions { not (@is_ordinary(a.name) and @is_between(b.name, a.name)) }
    }

    if @is_ordinary(name)
        and spellings.get(name) is some(others)
        and others.first_where(i => @is_between(mentions[i].name, name)) is some(other) {
      return (min(at, other), max(at, other))
    }
  }

  none
}
