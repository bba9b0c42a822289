// One level of headings, such as the regions or the quarters. A level turns the caller's keys into
// numbers, so that the rest of the package needn't know their types.

// The order of a level's headings. `as_found` is the order in which the records first have each
// key.
pub type Order = ascending | descending | as_found

// Whether a level has a heading that stands for all of its other headings, with its place and
// label.
pub type Total = omitted | first(Text) | last(Text)

// `labels` has the text of each heading, in order, and `ranks` has the position there of each
// record's heading.
pub type Level {
  pub readonly labels: List<Text>,
  pub readonly ranks: List<Int>,
  pub readonly total: Total,
}
  claim every rank in @ranks { 0 <= rank < @labels.size }

// The text of the heading that a record is under.
pub spec fn Level.label_of(self, record: Int) -> Text { @labels[@ranks[record]] }

// Makes a level from the key of each record.
pub fn Level.new<K: Ordered + Key + Shown + Copy>(
  keys: [K],
  order: Order,
  take total: Total,
) -> Level {
  // Two records share a heading exactly if they have the same key.
  claim result.ranks.size == keys.size
  claim every i in 0..keys.size {
    every j in 0..keys.size { (result.ranks[i] == result.ranks[j]) == (keys[i] == keys[j]) }
  }

  // A record's heading shows its own key.
  claim every record, key in keys { result.label_of(record) == "{key}" }
  claim result.total == old total

  claim every i in 0..keys.size {
    every j in 0..keys.size {
      if result.ranks[i] < result.ranks[j] {
        match order {
          :ascending => keys[i] < keys[j]
          :descending => keys[i] > keys[j]
          :as_found => is_found_before(keys, keys[i], keys[j])
        }
      }
    }
  }

  var distinct = Set.of(keys).keys()
  prove every later, key in distinct {
    every earlier in 0..later { is_found_before(keys, distinct[earlier], key) }
  }

  match order {
    :ascending => distinct.sort()
    :descending => distinct.sort_with((a, b) => a > b)
    :as_found => {}
  }

  var rank_of = Map<K, Int>()
  for rank, key in distinct {
    invariant every known, at in rank_of { 0 <= at < distinct.size and distinct[at] == known }

    rank_of[key] = rank
  }

  Level { labels: distinct.map(key => "{key}"), ranks: keys.map(key => rank_of[key]), total }
}

// Whether the key `a` first appears before `b` does.
pub spec fn is_found_before<K: Equal>(keys: [K], a: K, b: K) -> Bool {
  (keys.find(a) else -1) < (keys.find(b) else -1)
}
