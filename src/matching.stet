// Decides whom a change concerns.
import filters { Record }
import ./distance { Distances, Miles }
import ./fields
import ./search { Search }

// A saved search, parsed, and how far the changed entry is from its point.
pub data Watch { search_id: Int, member_id: Int, search: Search, distances: Distances }

// `before` is none for an entry that has just been added.
spec fn matched(watch: Watch, before: Record?, after: Record) -> Bool {
  passes(watch.search, after, watch.distances.after_mi)
    or (before is some(earlier) and passes(watch.search, earlier, watch.distances.before_mi))
}

spec fn passes(wanted: Search, entry: Record, miles: Miles?) -> Bool {
  if wanted.point is none {
    wanted.keyed_filter.matches(entry) == true
  } else {
    wanted.keyed_filter.matches(fields.with_distance(entry, miles)) == true
  }
}

// Returns the members to alert, each with the ids of their searches that matched. They're a Map's
// keys, so nobody is there twice.
pub fn members_to_alert(watches: [Watch], before: Record?, after: Record) -> Map<Int, List<Int>> {
  claim every member_id: Int {
    result.has(member_id) == any watch in watches {
      watch.member_id == member_id and matched(watch, before, after)
    }
  }

  // Nobody is told that another member's search matched, or one of their own that didn't.
  claim every member_id, search_ids in result {
    every search_id in search_ids {
      any watch in watches {
        watch.search_id == search_id
          and watch.member_id == member_id
          and matched(watch, before, after)
      }
    }
  }

  // Each search that matched is listed. An email is canceled once all that are listed are deleted.
  claim every watch in watches {
    if matched(watch, before, after) {
      result.get(watch.member_id) is some(search_ids) and search_ids.has(watch.search_id)
    }
  }

  var members = Map<Int, List<Int>>()
  for watch in watches {
    if watch.search.matches(after, watch.distances.after_mi)
        or (before is some(earlier) and watch.search.matches(earlier, watch.distances.before_mi)) {
      members.get_or_insert(watch.member_id, []).push(watch.search_id)
    }
  }

  members
}
