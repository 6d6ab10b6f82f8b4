import ./spelling

fn in_county(county: Str) -> Record { Map.of_pairs([("county", :text(spelling.key_of(county)))]) }

fn watch(search_id: Int, member_id: Int, filter: Str) -> Watch {
  parsed = search.parse(filter, origin: none)
  Watch { search_id, member_id, search: parsed, distances: Distances {} }
}

fn watches() -> List<Watch> {
  [
    watch(search_id: 1, member_id: 10, filter: `county = "North"`),
    watch(search_id: 2, member_id: 20, filter: `county = "Coast"`),
    watch(search_id: 3, member_id: 10, filter: `county in ("North", "Coast")`),
    watch(search_id: 4, member_id: 30, filter: `county = "Valley"`),
  ]
}

test "a new entry concerns those whose searches it matches, once each" {
  expect members_to_alert(watches(), none, in_county("North")) == Map.of_pairs([(10, [1, 3])])
  expect members_to_alert(watches(), none, in_county("Desert")).is_empty()
  expect members_to_alert([], none, in_county("North")).is_empty()
}

test "an edit concerns the searches that the entry leaves, as well as those that it enters" {
  expect members_to_alert(watches(), in_county("North"), in_county("Coast"))
    == Map.of_pairs([(10, [1, 3]), (20, [2])])
  expect members_to_alert(watches(), in_county("Valley"), in_county("Desert"))
    == Map.of_pairs([(30, [4])])
}

test "a negated search doesn't match an entry that didn't exist" {
  not_north = watch(search_id: 1, member_id: 10, filter: `county != "North"`)
  expect members_to_alert([not_north], none, in_county("North")).is_empty()
}
