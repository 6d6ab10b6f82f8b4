import ./spelling

fn in_county(county: Str) -> Record { Map.of_pairs([("county", :text(spelling.key_of(county)))]) }

fn watches() -> List<Watch> {
  [
    Watch { search_id: 1, member_id: 10, search: search.parse(`county = "North"`) },
    Watch { search_id: 2, member_id: 20, search: search.parse(`county = "Coast"`) },
    Watch { search_id: 3, member_id: 10, search: search.parse(`county in ("North", "Coast")`) },
    Watch { search_id: 4, member_id: 30, search: search.parse(`county = "Valley"`) },
  ]
}

test "a new entry concerns those whose searches it matches, once each" {
  expect members_to_alert(watches(), none, in_county("North")) == Map.of_pairs([(10, [1, 3])])
  expect members_to_alert(watches(), none, in_county("Desert")).is_empty()
  expect members_to_alert([], none, in_county("North")).is_empty()
}

test "an edit concerns the searches that the entry leaves, as well as those that it enters" {
  expect members_to_alert(watches(), in_county("North"), in_county("Coast"))
    == Map.of_pairs([(10, [1, 3]), (20, [2])])
  expect members_to_alert(watches(), in_county("Valley"), in_county("Desert"))
    == Map.of_pairs([(30, [4])])
}

test "a negated search doesn't match an entry that didn't exist" {
  not_north = Watch { search_id: 1, member_id: 10, search: search.parse(`county != "North"`) }
  expect members_to_alert([not_north], none, in_county("North")).is_empty()
}
