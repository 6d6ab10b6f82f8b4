// A search that's edited between two of its pages.
import server/scenarios { Reply, TestClient }
import ./helpers {
  add_member, distances_in, edit_search, harbor_at, ids_in, save_near, with_server,
}

with scenarios

fn add_entries(member: TestClient) {
  for latitude in ["45.4", "45.3", "44.6"] {
    expect member.post("/repeaters", harbor_at(latitude, "-123")).status() == 201
  }
}

fn page(member: TestClient, sort: Str, after: Str = "", id: Int = 1) -> Reply {
  member.get("/searches/{id}/repeaters?sort={sort}&limit=2&after={after}")
}

fn shown(reply: Reply) -> (List<Int>, List<Text>) { (ids_in(reply), distances_in(reply)) }

fn says_to_start_again(reply: Reply) -> Bool {
  reply.status() == 400 and reply.text_at("field") == "after" and reply.contains("start again")
}

test "once my search has moved, a page by distance has to start again, and any other goes on" {
  with_server(() => {
    ann = add_member("ann")
    add_entries(ann)
    _ = save_near(ann, "CN85", "true")
    first = page(ann, "distance_mi")
    expect shown(first) == ([1, 2], ["6.9", "13.8"])
    (by_distance, by_id) = (first.text_at("next"), page(ann, "id").text_at("next"))

    _ = edit_search(ann, `{"name":"New house"}`)
    expect shown(page(ann, "distance_mi", by_distance)) == ([3], ["62.2"])

    _ = edit_search(ann, `{"near":"CN84"}`)
    expect says_to_start_again(page(ann, "distance_mi", by_distance))
    again = page(ann, "distance_mi")
    expect shown(again) == ([3, 2], ["6.9", "55.3"])
    expect shown(page(ann, "distance_mi", again.text_at("next"))) == ([1], ["62.2"])
    expect shown(page(ann, "id", by_id)) == ([3], ["6.9"])
  })
}
