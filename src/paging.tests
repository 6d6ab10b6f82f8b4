// A search that's edited between two of its pages.
import server/scenarios { Reply, TestClient }
import ./helpers {
  Spot, add_member, edit_search, harbor_at, ids_and_distances_in, ids_in, move_to, save_search,
  with_server,
}

with scenarios

fn add_entries(member: TestClient) {
  for latitude in ["45.4", "45.3", "44.6"] {
    expect member.post("/repeaters", harbor_at(latitude, "-123")).status() == 201
  }
}

fn page(member: TestClient, sort: Str, after: Str = "", id: Int = 1) -> Reply {
  member.get("/searches/{id}/repeaters?sort={sort}&limit=2&after={after}")
}

fn says_to_start_again(reply: Reply) -> Bool {
  reply.status() == 400 and reply.text_at("field") == "after" and reply.contains("start again")
}

test "once my search has moved, a page by distance has to start again, and any other goes on" {
  with_server(() => {
    ann = add_member("ann")
    add_entries(ann)
    _ = save_search(ann, "true", near: "CN85")
    first = page(ann, "distance_mi")
    expect ids_and_distances_in(first) == ([1, 2], ["6.9", "13.8"])
    (by_distance, by_id) = (first.text_at("next"), page(ann, "id").text_at("next"))

    _ = edit_search(ann, `{"name":"New house"}`)
    expect ids_and_distances_in(page(ann, "distance_mi", by_distance)) == ([3], ["62.2"])

    _ = edit_search(ann, `{"near":"CN84"}`)
    expect says_to_start_again(page(ann, "distance_mi", by_distance))
    again = page(ann, "distance_mi")
    expect ids_and_distances_in(again) == ([3, 2], ["6.9", "55.3"])
    expect ids_and_distances_in(page(ann, "distance_mi", again.text_at("next"))) == ([1], ["62.2"])
    expect ids_and_distances_in(page(ann, "id", by_id)) == ([3], ["6.9"])
  })
}

test "retyping my point isn't a move, and moving it back doesn't undo one" {
  with_server(() => {
    ann = add_member("ann")
    add_entries(ann)
    _ = save_search(ann, "true", near: "+045.5, -1.23e2")
    first = page(ann, "distance_mi")
    expect ids_and_distances_in(first) == ([1, 2], ["6.9", "13.8"])
    next = first.text_at("next")

    expect edit_search(ann, `{"near":"CN85"}`).status() == 200
    expect ids_and_distances_in(page(ann, "distance_mi", next)) == ([3], ["62.2"])

    for body in [`{"near":"CN84"}`, `{"near":"CN85"}`] {
      expect edit_search(ann, body).status() == 200
      refused = page(ann, "distance_mi", next)
      expect refused.status() == 400 and refused.text_at("code") == "point_moved"
    }
  })
}

const sorts: List<Text> = ["distance_mi", "-distance_mi", "mode,distance_mi,-id", "id", "-latitude"]

// Going on from `first` either lists the rest from the search's present point, or is refused. It's
// refused just if it's by distance, and `first` was measured from somewhere else.
fn check_rest(member: TestClient, id: Int, sort: Str, first: Reply, from: Spot, now: Spot) {
  rest = page(member, sort, first.text_at("next"), id)
  if sort.contains("distance_mi") and now == :nowhere {
    expect rest.status() == 400 and rest.text_at("field") == "distance_mi"
  } else if sort.contains("distance_mi") and from.place != now.place {
    expect (sort, from, now, says_to_start_again(rest)) == (sort, from, now, true)
  } else {
    expect ids_in(first) + ids_in(rest)
      == ids_in(member.get("/searches/{id}/repeaters?sort={sort}"))
  }
}

test "wherever a search moves from and to, no page skips or repeats an entry" {
  set_time_limit(2m)
  sort = each(sorts)
  with_server(() => {
    ann = add_member("ann")
    add_entries(ann)
    id = save_search(ann, "true", near: Spot.home.near).int_at("id")
    for from in Spot.all.filter(spot => spot != :nowhere) {
      for to in Spot.all {
        move_to(ann, id, from)
        first = page(ann, sort)
        move_to(ann, id, to)
        check_rest(ann, id, sort, first, from, to)
      }
    }
  })
}

type Meanwhile = rename | new_filter | move(Spot)

// A point that has moved and come back may have either answer, so that isn't judged.
test "nor does it after any edits" (edits: [Meanwhile; 4]) {
  set_time_limit(5m)
  with_server(() => {
    ann = add_member("ann")
    add_entries(ann)
    id = save_search(ann, "true", near: Spot.home.near).int_at("id")
    firsts = sorts.map(sort => page(ann, sort))

    var now = Spot.home, has_moved = false
    for at, meanwhile in edits {
      match meanwhile {
        :rename => expect edit_search(ann, "\{\"name\":\"Name {at}\"}").status() == 200
        :new_filter => expect edit_search(ann, "\{\"filter\":\"id > -{at}\"}").status() == 200
        :move(spot) => {
          move_to(ann, id, spot)
          now = spot
        }
      }

      if now.place != Spot.home.place { has_moved = true } else if has_moved { continue }
      for which, sort in sorts { check_rest(ann, id, sort, firsts[which], :home, now) }
    }
  })
}

test "a page by distance can't go on from another list's, which had another point" {
  with_server(() => {
    ann = add_member("ann")
    add_entries(ann)
    for near in ["CN85", "CN84"] { _ = save_search(ann, "true", near: near) }
    for other in [
      page(ann, "distance_mi", id: 2),
      ann.get("/repeaters?near=CN84&sort=distance_mi&limit=2"),
    ] {
      expect says_to_start_again(page(ann, "distance_mi", other.text_at("next")))
    }
  })
}

// The entries are on the meridian between these points, so each is equally far from both.
test "a `next`, and its refusal, are the same for two points that list the same pages" {
  var seen = Set<List<Text>>()
  for near in ["45.5,-122.5", "45.5,-123.5"] {
    with_server(() => {
      ann = add_member("ann")
      add_entries(ann)
      _ = save_search(ann, "true", near: near)
      nexts = sorts.map(sort => page(ann, sort).text_at("next"))
      _ = edit_search(ann, `{"near":"CN84"}`)
      seen.add(nexts + [page(ann, sorts[0], nexts[0]).body])
    })
  }

  expect seen.size == 1
}
