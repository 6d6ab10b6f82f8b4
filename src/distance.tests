import server/scenarios { TestClient }
import ./helpers {
  add_member, distances_in, harbor, harbor_at, ids_in, listing, listing_near, with_server,
}

with scenarios

fn add_four(member: TestClient) {
  for body in [
    harbor_at("45.5", "-122.5"),
    harbor,
    harbor_at("45.6", "-123"),
    harbor_at("45.4", "-123"),
  ] {
    expect member.post("/repeaters", body).status() == 201
  }
}

test "a list can be sorted by distance and paged, with ties by id and nulls last" {
  with_server(() => {
    ann = add_member("ann")
    add_four(ann)
    cases: List<(Str, List<Int>, List<Text>)> = [
      ("distance_mi", [3, 4, 1, 2], ["6.9", "6.9", "24.2", "null"]),
      ("-distance_mi,id", [2, 1, 3, 4], ["null", "24.2", "6.9", "6.9"]),
    ]
    for (sort, ids, distances) in cases {
      path = listing_near("45.5, -123", sort: sort)
      expect ids_in(ann.get(path)) == ids and distances_in(ann.get(path)) == distances

      var after = ""
      for at, id in ids {
        page = ann.get("{path}&limit=1&after={after}")
        expect ids_in(page) == [id] and distances_in(page) == [distances[at]]
        expect page.contains(`"next":"`) == (at < 3)
        if at < 3 { after = page.text_at("next") }
      }
    }
  })
}

test "a filter compares the rounded distance, and a null one as it does a null tone" {
  with_server(() => {
    ann = add_member("ann")
    add_four(ann)
    cases: List<(Str, List<Int>)> = [
      ("distance_mi = 6.9", [3, 4]),
      ("distance_mi > 6.9", [1]),
      ("distance_mi > 10", [1]),
      ("distance_mi < 20000", [1, 3, 4]),
      ("distance_mi = null", [2]),
      ("distance_mi != 6.9", [1, 2]),
      ("distance_mi not in (24.2, 7)", [2, 3, 4]),
      ("distance_mi < latitude and latitude >= 45.5", [1, 3]),
    ]
    for (filter, ids) in cases {
      expect (filter, ids_in(ann.get(listing_near("45.5, -123", filter)))) == (filter, ids)
    }

    expect ann.get(listing_near("CN85", `distance_mi = "6.9"`)).status() == 400
  })
}

test "distances go by the great circle, across the date line, at a pole and to the far side" {
  with_server(() => {
    ann = add_member("ann")
    for (latitude, longitude, near, miles) in [
      ("41.714775", "-72.72726", "fn31PR", "1.4"),
      ("41.714775", "-72.72726", "FN31", "20.5"),
      ("0", "-179.9", "0,179.9", "13.8"),
      ("0", "-180", "0,180", "0.0"),
      ("90", "120", "90,0", "0.0"),
      ("-45.5", "57", "CN85", "12436.9"),
      ("-90", "0", "90,0", "12436.9"),
    ] {
      id = ann.post("/repeaters", harbor_at(latitude, longitude)).int_at("id")
      expect distances_in(ann.get(listing_near(near, "id = {id}"))) == [miles]
    }
  })
}

test "a listed entry has a distance only if there's a point, and is otherwise the same" {
  with_server(() => {
    ann = add_member("ann")
    added = ann.post("/repeaters", harbor_at("45.6", "-123")).body
    expect ann.get("/repeaters").json_at("items.0") == added
    expect ann.get("/repeaters?near=CN85").json_at("items.0")
      == added.replace("}", `,"distance_mi":6.9}`)
  })
}

test "a list gets 400 for a bad point, or for naming a distance with no point" {
  with_server(() => {
    ann = add_member("ann")
    for near in ["CN8", "SN85", "CN85yy", "91,0", "45.5", "NaN,0", "", " "] {
      reply = ann.get(listing_near(near, "distance_mi < 30"))
      expect (near, reply.status(), reply.text_at("field")) == (near, 400, "near")
    }

    for path in [
      listing("distance_mi < 30"),
      listing("true or not 1 = distance_mi"),
      listing("true", sort: "distance_mi"),
      listing("true", sort: "id,-distance_mi"),
    ] {
      reply = ann.get(path)
      expect (path, reply.status(), reply.text_at("field")) == (path, 400, "distance_mi")
    }
  })
}
