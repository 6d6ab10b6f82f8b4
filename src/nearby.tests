// Saved searches that have a point, and their alerts.
import decimal
import math { pi }
import server/scenarios { becomes_true, checkpoint, set_peer, wait }
import ./helpers {
  add_member, distances_in, emails_for_edit, harbor, harbor_at, ids_in, save_search, search_lines,
  with_server,
}

with scenarios

test "a saved search shows its point as it was typed, and always runs from it" {
  with_server(() => {
    ann = add_member("ann")
    expect save_search(ann, "true", near: "cn85").text_at("near") == "cn85"
    _ = save_search(ann, "distance_mi != null", near: " 46.00000001 ,-123")
    _ = ann.post("/searches", `{"name":"All","filter":"true","near":null}`)
    expect ann.get("/searches").json_at("items")
      == `[{"id":1,"name":"Home","filter":"true","near":"cn85"},`
        + `{"id":2,"name":"Home","filter":"distance_mi != null","near":" 46.00000001 ,-123"},`
        + `{"id":3,"name":"All","filter":"true","near":null}]`

    for body in [harbor, harbor_at("45.6", "-123")] { _ = ann.post("/repeaters", body) }
    expect distances_in(ann.get("/searches/1/repeaters?sort=distance_mi")) == ["6.9", "null"]
    expect distances_in(ann.get("/searches/2/repeaters?near=FN31")) == ["27.6"]
    expect ann.get("/searches/3/repeaters?near=FN31").body == ann.get("/repeaters").body
  })
}

test "a search gets 400 for a bad point, or for naming a distance with no point" {
  with_server(() => {
    ann = add_member("ann")
    var replies = ["CN8", "SN85", "CN85yy", "91,0", "45.5", "NaN,0", "", "1,1\0"]
      .map(near => save_search(ann, "distance_mi < 30", near: near))
      .map(reply => (reply.status(), reply.text_at("field")))
    for near in ["45.5", "[45.5,-123]", `{"text":"CN85"}`] {
      reply = ann.post("/searches", "\{\"name\":\"Home\",\"filter\":\"true\",\"near\":{near}}")
      replies.push((reply.status(), reply.text_at("field")))
    }

    for refusal in replies { expect refusal == (400, "near") }

    pointless = save_search(ann, "distance_mi < 30")
    expect pointless.status() == 400 and pointless.text_at("field") == "distance_mi"
    expect save_search(ann, `distance_mi contains "1"`, near: "CN85").status() == 400
    expect ann.get("/searches").int_at("items.size") == 0

    sorted = ann.get("/searches/{save_search(ann, "true").int_at("id")}/repeaters?sort=distance_mi")
    expect sorted.status() == 400 and sorted.text_at("field") == "distance_mi"
  })
}

test "I hear when a repeater is added in my range, moves in or out, or gains or loses its position" {
  with_server(() => {
    (ann, bob, since) = (add_member("ann"), add_member("bob"), checkpoint())
    _ = save_search(ann, `distance_mi <= 30 and band = "70cm"`, near: "CN85")
    for body in [
      harbor_at("45.6", "-123").replace(`"Harbor Light"`, `"Bald Hill","callsign":"W7ABC"`),
      harbor_at("45.9346", "-123").replace("Harbor Light", "B"),
      harbor_at("45.9352", "-123"),
      copy harbor,
    ] {
      _ = bob.post("/repeaters", body)
      wait(3s)
    }

    expect since.outgoing_calls("MAIL").map(email => email.header("subject"))
      == ["Repeater added: W7ABC 442.100 MHz at Bald Hill", "Repeater added: 442.100 MHz at B"]
    expect search_lines(since, "ann") == ["- Home (6.9 mi)", "- Home (30.0 mi)"]
    found = ann.get("/searches/1/repeaters")
    expect ids_in(found) == [1, 2] and distances_in(found) == ["6.9", "30.0"]
    expect distances_in(ann.get("/repeaters?near=CN85")) == ["6.9", "30.0", "30.1", "null"]

    expect emails_for_edit(bob, 1, `{"latitude":46.5}`) == ["- Home (69.1 mi, was 6.9 mi)"]
    expect emails_for_edit(bob, 1, `{"latitude":47}`) == []
    expect emails_for_edit(bob, 4, `{"latitude":45.5,"longitude":-122.5}`)
      == ["- Home (24.2 mi, was unknown)"]
    expect emails_for_edit(bob, 2, `{"latitude":null,"longitude":null}`)
      == ["- Home (unknown, was 30.0 mi)"]
    expect emails_for_edit(bob, 3, `{"latitude":45.9346}`) == ["- Home (30.0 mi, was 30.1 mi)"]
    expect emails_for_edit(bob, 3, `{"latitude":45.9345}`) == ["- Home (30.0 mi)"]
  })
}

test "I get one email, with the distance from each of my own points that matched" {
  with_server(() => {
    (ann, bob, since) = (add_member("ann"), add_member("bob"), checkpoint())
    _ = save_search(ann, "distance_mi <= 30", near: "CN85")
    _ = save_search(ann, "distance_mi <= 30", name: "Cabin", near: "46,-123")
    _ = save_search(ann, "distance_mi <= 30", name: "Family", near: "FN31")
    for member in [ann, bob] { _ = save_search(member, "true", name: "All") }
    _ = bob.post("/repeaters", harbor_at("45.6", "-123"))
    wait(3s)
    expect search_lines(since, "ann") == ["- Home (6.9 mi)\n- Cabin (27.6 mi)\n- All"]
    expect search_lines(since, "bob") == ["- All"]
  })
}

test "a late email has the distances of its own change, though the entry has moved again" {
  with_server(() => {
    (ann, since) = (add_member("ann"), checkpoint())
    _ = save_search(ann, "true", near: "CN85")
    set_peer("smtp", :down)
    _ = ann.post("/repeaters", harbor)
    for latitude in ["45.6", "46.5"] { _ = ann.patch("/repeaters/1", harbor_at(latitude, "-123")) }
    wait(3s)

    set_peer("smtp", :ok)
    expect becomes_true(15m, () => search_lines(since, "ann").size == 3)
    expect search_lines(since, "ann").sorted()
      == ["- Home (6.9 mi, was unknown)", "- Home (69.1 mi, was 6.9 mi)", "- Home (unknown)"]
  })
}

// ## The very edge of a range

type Tenths = Int where 0 <= it < 5_000

// It saves a search for each distance around the half, and moves an entry across that half by the
// smallest steps that there are. Along a meridian, a mile is a fixed angle.
test "at the very edge of my range, my list and my alerts agree" (tenths: Tenths) {
  set_time_limit(5m)
  with_server(() => {
    ann = add_member("ann")
    (inside, outside) = (decimal.text(tenths, 1), decimal.text(tenths + 1, 1))
    filters = ["distance_mi <= {inside}", "distance_mi = {outside}"]
    for at, filter in filters {
      _ = save_search(ann, filter, name: "{at + 1}", near: "45.5,-123")
    }

    half = (45.5 + (F64(tenths) + 0.5) / 10.0 / 3958.8 * 180.0 / pi) * 1_000_000.0
    middle = half.round().to_int() else panic("that's a latitude")
    var seen = Set<Text>()
    for millionths in [middle - 15, middle - 1, middle, middle + 1, middle + 15] {
      since = checkpoint()
      body = harbor_at(decimal.text(millionths, 6), "-123")
      id = ann.post("/repeaters", body).int_at("id")
      wait(1s)

      var listed = List<Text>()
      for search_id in [1, 2] {
        page = ann.get("/searches/{search_id}/repeaters")
        at = ids_in(page).find(id) else continue
        listed.push("- {search_id} ({distances_in(page)[at]} mi)")
      }

      expect listed.size == 1 and search_lines(since, "ann") == listed
      seen.extend(listed)
    }

    expect seen.keys() == ["- 1 ({inside} mi)", "- 2 ({outside} mi)"]
  })
}
