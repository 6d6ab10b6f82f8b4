// The routes that read and edit the directory.
import server/db { Page }
import server/http { SignedIn }
import server/owned
import server/verbs { Verbs }
import ./access
import ./band_plan
import ./repeater { Repeater }

pub fn add_routes(edit router: http.Router<Text>) {
  router.read("GET /band-plan", (_: SignedIn<Text>) => band_plan.published())
  router.read("GET /repeaters", list)
}

fn list(member: SignedIn<Text>, paging: owned.Wanted<100>) -> Page<Repeater> {
  db.page<Repeater>(access.repeaters(member), "id", paging.page())
}
