// Rigs, and the crews that they belong to.
import sql
import tasks
import server/db { Schema }
import server/scenarios { TestClient }
import /src/access { Role }
import /src/database
import /src/main { with_saved_rows, with_server }
import ./calls { add_account, add_helper, add_rig, admin }

with main

// ## Rigs

test "a rig is only there for its streamer" {
  with_server(() => {
    (ann, bo) = (add_account("ann"), add_account("bo"))
    rig = add_rig(ann)
    expect ann.patch(rig, `{"name":"Attic"}`).status() == 200
    expect ann.patch(rig, `{"name":" "}`).status() == 400
    expect ann.get("/rigs").text_at("items.0.name") == "Attic"
    expect bo.get("/rigs").int_at("items.size") == 0
    expect bo.get(rig).status() == 404 and admin().get(rig).status() == 404
    expect bo.delete(rig).status() == 404 and ann.delete(rig).status() == 204
    expect ann.get(rig).status() == 404
  })
}

// A new role won't compile until it has a caller here.
fn signed_in_as(role: Role) -> TestClient {
  match role {
    :user => add_account("ann")
    :admin => admin()
  }
}

test "a streamer's 51st rig is refused, whoever they are, even if several are added at once" {
  with_server(() => {
    streamer = signed_in_as(each(Role.all))
    for _ in 0..49 { _ = add_rig(streamer) }
    statuses = tasks.map_index(3, _ => streamer.post("/rigs", `{"name":"Last"}`).status())
    expect statuses.sorted() == [201, 409, 409]
    expect streamer.post("/rigs", `{"name":"More"}`).status() == 409
  })
}

test "an admin who already has too many rigs can delete them, and add one once there's room" {
  inserts: List<Sql> = [
    "insert into rig select 'tenant:' || md5(n::text), 'Old' from generate_series(1, 52) n",
    "insert into st_seat (tenant, who, role) select id, 'service:admin', 'streamer' from rig",
  ]
  with_saved_rows(database.Migrations.steps, inserts, () => {
    for _ in 0..3 {
      expect admin().post("/rigs", `{"name":"More"}`).status() == 409
      expect admin().delete("/rigs/{admin().get("/rigs").text_at("items.0.id")}").status() == 204
    }

    statuses = tasks.map_index(3, _ => admin().post("/rigs", `{"name":"Last"}`).status())
    expect statuses.sorted() == [201, 409, 409]
  })
}

// ## Helpers

test "a helper sees the rig until they leave or are removed" {
  with_server(() => {
    ann = add_account("ann")
    rig = add_rig(ann)
    (bo, cy) = (add_helper(ann, rig, "bo"), add_helper(ann, rig, "cy"))
    expect bo.get("/rigs").int_at("items.size") == 1
    expect bo.get("{rig}/crew").json_at("1") == `{"handle":"bo","role":"helper"}`
    expect bo.delete("{rig}/helpers/cy").status() == 403
    expect bo.delete("{rig}/helpers/bo").status() == 204
    expect ann.delete("{rig}/helpers/cy").status() == 204
    expect bo.get(rig).status() == 404 and cy.get(rig).status() == 404
  })
}

test "the streamer stays in charge" {
  with_server(() => {
    ann = add_account("ann")
    rig = add_rig(ann)
    bo = add_helper(ann, rig, "bo")
    expect bo.delete(rig).status() == 403 and bo.delete("{rig}/helpers/ann").status() == 403
    expect bo.put("{rig}/helpers/bo", "").status() == 403
    expect ann.put("{rig}/helpers/nobody", "").status() == 404
    expect ann.put("{rig}/helpers/ann", "").status() == 204
    expect ann.delete("{rig}/helpers/ann").status() == 404
    expect ann.get("{rig}/crew").json_at("0") == `{"handle":"ann","role":"streamer"}`
  })
}

test "a rig's 21st helper is refused" {
  with_server(() => {
    ann = add_account("ann")
    rig = add_rig(ann)
    for n in 0..20 { _ = add_helper(ann, rig, "helper-{n}") }
    _ = add_account("bo")
    expect ann.put("{rig}/helpers/bo", "").status() == 409
  })
}
