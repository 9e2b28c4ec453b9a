// Engineers' accounts and sessions, and admins' ranks.
import sql
import server/scenarios { Reply, anonymous, as_user, kill, move_clock, start }
import /src/main { admin_settings, password_of, with_old_database, with_server }
import /src/samples { removing }
import ./helpers/api {
  add_model, fetch, log_in, post_batch, post_engineer, post_key, post_password, post_patch,
  post_station, set_up_batch, try_login, with_key,
}

with scenarios

test "the admin logs in with the password from the settings" {
  with_server(() => {
    expect try_login("admin", "a guess at it").status() == 401
    expect try_login("admin", password_of("admin")).text_at("token").size > 16
  })
}

test "only the admin adds and disables engineers" {
  with_server(() => {
    (admin, batch) = set_up_batch()
    ann_id = post_engineer(admin, "ann").text_at("id")
    expect post_engineer(admin, "ann").status() == 409
    ann = log_in("ann")
    expect post_engineer(ann, "bo").status() == 403
    expect post_engineer(anonymous(), "bo").status() == 401
    expect ann.delete("/engineers/{ann_id}").status() == 403
    expect post_patch(ann, batch, [removing("gamma")]).status() == 201

    expect admin.delete("/engineers/{ann_id}").status() == 204
    expect ann.get("/models").status() == 401
    expect try_login("ann", password_of("ann")).status() == 403
    expect post_engineer(admin, "Ann").status() == 409
    expect admin.get("/batches/{batch}/patches").text_at("items.0.author") == ann_id
    expect admin.get("/engineers").text_at("items.1.id") == ann_id
  })
}

test "the admin can't disable themselves, and an engineer can't disable the admin" {
  with_server(() => {
    admin = log_in("admin")
    _ = post_engineer(admin, "ann")
    path = "/engineers/{admin.get("/engineers").text_at("items.0.id")}"
    expect admin.delete(path).status() == 403 and log_in("ann").delete(path).status() == 403
    expect admin.get("/models").status() == 200
  })
}

fn start_with_admin(name: Str) { start(admin_settings(name, password_of(name))) }

fn id_of(name: Str) -> Text { try_login(name, password_of(name)).text_at("id") }

test "a new admin can disable an earlier one, who isn't brought back by their name" {
  with_server(() => {
    start_with_admin("first")
    start_with_admin("second")
    (first, second) = (log_in("first"), log_in("second"))
    expect first.delete("/engineers/{id_of("second")}").status() == 403
    expect second.delete("/engineers/{id_of("second")}").status() == 403
    expect post_engineer(first, "ann").status() == 201
    expect first.delete("/engineers/{id_of("ann")}").status() == 204

    batch = post_batch(first, add_model(first, "TFT-240"), "week 1").int_at("id")
    station = with_key(post_key("first", post_station(first, "line 1", batch).int_at("id")))
    expect second.delete("/engineers/{id_of("first")}").status() == 204
    expect first.get("/models").status() == 401 and fetch(station).status() == 200

    start_with_admin("first")
    expect try_login("first", password_of("first")).status() == 403
    expect post_engineer(second, "bo").status() == 201
  })
}

test "a name that has been used changes nobody's rank or password" {
  name = each("admin", "ADMIN", "second", "ann")
  with_server(() => {
    start_with_admin("second")
    second = log_in("second")
    _ = post_engineer(second, "ann")
    listed = second.get("/engineers").body

    start(admin_settings(name, "a different secret"))
    expect second.get("/engineers").body == listed
    expect try_login(name, "a different secret").status() == 401
    expect log_in("admin").delete("/engineers/{id_of("second")}").status() == 403
  })
}

test "an account's name is compared without its case, or how its accents were typed" {
  with_server(() => {
    start_with_admin("Admin")
    admin = log_in("admin")
    listed = admin.get("/engineers")
    expect listed.int_at("items.size") == 1
    expect (listed.text_at("items.0.name"), listed.int_at("items.0.role")) == ("admin", 1)

    for (name, same) in [("line_a", "LINE_A"), ("Zoë", "zoe\u{308}")] {
      expect post_engineer(admin, name).status() == 201
      expect post_engineer(admin, same).status() == 409
      expect try_login(" {same} ", password_of(name)).text_at("name") == name
    }
  })
}

test "an account's name is up to 64 bytes, all visible, and can be part of a path" {
  with_server(() => {
    admin = log_in("admin")
    malformed: List<Text> = ["", " a", "a ", "a\tb", "a\u{200b}b", "a/b", ".", ".."]
    for name in malformed + ["a".repeat(65), "é".repeat(33), "a".repeat(100)] {
      expect post_engineer(admin, name).status() == 400
    }

    start_with_admin("a".repeat(65))
    expect admin.get("/engineers").int_at("items.size") == 1
    expect post_engineer(admin, "a".repeat(64)).status() == 201
    expect post_engineer(admin, "a b").status() == 201
  })
}

test "a new admin outranks the others, even if the clock has gone back" {
  with_server(() => {
    kill()
    move_clock(-24h)
    start_with_admin("second")
    expect log_in("admin").delete("/engineers/{id_of("second")}").status() == 403
    expect log_in("second").delete("/engineers/{id_of("admin")}").status() == 204
  })
}

// As the version before ranks stored them. The rows aren't in the order that they joined.
const unranked_members: Sql = """
  insert into st_member (id, name, login_name, role, disabled, stamp) values
    ('m06647bea8f7a365b8d16a4610b029864', 'third', 'third', 1, false, ''),
    ('m06647bea6b9f9579d6cf820c5a6fc9f2', 'ann', 'ann', 0, false, ''),
    ('m06647bea4eaa90cfb21507c3072b9c5d', 'first', 'first', 1, false, ''),
    ('m06647bea6cf3edb16557b1818ddc77e7', 'second', 'second', 1, false, '')
  """

test "admins from before there were ranks get them in order, below any new admin" {
  with_old_database(lacks: "admin_rank", rows: unranked_members, () => {
    admin = log_in("admin")
    listed = admin.get("/engineers")
    for at, ranked in ["first 1", "ann 0", "second 2", "third 3", "admin 4"] {
      expect "{listed.text_at("items.{at}.name")} {listed.int_at("items.{at}.role")}" == ranked
      expect admin.delete("/engineers/{listed.text_at("items.{at}.id")}").status()
        == if at < 4 { 204 } else { 403 }
    }
  })
}

type Admin = admin | second | third | fourth
type AdminAction = start_with(Admin) | disable(by: Admin, whom: Admin)
type AdminActions = List<AdminAction> where it.size <= 12

test "an admin can disable just the ones who were added earlier" (actions: AdminActions) {
  with_server(() => {
    var added: List<Admin> = [:admin], disabled = Set<Admin>()
    var logins: List<Reply> = [try_login("admin", password_of("admin"))]
    for action in actions {
      match action {
        :start_with(who) => {
          start_with_admin(who.name)
          login = try_login(who.name, password_of(who.name))
          expect login.status() == if disabled.has(who) { 403 } else { 200 }
          if not added.has(who) {
            added.push(who)
            logins.push(login)
          }
        }
        :disable(by, whom) => {
          (rank, their_rank) = (added.find(by) else continue, added.find(whom) else continue)
          caller = as_user(by.name).with_login(logins[rank])
          expected = if disabled.has(by) { 401 } else if their_rank < rank { 204 } else { 403 }
          expect caller.delete("/engineers/{logins[their_rank].text_at("id")}").status() == expected
          if expected == 204 { disabled.add(whom) }
        }
      }
    }
  })
}

test "a session ends at a logout, or at a new password" {
  with_server(() => {
    (first, second) = (log_in("admin"), log_in("admin"))
    expect first.post("/logout", "").status() == 204
    expect first.get("/models").status() == 401 and second.get("/models").status() == 200

    renewed = as_user("admin").with_login(post_password(second, "a newer secret"))
    expect second.get("/models").status() == 401 and renewed.get("/models").status() == 200
    expect try_login("admin", password_of("admin")).status() == 401
    expect try_login("admin", "a newer secret").status() == 200
  })
}

test "a session ends 30 days after its login, though it's used every day" {
  with_server(() => {
    admin = log_in("admin")
    for later in List.filled(29, 24h) + [23h] {
      move_clock(later)
      expect admin.get("/models").status() == 200
    }

    move_clock(2h)
    expect admin.get("/models").status() == 401
  })
}

test "an engineer's 21st session ends one of the others" {
  with_server(() => {
    sessions = List.filled_by(21, _ => log_in("admin"))
    statuses = sessions.map(client => client.get("/models").status())
    expect statuses.sorted() == List.filled(20, 200) + [401] and statuses[20] == 200
  })
}
