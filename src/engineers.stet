// Engineers' accounts. Nobody can sign up: an admin adds each one.
import json { Json }
import server/account
import server/db { Tx }
import server/http { Anyone, NoLimit, Request, Response, Staff }
import server/members { Member }
import server/members_sql
import server/verbs { Verbs }
import ./access { Engineer, accounts }

pub fn add_routes(edit router: http.Router<Text>) {
  router.write("POST /logout", log_out)
  router.read("GET /engineers", list)
  router.change("DELETE /engineers/:id", disable)

  // These hash a password, so they get a longer time limit.
  router.with(members.slow, group => {
    group.write("POST /login", log_in)
    group.write("POST /password", change_password)
    group.change_after("POST /engineers", hash, add)
  })
}

// If ADMIN_NAME is new, this adds an admin who outranks all the others, disabled or not. The rank
// is given in the transaction that adds them, so two copies that start at once can't give the same
// one.
pub fn add_admin_from_env() {
  members.add_admin_from_env_with(
    "ADMIN_NAME",
    "ADMIN_PASSWORD",
    accounts,
    access.admin_role,
    (tx, admin) => {
      // The library has no permission for a role above everyone's. This only reaches the new admin.
      rank = access.take_admin_rank(edit tx)
      members.set_role(edit tx, admin.id, rank, members.allowed_by_app(), accounts)
    },
  )
}

// server/members slows down a guesser itself.
fn log_in(_: Anyone<NoLimit>, request: Request) -> Response {
  members.log_in_by_name(request, accounts)
}

fn log_out(engineer: Engineer, request: Request) -> Response {
  members.log_out(request, engineer, accounts)
}

data PasswordChange is Json { old_password: account.Password, password: account.Password }

// This ends all of the engineer's sessions, and replies with the token of a new one.
fn change_password(engineer: Engineer, request: Request, change: PasswordChange) -> Response {
  members.new_password(
    request,
    engineer,
    change.old_password,
    change.password,
    accounts,
    (_, member) => { member.to_response() },
  )
}

data NewEngineer is Json { name: Text, password: Text }
data Hashed { name: Text, hash: members.PasswordHash }

// Hashing is slow, so it's done before the transaction.
fn hash(_: Staff<Text>, take _key: http.CallKey, new: NewEngineer) -> Hashed {
  Hashed { name: new.name, hash: members.hash_password(new.password, accounts) }
}

fn add(_: Staff<Text>, edit tx: Tx, new: Hashed) -> Response {
  members.add_account(edit tx, new.name, new.hash, accounts).to_member().to_response(201)
}

data Listing is Json { items: List<Member> }

// Every engineer may see this, since a patch gives its author by id.
fn list(_: Engineer) -> Listing { Listing { items: members_sql.list().items } }

// The account is kept, so that their patches still have an author. This gets 403 unless its role is
// below the caller's.
fn disable(admin: Staff<Text>, edit tx: Tx, id: Str) {
  members.disable(edit tx, id, members.as_staff(admin), accounts)
}
