// Coordinators add accounts, and hand out their tokens.
import error
import json { Json }
import sql { Row }
import server/auth
import server/db { Page, Tx }
import server/http { Created }
import server/row
import server/verbs { Verbs }
import ./access { Coordinator, FirstCoordinator, Role }
import ./bodies { NoBody }
import ./lists { Paging }

pub fn add_routes(edit router: http.Router<access.Identity>) {
  router.change("POST /coordinators", add_coordinator)
  router.read("GET /coordinators", list_coordinators)

  // A token is never stored, so a retry can't be sent the same one. It gets a new one.
  router.change("POST /accounts/:id/token", replace_token, key: :ignored)
}

pub type Name = Text where 1 <= it.char_count() <= 200

// Returns the id of a new account, which has no token yet.
pub fn add(coordinator: Coordinator, edit tx: Tx, name: Str, role: Role) -> Int {
  row.required(
    tx.execute_one<Int>(
      "insert into {access.accounts(coordinator)} (name, role) values ({name}, {role}) returning id"
    )
  )
}

data NewCoordinator is Json { name: Name }
pub data Added is Json { id: Int }

fn add_coordinator(first: FirstCoordinator, edit tx: Tx, new: NewCoordinator) -> Created<Added> {
  Created(Added { id: add(first.coordinator, edit tx, new.name, :coordinator) })
}

data Summary is Json, Row { id: Int, name: Text }

fn list_coordinators(coordinator: Coordinator, paging: Paging) -> Page<Summary> {
  db.page<Summary>(access.accounts(coordinator).where("role = 'coordinator'"), "id", paging.page())
}

// The account's last token stops working. The body is read late, since a 403 comes before its 400.
fn replace_token(
  coordinator: Coordinator,
  edit tx: Tx,
  id: Int,
  body: http.Later<NoBody>,
) -> http.Response {
  role = tx.one<Role>("select role from {access.accounts(coordinator)} where id = {id}")
  if role is some(:coordinator) and not coordinator.is_first {
    fail error.forbidden("Only the first coordinator may issue a coordinator's token.")
  }

  _ = body.read()
  if role is none { fail error.not_found() }
  if id == access.admin_id {
    fail error.conflict("To replace that token, change ADMIN_TOKEN.", code: "token_is_a_setting")
  }

  token = auth.new_token()
  tx.must_change(
    "update {access.accounts(coordinator)} set token_hash = {token.hash} where id = {id}"
  )
  http.json_with_token(201, "token", token)
}
