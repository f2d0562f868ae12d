// Accounts. Nobody signs themselves up: the manager adds each technician and customer.
import error
import json { Json }
import server/account
import server/http { Anyone, Created, NoLimit, Reply, Request, Response, SignedIn, Staff }
import server/members
import server/verbs { Verbs }
import ./paging { Listing, Wanted }
import ./state { database, Role }

pub fn add_routes(edit router: http.Router<Text>) {
  router.write("POST /logout", log_out)
  router.read("GET /accounts", list)
  router.write("PUT /accounts/:id/disabled", set_disabled)

  // These hash a password, so they get a longer time limit.
  router.with(members.slow, group => {
    group.write("POST /login", log_in)
    group.write("POST /password", change_password)
    group.write("POST /accounts", add)
    group.write("PUT /accounts/:id/password", set_password)
  })
}

// server/members limits this itself.
fn log_in(_: Anyone<NoLimit>, request: Request) -> Response {
  members.log_in_by_name(request, database)
}

fn log_out(caller: SignedIn<Text>, request: Request) -> Response {
  members.log_out(request, caller, database)
}

data PasswordChange is Json { old_password: account.Password, new_password: account.Password }

fn change_password(caller: SignedIn<Text>, request: Request, change: PasswordChange) -> Response {
  PasswordChange { old_password, new_password } = change
  members.new_password(request, caller, old_password, new_password, database, (_, member) => {
    http.json_of(200, view(member))
  })
}

data AccountView is Json { id: Text, name: Text, role: Role, disabled: Bool }

fn view(member: members.Member) -> AccountView {
  AccountView {
    id: member.id,
    name: member.name,
    role: Role.of_rank(member.role),
    disabled: member.disabled,
  }
}

fn list(_: Staff<Text>, wanted: Wanted) -> Listing<AccountView> {
  page = database.members().list(wanted.cursor, wanted.limit)
  Listing { items: page.items.map(member => view(member)), next: page.next }
}

data NewAccount is Json { name: Text, password: Text, role: Role }

fn add(caller: Staff<Text>, request: Request, later: http.Later<NewAccount>) -> Response {
  state.check_is_manager(caller)
  new = later.read()
  password = members.hash_password(new.password, database)
  database.write(request, caller, (_, tx) => {
    id = members.add_account(edit tx, new.name, password, database).id
    members.set_role(edit tx, id, new.role.rank, members.as_staff(caller), database)
    Created(view(error.found(tx.members.get(id)))).respond()
  })
}

data Disabled is Json { disabled: Bool }

fn set_disabled(caller: Staff<Text>, request: Request, id: Str, wanted: Disabled) -> Response {
  state.check_is_manager(caller)
  database.write(request, caller, (_, tx) => {
    // This always leaves an enabled manager, since the store refuses a write whose caller was
    // disabled while it waited.
    if id == tx.user_id {
      fail error.forbidden("you can't disable or enable your own account")
    }

    // `as_staff` wouldn't cover another manager.
    permission = members.allowed_by_app()
    if wanted.disabled {
      members.disable(edit tx, id, permission, database)
    } else {
      members.enable(edit tx, id, permission, database)
    }

    http.empty(204)
  })
}

data NewPassword is Json { password: Text }

fn set_password(
  caller: Staff<Text>,
  request: Request,
  id: Str,
  later: http.Later<NewPassword>,
) -> Response {
  state.check_is_manager(caller)
  password = members.hash_password(later.read().password, database)
  database.write(request, caller, (_, tx) => {
    // With a member of staff's password, a manager could record under their name.
    if error.found(tx.members.get(id)).role != Role.customer.rank {
      fail error.forbidden("only a customer's password can be set")
    }

    members.set_password(edit tx, id, password, members.as_staff(caller), database)
    http.empty(204)
  })
}
