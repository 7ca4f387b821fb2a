// Staff accounts. Nobody can sign up: main adds the fleet managers, who add clerks and drivers.
import error
import json { Json }
import server/account { Password }
import server/http { Anyone, Created, NoLimit, Reply, Request, Response, SignedIn }
import server/members { Member }
import server/verbs { Verbs }
import ./roles { Clerk, Manager, Role }
import ./state { database }

pub fn add_routes(edit router: http.Router<Text>) {
  router.write("POST /logout", log_out)
  router.read("GET /staff", list_staff)
  router.write("DELETE /staff/:id", dismiss)

  // These hash a password, so they get a longer time limit.
  router.with(members.slow, group => {
    group.write("POST /login", log_in)
    group.write("POST /password", change_password)
    group.write("POST /staff", hire)
    group.write("PUT /staff/:id/password", reset_password)
  })
}

data StaffView is Json { id: Text, name: Text, role: Role }

fn view(member: Member) -> StaffView {
  StaffView { id: member.id, name: member.name, role: roles.role_of(member) }
}

// server/members limits the rate of this itself.
fn log_in(_: Anyone<NoLimit>, request: Request) -> Response {
  members.log_in(request, members.login_in(request, "name"), database, (_, member) => {
    http.json_of(200, view(member))
  })
}

fn log_out(caller: SignedIn<Text>, request: Request) -> Response {
  members.log_out(request, caller, database)
}

data PasswordForm is Json { old_password: Password, new_password: Password }

fn change_password(caller: SignedIn<Text>, request: Request, form: PasswordForm) -> Response {
  members.new_password(
    request,
    caller,
    form.old_password,
    form.new_password,
    database,
    (_, member) => { http.json_of(200, view(member)) },
  )
}

data StaffList is Json { staff: List<StaffView> }

fn list_staff(_: Clerk) -> StaffList {
  current = database.members().list().items.filter(member => not member.disabled)
  StaffList { staff: current.map(view) }
}

type HiredRole = Role where it != :manager, "must be clerk or driver"
data StaffForm is Json { name: Text, password: Text, role: HiredRole }

fn hire(manager: Manager, request: Request, form: StaffForm) -> Response {
  password = members.hash_password(form.password, database)
  database.write(request, manager, (_, tx) => {
    added = members.add_account(edit tx, form.name, password, database)
    members.set_role(edit tx, added.id, form.role.rank, members.as_staff(manager), database)
    Created(StaffView { id: added.id, name: added.name, role: form.role }).respond()
  })
}

data ResetForm is Json { password: Text }

fn reset_password(manager: Manager, request: Request, id: Str, form: ResetForm) -> Response {
  password = members.hash_password(form.password, database)
  database.write(request, manager, (_, tx) => {
    if error.found(tx.members.get(id)).disabled { fail error.not_found() }

    // This ends their sessions too. `as_staff` refuses any fleet manager's id.
    members.set_password(edit tx, id, password, members.as_staff(manager), database)
    http.empty(204)
  })
}

// The account is disabled and not removed, so that its past work still has a name. A driver's
// unfinished runs are left with no driver.
fn dismiss(manager: Manager, request: Request, id: Str) -> Response {
  database.write(request, manager, (state, tx) => {
    managers = roles.managers_in_order(tx.members.list().items, state.manager_ids)
    if roles.came_before(managers, id, tx.user_id) {
      // With no password, their login gets 401. One that's only disabled gets 403.
      permission = members.allowed_by_app()
      members.set_password(edit tx, id, members.no_password(), permission, database)
      members.disable(edit tx, id, permission, database)
    } else {
      // `as_staff` refuses any other fleet manager's id.
      members.disable(edit tx, id, members.as_staff(manager), database)
    }

    for run_id in state.schedule.driver_runs(id, tx.now).keys() {
      _ = state.schedule.runs.update(run_id, run => { run.driver = none })
    }

    http.empty(204)
  })
}
