// Accounts. Nobody signs up by themselves: an admin adds each member.
import error
import json { Json }
import server/account
import server/http { Anyone, Created, NoLimit, Reply, Request, Response, SignedIn, Staff }
import server/members
import server/verbs { Verbs }
import ./access { Role }
import ./state { database }

pub fn add_routes(edit router: http.Router<Text>) {
  router.write("POST /logout", log_out)
  router.read("GET /members", list_members)
  router.write("PUT /members/:id/role", set_role)
  router.write("DELETE /members/:id", remove_member)

  // These hash a password, so they get a longer time limit.
  router.with(members.slow, group => {
    group.write("POST /login", log_in)
    group.write("PUT /me/password", change_password)
    group.write("POST /members", add_member)
  })
}

// Adds an admin, unless a member has ever had their name. The library only knows the current
// members, and the names that it has added. It logs a refusal, and the server still starts.
pub fn add_admin_from_env() {
  members.add_admin_from_env_with(
    "ADMIN_NAME",
    "ADMIN_PASSWORD",
    database,
    Role.admin.rank,
    (draft, admin) => {
      // Looking each name up compares it just as signing in does.
      if draft.state.used_names().any(name => draft.tx.members.by_name(name)?.id == admin.id) {
        fail error.conflict("A removed member had that name.", code: "taken")
      }
    },
  )
}

// server/members limits the rate of logins itself.
fn log_in(_: Anyone<NoLimit>, request: Request) -> Response {
  members.log_in_by_name(request, database)
}

fn log_out(caller: SignedIn<Text>, request: Request) -> Response {
  members.log_out(request, caller, database)
}

data PasswordChange is Json { old_password: account.Password, new_password: account.Password }

fn change_password(caller: SignedIn<Text>, request: Request, sent: PasswordChange) -> Response {
  members.new_password(
    request,
    caller,
    sent.old_password,
    sent.new_password,
    database,
    (_, member) => { http.json_of(200, view_of(member)) },
  )
}

data MemberView is Json { id: Text, name: Text, role: Role }
data MemberList is Json { members: List<MemberView> }

fn view_of(member: members.Member) -> MemberView {
  role = Role.all.first_where(it => it.rank == member.role) else panic("an unknown role")
  MemberView { id: member.id, name: member.name, role }
}

fn list_members(_: Staff<Text>) -> MemberList {
  MemberList { members: database.members().list().items.map(view_of) }
}

data NewMember is Json { name: Text, password: Text, role: Role }

fn add_member(admin: Staff<Text>, request: Request, new: NewMember) -> Response {
  password = members.hash_password(new.password, database)
  database.write(request, admin, (_, tx) => {
    member = members.add_account(edit tx, new.name, password, database)
    members.set_role(edit tx, member.id, new.role.rank, members.as_staff(admin), database)
    Created(MemberView { id: member.id, name: member.name, role: new.role }).respond()
  })
}

data RoleChange is Json { role: Role }

fn set_role(admin: Staff<Text>, request: Request, id: Str, sent: RoleChange) -> Response {
  database.write(request, admin, (_, tx) => {
    members.set_role(edit tx, id, sent.role.rank, access.permission_over(tx, id), database)
    http.empty(204)
  })
}

// Their filings belong to the regulator, and stay.
fn remove_member(admin: Staff<Text>, request: Request, id: Str) -> Response {
  database.write(request, admin, (state, tx) => {
    member = tx.members.get(id)
    members.remove_account(edit tx, id, access.permission_over(tx, id), database)
    state.removed_members.insert(id, member?.name else panic("only a member can be removed"))
    http.empty(204)
  })
}
