// The staff's accounts, and signing in. An account can be disabled but never removed or renamed, so
// the history can always say who made a move.
import error
import json { Json }
import server/account { Password }
import server/auth
import server/db { Tx }
import server/http { Anyone, NoLimit, Request, Response, SignedIn, Staff }
import server/members { Member }
import server/members_sql
import server/password_reset
import server/tables
import server/verbs { Verbs }

const accounts = members_sql.Accounts {}

// The library calls this role and those above it "staff". Here every member is staff, and an admin
// manages the accounts whose roles are lower than their own.
pub const admin_role = 1
type Admin = Staff<Text>

pub fn add_routes(edit router: http.Router<Text>) {
  router.with(members.slow, group => {
    group.write("POST /join", join)
    group.write("POST /login", log_in)
    group.write("POST /password", change_password)
  })

  router.write("POST /logout", log_out)
  router.read("GET /members", list_members)
  router.change("POST /members/:id/disable", disable)
  router.change("POST /members/:id/enable", enable)

  // A code is never stored, so a retry can't be sent the same one. It gets a new one.
  router.change("POST /members", invite, key: :ignored)
  router.change("POST /members/:id/reset", reset_password, key: :ignored)
}

// The database raises a new admin's role above all the others (see "rank_admins").
pub fn add_admin_from_settings() {
  members.add_admin_from_env("ADMIN_NAME", "ADMIN_PASSWORD", accounts, role: admin_role)
}

pub fn identify(request: http.SignInRequest) -> auth.SignIn<Text> {
  members_sql.identify_caller(request, accounts)
}

// ## A member's own account
// The library limits the guesses at a code or a password. Strangers may call the first two routes,
// so those never read the rotation.

data Joining is Json { code: Text, password: Password }

fn join(_: Anyone<NoLimit>, request: Request, form: Joining) -> Response {
  claim never uses tables.Shared.rows
  claim never uses tables.Shared.whole

  password_reset.finish(request, form.code, form.password, accounts, (_, _) => http.empty(204))
}

fn log_in(_: Anyone<NoLimit>, request: Request) -> Response {
  claim never uses tables.Shared.rows
  claim never uses tables.Shared.whole

  members.log_in_by_name(request, accounts)
}

fn log_out(member: SignedIn<Text>, request: Request) -> Response {
  members.log_out(request, member, accounts)
}

data PasswordChange is Json { old_password: Password, new_password: Password }

fn change_password(
  caller: SignedIn<Text>,
  request: Request,
  take form: PasswordChange,
) -> Response {
  members.new_password(
    request,
    caller,
    form.old_password,
    form.new_password,
    accounts,
    (_, member) => { member.to_response() },
  )
}

// ## Managing accounts

// These are the fields of `Member.to_response`. A Member's own JSON is the library's saved form.
data MemberView {
  id: Text,
  name: Text,
  role: Int,
  disabled: Bool,
  invited: Bool,
  guest: Bool,
  unconfirmed: Bool,
}

data Members is Json { items: List<MemberView> }

fn list_members(_: Admin) -> Members {
  items = members_sql.list().items.map(member => {
    Member { id, name, role, disabled, invited, guest, unconfirmed } = member
    MemberView { id, name, role, disabled, invited, guest, unconfirmed }
  })

  Members { items }
}

data Invitation is Json { name: Text }

// Members choose their own passwords, so that an admin doesn't know one to make moves under.
fn invite(admin: Admin, edit tx: Tx, invitation: Invitation) -> Response {
  code = auth.new_token()
  member =
    password_reset.invite_by_hand(edit tx, invitation.name, code, members.as_staff(admin), accounts)
  member.to_response(201).with_token("code", code)
}

// Ends the member's password and sessions, and invites them again. A disabled member can't hold a
// code, so they're enabled in the same transaction, and their old password never works in between.
fn reset_password(admin: Admin, edit tx: Tx, id: Str) -> Response {
  member = error.found(tx.find<members_sql.MemberName>(members_sql.member_names(), id))
  enable(admin, edit tx, id)
  members.set_password(edit tx, id, members.no_password(), members.as_staff(admin), accounts)
  invite(admin, edit tx, Invitation { name: member.name })
}

fn disable(admin: Admin, edit tx: Tx, id: Str) {
  members.disable(edit tx, id, members.as_staff(admin), accounts)
}

fn enable(admin: Admin, edit tx: Tx, id: Str) {
  members.enable(edit tx, id, members.as_staff(admin), accounts)
}
