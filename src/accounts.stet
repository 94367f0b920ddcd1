// Signing up, logging in, passwords, roles, and removing an account.
import error
import json { Json }
import unicode
import server/account
import server/http { Anyone, NoLimit, Request, Response, SignedIn, Staff }
import server/members { Member }
import server/verbs { Verbs }
import ./access { Role }
import ./paging { Listing, Wanted }
import ./ranks
import ./state { database, State }

pub fn add_routes(edit router: http.Router<Text>) {
  router.write("POST /logout", log_out)
  router.read("GET /me", show_me)
  router.read("GET /members", list)
  router.write("PUT /members/:id/role", set_role)
  router.write("DELETE /members/:id", remove)

  // These hash a password, so they get a longer time limit.
  router.with(members.slow, group => {
    group.write("POST /join", join)
    group.write("POST /login", log_in)
    group.write("PUT /me/password", change_password)
    group.write("DELETE /me", leave)
  })

  members.on_removed(edit router, database, State.remove_member)
}

// The library adds a `token` to this.
data LoginReply is Json {
  id: Text,
  name: Text,
  role: Role,
  disabled: Bool,
  invited: Bool,
  guest: Bool,
  unconfirmed: Bool,
}

fn welcome(member: Member) -> Response {
  Member { id, name, role: rank, disabled, invited, guest, unconfirmed } = member
  role = ranks.role_of(rank)
  http.json_of(200, LoginReply { id, name, role, disabled, invited, guest, unconfirmed })
}

// server/members limits these two itself.
fn join(_: Anyone<NoLimit>, request: Request) -> Response {
  login = members.login_in(request, "name")
  members.sign_up_and_log_in(request, login, database, (_, new) => welcome(new.to_member()))
}

fn log_in(_: Anyone<NoLimit>, request: Request) -> Response {
  login = members.login_in(request, "name")
  members.log_in(request, login, database, (_, member) => welcome(member))
}

fn log_out(caller: SignedIn<Text>, request: Request) -> Response {
  members.log_out(request, caller, database)
}

// The library ends all of the caller's sessions, and adds a new one's `token` to the reply.
fn change_password(caller: SignedIn<Text>, request: Request) -> Response {
  old_password = account.password_in(request, "old_password")
  new_password = account.password_in(request, "new_password")
  if database.members().get(caller.id) is some(me) { check_new_password_is_not(me.name, request) }
  members.new_password(request, caller, old_password, new_password, database, (_, member) => {
    welcome(member)
  })
}

// The library refuses a member's name as their password only when they join. A `Password` can't be
// compared, so this reads the field again as text.
fn check_new_password_is_not(name: Str, request: Request) {
  // That fails if it has a NUL, which no name does.
  password = account.text_in(request, "new_password") catch error.Error { status: 400, .. } {
    return
  }

  if folded(password) == folded(name) {
    fail error.bad_request(
      "the password can't be the name that you sign in with",
      code: "bad_password",
    )
  }
}

// Going through both cases makes "ẞ", "ß" and "ss" alike, as they are to /join.
fn folded(text: Str) -> Text {
  unicode.upper(unicode.lower(unicode.nfc(unicode.trim(text))))
}

// Ten minutes after logging in, a member has to send their password to do this.
fn leave(caller: SignedIn<Text>, request: Request) -> Response {
  password = account.password_if_sent(request)
  members.confirm_caller(request, caller, password, database, grace: 600s)
  database.write(request, caller, (_, tx) => {
    if is_only_admin(tx.members, tx.user_id) {
      fail error.conflict("make someone else an admin first", code: "last_admin")
    }

    tx.allow_when_full()
    members.remove_account(edit tx, tx.user_id, members.as_self(), database)
    http.empty(204)
  })
}

// This reads the saved role, since a caller may have been promoted since their request began.
// Accounts have no index by role, so it looks for another admin a page at a time.
fn is_only_admin(everyone: members.Members, id: Str) -> Bool {
  if everyone.get(id) is not some(member) or not is_admin(member) { return false }
  var cursor = ""
  loop {
    page = everyone.list(cursor, 1_000)
    if page.items.any(other => is_admin(other) and other.id != id) { return false }
    cursor = page.next else return true
  }
}

fn is_admin(member: Member) -> Bool { ranks.role_of(member.role) is :admin }

data Profile is Json { id: Text, name: Text, role: Role }

fn profile_of(member: Member) -> Profile {
  Profile { id: member.id, name: member.name, role: ranks.role_of(member.role) }
}

fn show_me(caller: SignedIn<Text>) -> Profile {
  profile_of(error.found(database.members().get(caller.id)))
}

fn list(_: Staff<Text>, wanted: Wanted) -> Listing<Profile> {
  page = database.members().list(wanted.from, wanted.limit)
  Listing { items: page.items.map(profile_of), next: page.next }
}

data NewRole is Json { role: Role }

// `as_staff` covers only members whom the caller outranks, so nobody demotes an equal.
fn set_role(caller: Staff<Text>, request: Request, id: Str, new: NewRole) -> Response {
  database.write(request, caller, (_, tx) => {
    if new.role is :moderator | :admin { access.check_role(tx, :admin) }

    rank = ranks.rank_when_given(new.role, held: error.found(tx.members.get(id)).role)
    members.set_role(edit tx, id, rank, members.as_staff(caller), database)
    http.empty(204)
  })
}

// `State.remove_member` deletes their rows afterward, as it does when a member leaves.
fn remove(caller: Staff<Text>, request: Request, id: Str) -> Response {
  database.write(request, caller, (_, tx) => {
    tx.allow_when_full()
    members.remove_account(edit tx, id, members.as_staff(caller), database)
    http.empty(204)
  })
}
