// Inviting, joining, logging in and leaving.
import error
import json { Json }
import server/account
import server/http { Anyone, Created, NoLimit, Reply, Request, Response, SignedIn, Staff }
import server/members
import server/rules
import server/saved_state
import server/verbs { Verbs }
import ./heads { head_role }
import ./readers
import ./room
import ./state { database, State }

pub fn add_routes(edit router: http.Router<Text>) {
  router.write("POST /invitations", invite)
  router.write("POST /logout", log_out)
  router.read("GET /members", list)
  router.write("DELETE /members/:name", remove)

  // These hash a password, so they get a longer time limit.
  router.with(members.slow, group => {
    group.write("POST /join", join)
    group.write("POST /login", log_in)
    group.write("DELETE /me", leave)
  })

  database.background(edit router, operator => clean_up(operator))
}

fn clean_up(operator: saved_state.Operator) {
  members.clean_up_removed(operator, database, State.forget_member)
}

data Invited is Json { invitation: Text, expires_at: Moment }

fn invite(head: Staff<Text>, request: Request) -> Response {
  room.add(request, head, (state, tx) => {
    (invitation, expires_at) = state.invitations.issue(tx)
    tx.mark_response_secret()
    Created(Invited { invitation, expires_at }).respond()
  })
}

data Join is Json { name: Text, password: account.Password, invitation: Text }

// server/members limits the rate of joining and logging in.
fn join(_: Anyone<NoLimit>, request: Request, form: Join) -> Response {
  // This is checked first too, or a 409 would tell a stranger which names are taken.
  database.state().invitations.check(form.invitation, Clock.now(), database.members())

  login = members.Login(form.name, form.password)
  room.add_member(
    () => members.sign_up_and_log_in(
      request,
      login,
      database,
      (saved_state.Draft { state, tx }, member) => {
        state.invitations.redeem(form.invitation, tx)
        state.filters.start(readers.of_change(tx))
        member.to_member().to_response(201)
      },
    )
  )
}

fn log_in(_: Anyone<NoLimit>, request: Request) -> Response {
  members.log_in_by_name(request, database)
}

fn log_out(caller: SignedIn<Text>, request: Request) -> Response {
  members.log_out(request, caller, database)
}

data MemberView is Json { name: Text, is_head: Bool }
data MemberList is Json { members: List<MemberView> }

fn list(_: SignedIn<Text>) -> MemberList {
  lab = database.members().list().items
  MemberList {
    members: lab.map(member => MemberView { name: member.name, is_head: member.role >= head_role }),
  }
}

fn remove(head: Staff<Text>, request: Request, name: Str) -> Response {
  room.write_even_if_full(request, rules.staff(head), (state, tx) => {
    member = error.found(tx.members.any_by_name(name))
    is_earlier_head = member.role >= head_role
      and state.heads.is_earlier(tx.members.list().items, member.id, tx.user_id)

    // `as_staff` covers everyone but the heads, and refuses those with 403 `outranked`.
    permission = if is_earlier_head { members.allowed_by_app() } else { members.as_staff(head) }
    members.remove_account(edit tx, member.id, permission, database)
    http.empty(204)
  })
}

// Ten minutes after logging in, a member has to send their password to do this.
fn leave(caller: SignedIn<Text>, request: Request) -> Response {
  password = account.password_if_sent(request)
  members.delete_account(request, caller, password, database, password_grace: 600s)
}
