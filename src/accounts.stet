// Inviting, joining and logging in.
import json { Json }
import server/account
import server/http { Anyone, Created, NoLimit, Reply, Request, Response, SignedIn, Staff }
import server/members
import server/saved_state
import server/verbs { Verbs }
import ./readers
import ./state { database }

pub fn add_routes(edit router: http.Router<Text>) {
  router.write("POST /invitations", invite)
  router.write("POST /logout", log_out)

  // These hash a password, so they get a longer time limit.
  router.with(members.slow, group => {
    group.write("POST /join", join)
    group.write("POST /login", log_in)
  })
}

data Invited is Json { invitation: Text, expires_at: Moment }

fn invite(head: Staff<Text>, request: Request) -> Response {
  database.write(request, head, (state, tx) => {
    (invitation, expires_at) = state.invitations.issue(tx)
    tx.mark_response_secret()
    Created(Invited { invitation, expires_at }).respond()
  })
}

data Join is Json { name: Text, password: account.Password, invitation: Text }

// server/members limits the rate of joining and logging in.
fn join(_: Anyone<NoLimit>, request: Request, form: Join) -> Response {
  // This is checked first too, or a 409 would tell a stranger which names are taken.
  database.state().invitations.check(form.invitation, Clock.now(), database.members())

  login = members.Login(form.name, form.password)
  members.sign_up_and_log_in(
    request,
    login,
    database,
    (saved_state.Draft { state, tx }, member) => {
      state.invitations.redeem(form.invitation, tx)
      state.filters.start(readers.of_change(tx))
      member.to_member().to_response(201)
    },
  )
}

fn log_in(_: Anyone<NoLimit>, request: Request) -> Response {
  members.log_in_by_name(request, database)
}

fn log_out(caller: SignedIn<Text>, request: Request) -> Response {
  members.log_out(request, caller, database)
}
