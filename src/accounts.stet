// Logging in and out, and the technicians' accounts. Nobody can sign themselves up, or one person
// could be both the first technician and the second.
import json { Json }
import server/account
import server/http { Anyone, Created, NoLimit, Reply, Request, Response, SignedIn, Staff }
import server/members
import server/verbs { Verbs }
import ./state { database, lead_role }

pub fn add_routes(edit router: http.Router<Text>) {
  router.write("POST /logout", log_out)
  router.read("GET /technicians", list_technicians)
  router.write("DELETE /technicians/:id", disable_technician)

  // Hashing a password needs a longer time limit.
  router.with(members.slow, group => {
    group.write("POST /login", log_in)
    group.write("POST /password", change_password)
    group.write("POST /technicians", add_technician)
  })
}

// server/members limits the rate of logins itself.
fn log_in(_: Anyone<NoLimit>, request: Request) -> Response {
  members.log_in_by_name(request, database)
}

fn log_out(caller: SignedIn<Text>, request: Request) -> Response {
  members.log_out(request, caller, database)
}

data NewPassword is Json { old_password: account.Password, password: account.Password }

fn change_password(caller: SignedIn<Text>, request: Request, new: NewPassword) -> Response {
  members.new_password(request, caller, new.old_password, new.password, database, (_, member) => {
    member.to_response()
  })
}

data NewTechnician is Json { name: Text, password: Text }
data Technician is Json { id: Text, name: Text, disabled: Bool = false }
data Technicians is Json { technicians: List<Technician> }

fn add_technician(lead: Staff<Text>, request: Request, new: NewTechnician) -> Response {
  hash = members.hash_password(new.password, database)
  database.write(request, lead, (_, tx) => {
    member = members.add_account(edit tx, new.name, hash, database)
    Created(Technician { id: member.id, name: member.name }).respond()
  })
}

fn list_technicians(_: Staff<Text>) -> Technicians {
  found = database.members().list().items.filter(member => member.role < lead_role)
  Technicians {
    technicians: found.map(it => Technician { id: it.id, name: it.name, disabled: it.disabled }),
  }
}

// The account is kept, since samples record who measured them.
fn disable_technician(lead: Staff<Text>, request: Request, id: Str) -> Response {
  database.write(request, lead, (_, tx) => {
    members.disable(edit tx, id, members.as_staff(lead), database)
    http.empty(204)
  })
}
