// The routes that register samples and show them.
import json { Json }
import server/http { Created, Reply, Request, Response, Staff }
import server/verbs { Verbs }
import ./rings { Years }
import ./sample { Label, Sample }
import ./state { database }

pub fn add_routes(edit router: http.Router<Text>) { router.write("POST /samples", register) }

data NewSample is Json { label: Label, estimate: Years? }
data Registered is Json { id: Text, label: Text, estimate: Years? }

fn register(lead: Staff<Text>, request: Request, new: NewSample) -> Response {
  database.write(request, lead, (state, tx) => {
    id = tx.new_id()
    state.add_sample(id, Sample { label: new.label, estimate: new.estimate })
    Created(Registered { id, label: new.label, estimate: new.estimate }).respond()
  })
}
