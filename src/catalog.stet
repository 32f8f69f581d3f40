// The routes that register samples and show them, and the years that they cover.
import error
import format
import json { Json }
import server/http { Created, Reply, Request, Response, SignedIn, Staff }
import server/verbs { Verbs }
import ./coverage { Span }
import ./overhang { Extent }
import ./rings { Series, Widths, Year, Years }
import ./sample { Acceptance, NewLabel, Sample, Status }
import ./state { database, whole_reference }
import ./views { RunView, SampleView }

pub fn add_routes(edit router: http.Router<Text>) {
  router.write("POST /samples", register)
  router.with(whole_reference, group => group.write("POST /anchors", add_anchor))
  router.read("GET /samples", list)
  router.read("GET /samples/:id", show)
  router.write("DELETE /samples/:id", remove)
  router.read("GET /reference", show_reference)
}

data NewSample is Json { label: NewLabel, estimate: Years? }

fn register(lead: Staff<Text>, request: Request, new: NewSample) -> Response {
  database.write(request, lead, (state, tx) => {
    id = tx.new_id()
    sample = Sample { label: new.label, estimate: new.estimate }
    state.add_sample(id, sample)
    Created(views.summary(id, sample, state)).respond()
  })
}

// An anchor is a series whose years are known some other way, as from a living tree. It's accepted
// on the lead's word, which is how the reference begins.
data NewAnchor is Json { label: NewLabel, first_year: Year, widths: Widths }

fn add_anchor(lead: Staff<Text>, request: Request, new: NewAnchor) -> Response {
  database.write(request, lead, (state, tx) => {
    series = Series.dated(new.first_year, new.widths, rings.year_of(tx.now))
      else fail error.bad_request("the last ring would be in the future", code: "future_year")

    id = tx.new_id()
    acceptance = Acceptance {
      series,
      measured_by: tx.user_id,
      accepted_by: tx.user_id,
      reference_version: state.reference_version,
    }

    sample = Sample { label: new.label, stage: :accepted(acceptance) }
    state.add_sample(id, sample)
    if state.original_of(id, new.widths) is not none {
      fail error.conflict("those widths are a copy of an accepted series", code: "duplicate")
    }

    Created(views.summary(id, sample, state)).respond()
  })
}

type PageSize = Int where 1 <= it <= 200
data Wanted is http.Query { status: Status?, from: Text = "", limit: PageSize = 50 }

data SamplePage is Json { samples: List<SampleView>, next: Text? }

fn list(_: SignedIn<Text>, request: Request, wanted: Wanted) -> SamplePage {
  database.read(request, state => {
    var extent: Extent? = none
    page = if wanted.status is some(status) {
      state.samples
        .all_with_key(it => it.status, status.name)
        .page(
          wanted.from,
          wanted.limit,
          (id, it) => views.summary_in_list(id, it, state, edit extent),
        )
    } else {
      state.samples.all().page(
        wanted.from,
        wanted.limit,
        (id, it) => views.summary_in_list(id, it, state, edit extent),
      )
    }

    SamplePage { samples: page.items, next: page.next }
  })
}

fn show(_: SignedIn<Text>, request: Request, id: Str) -> SampleView {
  database.read(request, state => views.detail(id, state.sample(id), state))
}

fn remove(lead: Staff<Text>, request: Request, id: Str) -> Response {
  database.write(request, lead, (state, _) => {
    if state.sample(id).stage is not :unmeasured {
      fail error.conflict("only a sample without widths can be removed", code: "wrong_status")
    }

    state.samples.remove(id)
    http.empty(204)
  })
}

data UncheckedView { sample: Text, rings: format.Flat<RunView> }
data ReferenceView is Json { series: Int, coverage: List<Span>, unchecked: List<UncheckedView> }

fn show_reference(_: SignedIn<Text>, request: Request) -> ReferenceView {
  database.read(request, state => ReferenceView {
    series: state.samples.count_by(it => it.status, Status.accepted.name),
    coverage: state.coverage().spans(),
    unchecked: state.unchecked()
      .map(((sample, run)) => UncheckedView { sample, rings: format.Flat(views.of_run(run)) }),
  })
}
