// Runs generated days in the lab on both the server and a plain list, written from NOTES.md. Each
// request has to get the same answer from both, and then every member has to see the same queue.
import server/scenarios { Reply, TestClient, hour, kill, start, wait }
import ./lab {
  accept_as, anchor, assign, correct, hire, lead_with_reference, refusal, register, technician_id,
  true_rings, widths_body, with_server,
}
import ./rings { Widths, Years }
import ./wood

with scenarios

type Member = lead | ann | bo

fn Member.id(self, lead: TestClient) -> Text {
  if self != :lead { return technician_id(lead, @name) }
  lead.get("/samples?status=accepted").text_at("samples.0.accepted_by")
}

// A scene begins in March, and never waits until the next year.
const this_year = 2027

// These overlap each other, the first anchor's years (1700 to 1999) and the future in different
// ways.
table Era  | first: Int | last: Int {
  bare     | 1000       | 1099
  early    | 1650       | 1849
  middle   | 1800       | 1899
  late     | 1900       | 1999
  one_year | 1949       | 1949
  living   | 1990       | 2027
  or_later | 1990       | 2100
  future   | 2028       | 9999
}

fn Era.years(self) -> Years { Years { first: @first, last: @last } }

// A u8 picks one of the samples.
type Step =
  | register(Era?)
  | anchor(Era)
  | claim_next(Member)
  | claim_chosen(Member, u8)
  | release(Member, u8)
  | assign(Member, u8)
  | work(Member)
  | remeasure(u8)
  | accept(u8)
  | wait_half_a_day
  | crash

type Steps = List<Step> where it.size <= 40

type Progress = unmeasured | sent_back(Member) | proposed | accepted

data Piece {
  id: Text,
  number: Int,
  estimate: Years?,
  progress: Progress = :unmeasured,
  holder: Member? = none,
  hours_held: Int = 0,
}

// `pieces` are in the order that they were registered, and `supported` has each accepted series.
data Model { pieces: List<Piece> = [], supported: List<Years> }

// Every sample is from this tree, of 1750 to 1949. Its first technician overlooks a ring.
fn Piece.tree(self) -> Widths {
  wood.remeasured(wood.tree(1, 1750, 200, signal: 0.9), @number)
}

fn Piece.is_open_to(self, member: Member) -> Bool {
  if @holder is some(holder) and holder != member and @hours_held < 24 { return false }
  @progress is :unmeasured or (@progress is :sent_back(first) and first != member)
}

fn Model.need(self, piece: Piece) -> F64 {
  years = if piece.progress is :sent_back(_) {
    Years { first: 1750, last: 1948 }
  } else {
    piece.estimate else return -1.0
  }

  if years.first > this_year { return -1.0 }
  needs = List.filled_by(min(years.last, this_year) - years.first + 1, at => {
    1.0 / F64(1 + @supported.count(it => it.first <= years.first + at <= it.last))
  })

  // This takes out the floats' own rounding, so that equal means are equal.
  (1e10 * needs.sum() / F64(needs.size)).round()
}

fn Model.queue(self, member: Member) -> List<Text> {
  @pieces.filter(it => it.is_open_to(member)).sorted_by(it => -@need(it)).map(it => it.id)
}

fn Model.held_by(self, member: Member) -> Piece? {
  @pieces.first_where(it => it.holder == some(member))
}

fn Model.piece(edit self, id: Str) -> edit Piece {
  @pieces.first_where(it => it.id == id) else panic("no such sample")
}

fn Model.refusal_to_assign(self, piece: Piece, member: Member) -> Text? {
  if member == :lead { return "400 bad_technician" }
  if piece.progress is :proposed | :accepted { return "409 not_open" }
  if (@held_by(member)?.id else piece.id) != piece.id { return "409 holding_another" }
  if piece.progress == :sent_back(member) { "409 not_open" } else { none }
}

fn Model.pick(self, choice: u8) -> Piece { @pieces[Int(choice) % @pieces.size] }

fn Model.lend(edit self, id: Str, member: Member) {
  edit piece = @piece(id)
  piece.holder = member
  piece.hours_held = 0
}

fn Model.move_on(edit self, id: Str, progress: Progress) {
  edit piece = @piece(id)
  piece.progress = progress
  piece.holder = none
}

fn Model.take_step(edit self, step: Step, clients: [TestClient]) {
  lead = clients[Int(Member.lead)]
  match step {
    :register(era) => {
      estimate = era.map(it => it.years())
      @pieces.push(Piece {
        id: register(lead, "sample {@pieces.size}", estimate),
        number: @pieces.size,
        estimate,
      })
    }
    :anchor(era) => if era.last <= this_year {
      widths = wood.tree(200 + @supported.size, era.first, era.last - era.first + 1, signal: 0.9)
      _ = anchor(lead, "anchor {@supported.size}", era.years().first, widths)
      @supported.push(era.years())
    }
    :claim_next(member) => {
      reply = clients[Int(member)].post("/claims", "")
      if (@held_by(member)?.id else @queue(member).first()) is some(id) {
        expect reply.text_at("id") == id
        @lend(id, member)
      } else {
        expect reply.status() == 204
      }
    }
    :claim_chosen(member, choice) => {
      piece = @pick(choice)
      may = piece.is_open_to(member) and (@held_by(member)?.id else piece.id) == piece.id
      reply = clients[Int(member)].post("/samples/{piece.id}/claim", "")
      expect reply.status() == if may { 200 } else { 409 }
      if may { @lend(piece.id, member) }
    }
    :release(member, choice) => {
      piece = @pick(choice)
      status = clients[Int(member)].delete("/samples/{piece.id}/claim").status()
      may = member == :lead or piece.holder == some(member)
      expect status == if piece.holder is none { 409 } else if may { 204 } else { 403 }
      if may { @move_on(piece.id, piece.progress) }
    }
    :assign(member, choice) => {
      piece = @pick(choice)
      reply = assign(lead, piece.id, member.id(lead))
      if @refusal_to_assign(piece, member) is some(expected) {
        expect refusal(reply) == expected
      } else {
        expect reply.text_at("claimed_by") == member.id(lead)
        @lend(piece.id, member)
      }
    }
    :work(member) => {
      @take_step(:claim_next(member), clients)
      piece = @held_by(member) else return
      expect finish(clients[Int(member)], piece).status() == 200
      @move_on(piece.id, if piece.progress is :unmeasured { :sent_back(member) } else { :proposed })
    }
    :remeasure(choice) => {
      piece = @pick(choice)
      may = piece.progress is :sent_back(_) | :proposed
      expect lead.post("/samples/{piece.id}/remeasure", "").status() == if may { 200 } else { 409 }
      if may { @move_on(piece.id, :unmeasured) }
    }
    :accept(choice) => {
      piece = @pick(choice)
      may = piece.progress is :proposed
      expect accept_as(lead, piece.id, 1750, 1949).status() == if may { 200 } else { 409 }
      if may {
        @move_on(piece.id, :accepted)
        @supported.push(Years { first: 1750, last: 1949 })
      }
    }
    :wait_half_a_day => {
      wait(12 * hour)
      for edit piece in @pieces { piece.hours_held += 12 }
    }
    :crash => {
      kill()
      start([])
    }
  }
}

// Measures the sample, or mends its stretch.
fn finish(client: TestClient, piece: Piece) -> Reply {
  if piece.progress is :unmeasured {
    return client.post(
      "/samples/{piece.id}/widths",
      widths_body(wood.overlooking(piece.tree(), 90)),
    )
  }

  sent = client.get("/samples/{piece.id}")
  correct(client, sent, true_rings(sent, piece.tree()))
}

// Leaves a sample that's proposed, one that's sent back, one that's claimed and one that's free, so
// that even a short list of steps has something to act on.
const opening: List<Step> = [
  :register(:middle),
  :work(:ann),
  :work(:bo),
  :register(none),
  :work(:ann),
  :register(:early),
  :claim_next(:bo),
  :register(:late),
  :wait_half_a_day,
]

test "the queue agrees with a plain list" (steps: Steps) {
  set_time_limit(120s)
  with_server(() => {
    lead = lead_with_reference()
    clients = [lead, hire(lead, "ann"), hire(lead, "bo")]
    var model = Model { supported: [Years { first: 1700, last: 1999 }] }
    for step in opening + steps {
      model.take_step(step, clients)
      for member in Member.all {
        shown = clients[Int(member)].get("/queue")
        expect List.filled_by(shown.int_at("waiting"), at => shown.text_at("samples.{at}.id"))
          == model.queue(member)
      }
    }
  })
}
