// Keeps several drafts open while others are saved and released, in a drawn order. A plain model
// notes what each release touched on every draft that's open, and reads no clock.
import json
import random
import server/scenarios { TestClient, kill, move_clock, start }
import ./helpers {
  add_company, approval, conflicts, day, delist, dividend, draft, draft_body, member, name_company,
  price, publish, remove_dividend, remove_price, remove_split, remove_ticker, split, ticker,
  with_server,
}

// With so few things, the drafts often meet. One company's id begins with the other's.
type Company = a | ab
type Fact = name | price | split | dividend | ticker
data Thing { company: Company, fact: Fact, day: Int }
data Edit { thing: Thing, removes: Bool, change: Text }

// A thing is mostly set to the value that it had. No value can cause a conflict of another kind.
fn draw_edit(edit rng: random.Rng) -> Edit {
  (company, fact) = (Company.all[rng.below(2)], Fact.all[rng.below(5)])
  thing = Thing { company, fact, day: if fact is :name { 0 } else { rng.below(2) } }
  removes = fact is not :name and rng.below(3) == 0
  (id, date) = (company.name, day(thing.day))
  change = match (fact, removes) {
    (:name, _) => name_company("rename_company", id, "Apex")
    (:price, false) => price(id, date, "100")
    (:price, true) => remove_price(id, date)
    (:split, false) => split(id, date, 2 + thing.day, 1)
    (:split, true) => remove_split(id, date)
    (:dividend, false) => dividend(id, date, "1")
    (:dividend, true) => remove_dividend(id, date)
    (:ticker, false) if rng.below(2) == 0 => delist(id, date)
    (:ticker, false) => ticker(id, date, id.upper_ascii())
    (:ticker, true) => remove_ticker(id, date)
  }

  Edit { thing, removes, change }
}

fn draw_edits(edit rng: random.Rng) -> List<Edit> {
  var edits = List<Edit>()
  for _ in 0..=rng.below(3) {
    drawn = draw_edit(edit rng)
    if edits.all(it => it.thing != drawn.thing) { edits.push(drawn) }
  }

  edits
}

data OpenDraft { path: Text, edits: List<Edit>, released_since: Set<Thing> = Set() }

fn OpenDraft.conflicts(self, present: Set<Thing>) -> List<Text> {
  var found = List<Text>()
  for at, it in @edits {
    if it.removes and not present.has(it.thing) {
      found.push(json.object().put("type", "nothing_to_remove").put("change", at).finish())
    } else if @released_since.has(it.thing) {
      found.push(json.object().put("type", "overtaken").put("change", at).finish())
    }
  }

  found
}

fn new_draft(lea: TestClient, edit rng: random.Rng) -> OpenDraft {
  edits = draw_edits(edit rng)
  OpenDraft { path: draft(lea, edits.map(it => it.change)), edits }
}

fn run_rivals(edit rng: random.Rng) {
  lea = member("lea", "lead")
  _ = publish(lea, Company.all.map(it => add_company(it.name)))
  var drafts = List<OpenDraft>(), present = Set<Thing>()
  for _ in 0..4 { drafts.push(new_draft(lea, edit rng)) }

  for _ in 0..120 {
    at = rng.below(drafts.size)
    chosen = copy drafts[at]
    match rng.below(12) {
      0..=5 => {
        reply = lea.post("{chosen.path}/release", approval(lea, chosen.path, accepts_jumps: true))
        expect reply.status() == if chosen.conflicts(present).is_empty() { 201 } else { 409 }
        if reply.status() == 201 {
          for it in chosen.edits {
            if it.removes { _ = present.swap_remove(it.thing) } else { _ = present.add(it.thing) }
            for edit other in drafts { other.released_since.add(it.thing) }
          }

          drafts[at] = new_draft(lea, edit rng)
        }
      }
      6..=9 => {
        edits = if rng.below(3) == 0 { chosen.edits } else { draw_edits(edit rng) }
        expect lea.put(chosen.path, draft_body(edits.map(it => it.change))).status() == 200
        drafts[at] = OpenDraft { path: chosen.path, edits }
      }
      10 => {
        move_clock(1m * (rng.below(21) - 10))
        expect lea.get("/companies?known_at={Clock.now()}").status() == 200
      }
      else => {
        kill()
        start([])
      }
    }

    for open in drafts {
      expect conflicts(lea, open.path) == "[{open.conflicts(present).join(",")}]"
    }
  }
}

test "no draft replaces something that was released after it was last saved" (seed: u64)
    with scenarios {
  set_time_limit(5m)
  var rng = random.new(seed)
  with_server(() => run_rivals(edit rng))
}
