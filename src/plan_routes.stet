// The route that tells a member which kits to buy. A plan isn't saved, so it always has the
// catalog's current prices, and holds none of their caps.
import json { Json }
import server/http { Request, SignedIn }
import server/verbs { Verbs }
import ./assignment { AssignedCap, Assignment }
import ./cheapest { Order }
import ./cover { Problem, Piece }
import ./fit { Form }
import ./kit { Cap, Kit, Money }
import ./kit_routes { KitSummary }
import ./layout { Key }
import ./lookup { is_answerable, look_up }
import ./plan
import ./question { Question }
import ./state { database, State }

pub fn add_routes(edit router: http.Router<Text>) {
  // The largest plans take longer than a request usually may, so they go on behind other work.
  router.with(http.Options { slow: :cut }, group => group.read("POST /layouts/:id/plan", make_plan))
}

pub type Answer = covered(Covered) | not_covered(NotCovered)
Answer is Json { tag = :member("result") }

pub data Covered { total: Money, kits: List<KitSummary>, assignments: List<Assignment> }
pub data NotCovered { missing: List<Key> }

fn make_plan(caller: SignedIn<Text>, request: Request, id: Str, question: Question) -> Answer {
  claim before answer(_, member, layout_id, asked) {
    member == caller.id and layout_id == id and identical(asked, question)
  }

  claim if succeeds {
    any answer(_, _, _, _) returned reply { identical(reply, result) }
  }

  question.validate()
  database.read(request, state => answer(state, caller.id, id, question))
}

// These claims join the others, from the saved catalog to what the member reads.
pub fn answer(state: State, member: Str, layout_id: Str, question: Question) -> Answer {
  claim succeeds == is_answerable(state, member, layout_id, question)
  claim if look_up(state, member, layout_id, question) returns problem {
    if succeeds and result is :covered(reply) {
      can_be_followed(reply, problem, question)
        and has_enough_caps(reply, problem, question)
        and reply.total.units == reply.kits.sum(listed => listed.price.units)
        and every listed in reply.kits {
          question.kits.has(listed.id) and state.kits.row(listed.id)?.kit.price == listed.price
        }
    }
  }

  claim if look_up(state, member, layout_id, question) returns problem {
    every buys: List<Bool> {
      every pieces: List<Piece> {
        if cover.covers(problem, buys, pieces) {
          succeeds
            and result is :covered(reply)
            and reply.total.units <= cheapest.cents(problem.kits, buys)
        }
      }
    }
  }

  // So the rest of what `plan_for` claims, about ties and missing keys, holds for the reply too.
  claim if look_up(state, member, layout_id, question) returns problem {
    if succeeds and plan.plan_for(problem) returns planned {
      match planned {
        :covered(order, _) =>
          result is :covered(reply) and lists(reply.kits, problem.kits, question.kits, order.buys)
        :missing(keys) => result is :not_covered(reply) and reply.missing == keys
      }
    }
  }

  problem = look_up(state, member, layout_id, question)
  match plan.plan_for(problem) {
    :covered(order, pieces) => :covered(describe(problem, question, order, pieces))
    :missing(keys) => :not_covered(NotCovered { missing: keys })
  }
}

// Whether a member who buys the kits that the reply lists, and follows its assignments, has a cap
// that fits on every key. `question` has the ids of the problem's kits and sets.
pub spec fn can_be_followed(reply: Covered, problem: Problem, question: Question) -> Bool {
  reply.assignments.size == problem.keys.size
    and (every at, each in reply.assignments {
      each.key == problem.keys[at]
        and (each.cap.kit is not some(id) or reply.kits.any(listed => listed.id == id))
        and cap_named(each.cap, problem, question) is some(cap)
        and fit.fits(each.key, cap, problem.tolerances)
        and tells_of(each, cap)
    })
}

// The line of a kit or a set that the reply sends the member to.
spec fn cap_named(assigned: AssignedCap, problem: Problem, question: Question) -> Cap? {
  match (assigned.kit, assigned.set) {
    (some(id), none) => (try problem.kits.get(try question.kits.find(id))).caps.get(assigned.line)
    (none, some(id)) => (try problem.sets.get(try question.sets.find(id))).get(assigned.line)?.cap
    else => none
  }
}

// Whether an assignment describes this cap as it is, and owns up to each substitution.
spec fn tells_of(assignment: Assignment, cap: Cap) -> Bool {
  (key, shown) = (assignment.key, assignment.cap)
  (shown.width, shown.height, shown.row, shown.label) == (cap.width, cap.height, cap.row, cap.label)
    and assignment.substituted.has(:row) == (not fit.are_same(cap.row, key.row))
    and assignment.substituted.has(:label) == (not fit.are_same(cap.label, key.label))
}

// Whether no line is put on more keys than the bought copies of a kit have caps of it, or a set has
// free ones.
pub spec fn has_enough_caps(reply: Covered, problem: Problem, question: Question) -> Bool {
  question.kits.size == problem.kits.size
    and question.sets.size == problem.sets.size
    and (every at, kit in problem.kits {
      every line, cap in kit.caps {
        reply.assignments.count(each => each.cap.kit == question.kits[at] and each.cap.line == line)
          <= cap.quantity * reply.kits.count(listed => listed.id == question.kits[at])
      }
    })
    and (every at, lines in problem.sets {
      every line, mine in lines {
        reply.assignments.count(each => each.cap.set == question.sets[at] and each.cap.line == line)
          <= mine.free
      }
    })
}

// Whether the reply lists just the kits that `buys` marks, in the shortlist's order.
spec fn lists(listed: [KitSummary], kits: [Kit], kit_ids: [Text], buys: [Bool]) -> Bool {
  bought = range_list(0, kits.size).filter(at => buys.get(at) == true)
  kit_ids.size == kits.size and listed.size == bought.size and every i, at in bought {
    listed[i].id == kit_ids[at]
      and listed[i].name == kits[at].name
      and listed[i].shop == kits[at].shop
      and listed[i].price == kits[at].price
  }
}

fn list_bought(kits: [Kit], ids: [Text], buys: [Bool]) -> List<KitSummary> {
  proved require ids.size == kits.size and buys.size == kits.size
  claim lists(result, kits, ids, buys)
  claim result.sum(listed => listed.price.units) == cheapest.cents(kits, buys)
  claim every at in 0..kits.size {
    if buys[at] { result.any(listed => listed.id == ids[at]) }
  }

  claim every id: Text {
    result.count(listed => listed.id == id) == copies_bought(buys, ids, id, ids.size)
  }

  var bought = List<KitSummary>()
  for at, kit in kits {
    invariant every id: Text {
      bought.count(listed => listed.id == id) == copies_bought(buys, ids, id, at)
    }

    if buys[at] { bought.push(kit_routes.summarize(ids[at], kit)) }
  }

  bought
}

fn describe(problem: Problem, question: Question, order: Order, pieces: [Piece]) -> Covered {
  proved require cover.covers(problem, order.buys, pieces)
  proved require are_ids_of(question.kits, problem.kits)
  proved require question.sets.size == problem.sets.size and question.sets.all_distinct(id => id)
  claim result.total == order.total
  claim lists(result.kits, problem.kits, question.kits, order.buys)
  claim result.kits.sum(listed => listed.price.units) == cheapest.cents(problem.kits, order.buys)
  claim can_be_followed(result, problem, question)
  claim has_enough_caps(result, problem, question)

  kits = list_bought(problem.kits, question.kits, order.buys)
  var assignments = List<Assignment>()
  prove every at, id in question.kits {
    question.kits.find(id) is some(first) and problem.kits[first] == problem.kits[at]
  }

  prove every at, id in question.sets { question.sets.find(id) == at }
  for at, piece in pieces {
    invariant assignments.size == at
    invariant every i, each in assignments {
      each.key == problem.keys[i]
        and points_to(each.cap, pieces[i], question)
        and cover.cap_of(problem, pieces[i]) is some(cap)
        and tells_of(each, cap)
    }

    (key, cap) = (problem.keys[at], problem.cap(piece))
    assigned = AssignedCap {
      kit: if piece.source is :kit(kit) { question.kits[kit] } else { none },
      set: if piece.source is :set(set) { question.sets[set] } else { none },
      line: piece.line,
      width: cap.width,
      height: cap.height,
      row: cap.row,
      label: cap.label,
    }

    substituted = plan.differences(Form.of_key(key), Form.of_cap(cap))
    assignments.push(Assignment { key, cap: assigned, substituted })
  }

  prove every i, each in assignments {
    cap_named(each.cap, problem, question) == cover.cap_of(problem, pieces[i])
  }

  prove every at, kit in problem.kits {
    every line, cap in kit.caps {
      assignments.count(each => each.cap.kit == question.kits[at] and each.cap.line == line)
        <= cap.quantity * kits.count(listed => listed.id == question.kits[at])
    }
  } by {
    (ids, id) = (question.kits, question.kits[at])
    prove assignments.count(each => each.cap.kit == id and each.cap.line == line)
      == pieces.count(piece => is_from_copy(piece, ids, id, ids.size) and piece.line == line)
    copies_arent_overdrawn(problem, order.buys, pieces, ids, at, line, ids.size)
  }

  prove every at, lines in problem.sets {
    every line, mine in lines {
      assignments.count(each => each.cap.set == question.sets[at] and each.cap.line == line)
        <= mine.free
    }
  } by {
    prove assignments.count(each => each.cap.set == question.sets[at] and each.cap.line == line)
      == pieces.count(piece => piece.source == :set(at) and piece.line == line)
    cover.line_isnt_overdrawn(problem, pieces, :set(at), line)
  }

  Covered { total: order.total, kits, assignments }
}

spec fn points_to(assigned: AssignedCap, piece: Piece, question: Question) -> Bool {
  assigned.line == piece.line and match piece.source {
    :kit(at) =>
      at < question.kits.size and assigned.kit == question.kits[at] and assigned.set is none
    :set(at) =>
      at < question.sets.size and assigned.set == question.sets[at] and assigned.kit is none
  }
}

// Whether each kit has an id, and those that share one are copies of the same kit.
spec fn are_ids_of(ids: [Text], kits: [Kit]) -> Bool {
  ids.size == kits.size and every a in 0..ids.size {
    every b in 0..ids.size { ids[a] != ids[b] or kits[a] == kits[b] }
  }
}

// This and `copies_bought` look at just the first `count` places of the shortlist.
spec fn is_from_copy(piece: Piece, ids: [Text], id: Str, count: Int) -> Bool {
  piece.source is :kit(at) and at < count and ids.get(at) == id
}

spec fn copies_bought(buys: [Bool], ids: [Text], id: Str, count: Int) -> Int {
  range_list(0, count).count(at => buys.get(at) == true and ids.get(at) == id)
}

// The copies of the kit at `at` give no more caps of a line than those that are bought have in all.
proof fn copies_arent_overdrawn(
  problem: Problem,
  buys: [Bool],
  pieces: [Piece],
  ids: [Text],
  at: Size,
  line: Size,
  count: Size,
) {
  require cover.covers(problem, buys, pieces), are_ids_of(ids, problem.kits)
  require at < ids.size, line < problem.kits[at].caps.size, count <= ids.size
  claim pieces.count(piece => is_from_copy(piece, ids, ids[at], count) and piece.line == line)
    <= problem.kits[at].caps[line].quantity * copies_bought(buys, ids, ids[at], count)

  if count > 0 {
    (id, last) = (ids[at], count - 1)
    copies_arent_overdrawn(problem, buys, pieces, ids, at, line, last)
    cover.line_isnt_overdrawn(problem, pieces, :kit(last), line)
    earlier = pieces.count(piece => is_from_copy(piece, ids, id, last) and piece.line == line)
    in_all = pieces.count(piece => is_from_copy(piece, ids, id, count) and piece.line == line)
    if buys[last] and ids[last] == id {
      prove in_all
        == earlier + pieces.count(piece => piece.source == :kit(last) and piece.line == line)
    } else {
      prove in_all == earlier
    }
  }
}
