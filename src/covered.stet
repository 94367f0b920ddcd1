// Writes the reply for a board that's covered: the kits to buy, and the cap for each key.
import ./assignment { AssignedCap, Assignment }
import ./cheapest { Order }
import ./copies { are_ids_of, copies_arent_overdrawn, copies_bought, is_from_copy }
import ./cover { Piece, Problem }
import ./fit { Form }
import ./kit { Cap, Kit, KitSummary, Money }
import ./plan
import ./question { Question }

pub data Covered { total: Money, kits: List<KitSummary>, assignments: List<Assignment> }

// Whether a member who buys the kits that the reply lists, and follows its assignments, has a cap
// that fits on every key. `question` has the ids of the problem's kits and sets.
pub spec fn can_be_followed(reply: Covered, problem: Problem, question: Question) -> Bool {
  reply.assignments.size == problem.keys.size
    and (every at, each in reply.assignments {
      each.key == problem.keys[at]
        and (each.cap.kit is not some(id) or reply.kits.any(listed => listed.id == id))
        and cap_named(each.cap, problem, question) is some(cap)
        and fit.fits(each.key, cap, problem.tolerances)
        and tells_of(each, cap)
    })
}

// The line of a kit or a set that the reply sends the member to.
spec fn cap_named(assigned: AssignedCap, problem: Problem, question: Question) -> Cap? {
  match (assigned.kit, assigned.set) {
    (some(id), none) => (try problem.kits.get(try question.kits.find(id))).caps.get(assigned.line)
    (none, some(id)) => (try problem.sets.get(try question.sets.find(id))).get(assigned.line)?.cap
    else => none
  }
}

// Whether an assignment describes this cap as it is, and owns up to each substitution.
spec fn tells_of(assignment: Assignment, cap: Cap) -> Bool {
  (key, shown) = (assignment.key, assignment.cap)
  (shown.width, shown.height, shown.row, shown.label) == (cap.width, cap.height, cap.row, cap.label)
    and assignment.substituted.has(:row) == (not fit.are_same(cap.row, key.row))
    and assignment.substituted.has(:label) == (not fit.are_same(cap.label, key.label))
}

// Whether no line is put on more keys than the bought copies of a kit have caps of it, or a set has
// free ones.
pub spec fn has_enough_caps(reply: Covered, problem: Problem, question: Question) -> Bool {
  question.kits.size == problem.kits.size
    and question.sets.size == problem.sets.size
    and (every at, kit in problem.kits {
      every line, cap in kit.caps {
        reply.assignments.count(each => each.cap.kit == question.kits[at] and each.cap.line == line)
          <= cap.quantity * reply.kits.count(listed => listed.id == question.kits[at])
      }
    })
    and (every at, lines in problem.sets {
      every line, mine in lines {
        reply.assignments.count(each => each.cap.set == question.sets[at] and each.cap.line == line)
          <= mine.free
      }
    })
}

// Whether the reply lists just the kits that `buys` marks, in the shortlist's order.
pub spec fn lists(listed: [KitSummary], kits: [Kit], kit_ids: [Text], buys: [Bool]) -> Bool {
  bought = range_list(0, kits.size).filter(at => buys.get(at) == true)
  kit_ids.size == kits.size and listed.size == bought.size and every i, at in bought {
    listed[i].id == kit_ids[at]
      and listed[i].name == kits[at].name
      and listed[i].shop == kits[at].shop
      and listed[i].price == kits[at].price
  }
}

fn list_bought(kits: [Kit], ids: [Text], buys: [Bool]) -> List<KitSummary> {
  proved require ids.size == kits.size and buys.size == kits.size
  claim lists(result, kits, ids, buys)
  claim result.sum(listed => listed.price.units) == cheapest.cents(kits, buys)
  claim every at in 0..kits.size {
    if buys[at] { result.any(listed => listed.id == ids[at]) }
  }

  claim every id: Text {
    result.count(listed => listed.id == id) == copies_bought(buys, ids, id, ids.size)
  }

  var bought = List<KitSummary>()
  for at, kit in kits {
    invariant every id: Text {
      bought.count(listed => listed.id == id) == copies_bought(buys, ids, id, at)
    }

    if buys[at] { bought.push(KitSummary(ids[at], kit)) }
  }

  bought
}

pub fn describe(problem: Problem, question: Question, order: Order, pieces: [Piece]) -> Covered {
  proved require cover.covers(problem, order.buys, pieces)
  proved require are_ids_of(question.kits, problem.kits)
  proved require question.sets.size == problem.sets.size and question.sets.all_distinct(id => id)
  claim result.total == order.total
  claim lists(result.kits, problem.kits, question.kits, order.buys)
  claim result.kits.sum(listed => listed.price.units) == cheapest.cents(problem.kits, order.buys)
  claim can_be_followed(result, problem, question)
  claim has_enough_caps(result, problem, question)

  kits = list_bought(problem.kits, question.kits, order.buys)
  var assignments = List<Assignment>()
  prove every at, id in question.kits {
    question.kits.find(id) is some(first) and problem.kits[first] == problem.kits[at]
  }

  prove every at, id in question.sets { question.sets.find(id) == at }
  for at, piece in pieces {
    invariant assignments.size == at
    invariant every i, each in assignments {
      each.key == problem.keys[i]
        and points_to(each.cap, pieces[i], question)
        and cover.cap_of(problem, pieces[i]) is some(cap)
        and tells_of(each, cap)
    }

    (key, cap) = (problem.keys[at], problem.cap(piece))
    assigned = AssignedCap {
      kit: if piece.source is :kit(kit) { question.kits[kit] } else { none },
      set: if piece.source is :set(set) { question.sets[set] } else { none },
      line: piece.line,
      width: cap.width,
      height: cap.height,
      row: cap.row,
      label: cap.label,
    }

    substituted = plan.differences(Form.of_key(key), Form.of_cap(cap))
    assignments.push(Assignment { key, cap: assigned, substituted })
  }

  prove every i, each in assignments {
    cap_named(each.cap, problem, question) == cover.cap_of(problem, pieces[i])
  }

  prove every at, kit in problem.kits {
    every line, cap in kit.caps {
      assignments.count(each => each.cap.kit == question.kits[at] and each.cap.line == line)
        <= cap.quantity * kits.count(listed => listed.id == question.kits[at])
    }
  } by {
    (ids, id) = (question.kits, question.kits[at])
    prove assignments.count(each => each.cap.kit == id and each.cap.line == line)
      == pieces.count(piece => is_from_copy(piece, ids, id, ids.size) and piece.line == line)
    copies_arent_overdrawn(problem, order.buys, pieces, ids, at, line, ids.size)
  }

  prove every at, lines in problem.sets {
    every line, mine in lines {
      assignments.count(each => each.cap.set == question.sets[at] and each.cap.line == line)
        <= mine.free
    }
  } by {
    prove assignments.count(each => each.cap.set == question.sets[at] and each.cap.line == line)
      == pieces.count(piece => piece.source == :set(at) and piece.line == line)
    cover.line_isnt_overdrawn(problem, pieces, :set(at), line)
  }

  Covered { total: order.total, kits, assignments }
}

spec fn points_to(assigned: AssignedCap, piece: Piece, question: Question) -> Bool {
  assigned.line == piece.line and match piece.source {
    :kit(at) =>
      at < question.kits.size and assigned.kit == question.kits[at] and assigned.set is none
    :set(at) =>
      at < question.sets.size and assigned.set == question.sets[at] and assigned.kit is none
  }
}
