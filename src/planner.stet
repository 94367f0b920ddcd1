// Answers a question, for a plan or a build. It looks up the problem, solves it and words the
// reply.
import json { Json }
import ./cheapest
import ./cover { Piece }
import ./covered { can_be_followed, Covered, describe, has_enough_caps, lists }
import ./layout { Key }
import ./lookup { is_answerable, look_up }
import ./plan
import ./question { Question }
import ./state { State }

pub type Answer = covered(Covered) | not_covered(NotCovered)
pub Answer is Json { tag = :member("result") }

pub data NotCovered { missing: List<Key> }

// These claims join the others, from the saved catalog to what the member reads.
pub fn answer(state: State, member: Str, layout_id: Str, question: Question) -> Answer {
  claim succeeds == is_answerable(state, member, layout_id, question)
  claim if look_up(state, member, layout_id, question) returns problem {
    if succeeds and result is :covered(reply) {
      can_be_followed(reply, problem, question)
        and has_enough_caps(reply, problem, question)
        and reply.total.units == reply.kits.sum(listed => listed.price.units)
        and every listed in reply.kits {
          question.kits.has(listed.id) and state.kits.row(listed.id)?.kit.price == listed.price
        }
    }
  }

  claim if look_up(state, member, layout_id, question) returns problem {
    every buys: List<Bool> {
      every pieces: List<Piece> {
        if cover.covers(problem, buys, pieces) {
          succeeds
            and result is :covered(reply)
            and reply.total.units <= cheapest.cents(problem.kits, buys)
        }
      }
    }
  }

  // So the rest of what `plan_for` claims, about ties and missing keys, holds for the reply too.
  claim if look_up(state, member, layout_id, question) returns problem {
    if succeeds and plan.plan_for(problem) returns planned {
      match planned {
        :covered(order, _) =>
          result is :covered(reply) and lists(reply.kits, problem.kits, question.kits, order.buys)
        :missing(keys) => result is :not_covered(reply) and reply.missing == keys
      }
    }
  }

  problem = look_up(state, member, layout_id, question)
  match plan.plan_for(problem) {
    :covered(order, pieces) => :covered(describe(problem, question, order, pieces))
    :missing(keys) => :not_covered(NotCovered { missing: keys })
  }
}
