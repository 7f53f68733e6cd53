// Which unknown facts to find out first.
import ./condition { Condition, meaning }
import ./plain { Tree, level_of }
import ./reason { Reason, counts }
import ./runbook { Runbook, Step }
import ./truth { Fact, Truth }

part proofs/tallies

// How many steps wait on a fact, and how many of those it would settle if it alone were found out.
pub data Lead {
  name: Text,
  waiting: Size = 0,
  settles_if_true: Size = 0,
  settles_if_false: Size = 0,
}

spec fn waits_on(condition: Condition, snapshot: [Truth], fact: Fact) -> Bool {
  meaning(condition, snapshot) == :unknown and counts(fact, condition, snapshot)
}

spec fn is_settled_by(condition: Condition, snapshot: [Truth], fact: Fact, truth: Truth) -> Bool {
  waits_on(condition, snapshot, fact)
    and fact < snapshot.size
    and meaning(condition, snapshot.with_item_at(fact, truth)) != :unknown
}

spec fn Lead.is_tally(self, steps: [Step], snapshot: [Truth], fact: Fact) -> Bool {
  @waiting == steps.count(step => waits_on(step.precondition, snapshot, fact))
    and @settles_if_true
      == steps.count(step => is_settled_by(step.precondition, snapshot, fact, :yes))
    and @settles_if_false
      == steps.count(step => is_settled_by(step.precondition, snapshot, fact, :no))
}

// A lead for each fact that a step waits on, with the best first.
pub fn ranked(book: Runbook, snapshot: [Truth]) -> List<Lead> {
  var leads = for_each_fact(book, snapshot)
  leads.retain(lead => lead.waiting > 0)
  leads.sort_by(
    lead => (-lead.settles_if_true - lead.settles_if_false, -lead.waiting, lead.name[..])
  )
  leads
}

fn for_each_fact(book: Runbook, snapshot: [Truth]) -> List<Lead> {
  claim result.size == book.fact_names.size
  claim every fact, lead in result {
    lead.name == book.fact_names.key_at(fact) and lead.is_tally(book.steps, snapshot, fact)
  }

  var leads =
    List.filled_by(book.fact_names.size, fact => Lead { name: book.fact_names.key_at(fact) })
  var supposed = copy snapshot
  for at, step in book.steps {
    invariant supposed == snapshot and leads.size == book.fact_names.size
    invariant every fact, lead in leads {
      lead.name == book.fact_names.key_at(fact) and lead.is_tally(book.steps[..at], snapshot, fact)
    }

    add_step(step.precondition, edit supposed, edit leads)
  }

  leads
}

// `leads` has one for each fact.
fn add_step(condition: Condition, edit snapshot: [Truth], edit leads: [Lead]) {
  claim snapshot == old snapshot
  claim every fact, lead in leads { lead.adds((old leads)[fact], condition, old snapshot, fact) }

  found = Reason.of(condition, snapshot)
  if found.answer != :unknown { return }

  tree = Tree.of(condition)
  for fact in found.facts {
    invariant snapshot == old snapshot
    invariant every other, lead in leads {
      if _rest.has(other) {
        lead == (old leads)[other]
      } else {
        lead.adds((old leads)[other], condition, old snapshot, other)
      }
    }

    edit lead = leads[fact]
    lead.waiting += 1
    if would_settle(tree, edit snapshot, fact, :yes) { lead.settles_if_true += 1 }
    if would_settle(tree, edit snapshot, fact, :no) { lead.settles_if_false += 1 }
  }
}

// A snapshot may have many more facts than one step names, so this changes it and puts it back.
fn would_settle(tree: Tree, edit snapshot: [Truth], fact: Fact, truth: Truth) -> Bool {
  claim snapshot == old snapshot
  claim fact < snapshot.size
    and result == (level_of(tree, (old snapshot).with_item_at(fact, truth)) != 0)

  before = replace(edit snapshot[fact], truth)
  answer = tree.evaluate(snapshot)
  snapshot[fact] = before
  answer != :unknown
}
