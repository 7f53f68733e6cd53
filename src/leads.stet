// Which unknown facts to find out first.
import ./condition { Condition }
import ./plain { Tree }
import ./reason { Reason }
import ./runbook { Runbook }
import ./truth { Fact, Truth }

// How many steps wait on a fact, and how many of those it would settle if it alone were found out.
pub data Lead {
  name: Text,
  waiting: Size = 0,
  settles_if_true: Size = 0,
  settles_if_false: Size = 0,
}

// A lead for each fact that a step waits on, with the best first.
pub fn ranked(book: Runbook, snapshot: [Truth]) -> List<Lead> {
  var leads = book.fact_names.map(name => Lead { name }), supposed = copy snapshot
  for step in book.steps { add_step(step.precondition, edit supposed, edit leads) }

  leads.retain(lead => lead.waiting > 0)
  leads.sort_by(
    lead => (-lead.settles_if_true - lead.settles_if_false, -lead.waiting, lead.name[..])
  )
  leads
}

// `leads` has one for each fact.
fn add_step(condition: Condition, edit snapshot: [Truth], edit leads: [Lead]) {
  found = Reason.of(condition, snapshot)
  if found.answer != :unknown { return }

  tree = Tree.of(condition)
  for fact in found.facts {
    edit lead = leads[fact]
    lead.waiting += 1
    if would_settle(tree, edit snapshot, fact, :yes) { lead.settles_if_true += 1 }
    if would_settle(tree, edit snapshot, fact, :no) { lead.settles_if_false += 1 }
  }
}

// A snapshot may have many more facts than one step names, so this changes it and puts it back.
fn would_settle(tree: Tree, edit snapshot: [Truth], fact: Fact, truth: Truth) -> Bool {
  claim snapshot == old snapshot

  before = replace(edit snapshot[fact], truth)
  answer = tree.evaluate(snapshot)
  snapshot[fact] = before
  answer != :unknown
}
