// Tries every order of turns under one discipline. Shorter orders are tried first, and in a tie the
// one whose tasks were declared first, so the first order that shows a trouble is the one to print.
import ./branch { Branch, Trouble }
import ./monitor { Discipline, Task }
import ./program { Program }
import ./run { Run }
import ./trail { Link, Trail }

pub data Finding { trouble: Trouble, order: List<Task> }

// A run that has more turns to go, and the last link of its order so far.
data Lead { branch: Branch, link: Size? }

pub fn search(program: Program, discipline: Discipline) -> List<Finding> {
  var findings = List<Finding>(), trail = Trail(), seen = Set<List<u8>>()
  var leads = Deque.of([Lead { branch: Branch(program, discipline), link: none }])
  while leads.pop_front() is some(lead) {
    spec run = Run { program, discipline, order: trail.order_at(lead.link) }
    for task in lead.branch.choices() {
      var branch = copy lead.branch
      outcome = branch.play(task, proof_only(run))
      link = Link { earlier: lead.link, task }
      for trouble in outcome.troubles {
        if findings.any(finding => finding.trouble == trouble) { continue }
        findings.push(Finding { trouble, order: trail.order(link) })
      }

      if outcome.status is :goes_on and seen.add(branch.position()) {
        leads.push_back(Lead { branch, link: trail.add(link) })
      }
    }
  }

  findings.sort_by(finding => Int(finding.trouble))
  findings
}
