// Tries every order of turns under one discipline. Shorter orders are tried first, and in a tie the
// one whose tasks were declared first, so the first order that shows a trouble is the one to print.
import ./branch { Branch, Trouble, leads_to }
import ./budget { Budget, Limits }
import ./monitor { Discipline, Task }
import ./program { Program }
import ./run_spec { RunSpec }
import ./trail { Link, Trail }

pub data Finding { trouble: Trouble, order: List<Task> }

// If it gave up, every order of up to `gave_up_after` turns was tried.
pub data Survey { findings: List<Finding>, gave_up_after: Int? = none }

// A run that has more turns to go, how many it has had, and the last link of its order.
data Lead { branch: Branch, turns: Int = 0, link: Size? = none }

spec fn are_real(findings: [Finding], program: Program, discipline: Discipline) -> Bool {
  every finding in findings {
    leads_to(RunSpec { program, discipline, order: finding.order }, finding.trouble)
  }
}

spec fn are_on_trail(
  leads: [Lead],
  trail: Trail,
  program: Program,
  discipline: Discipline,
) -> Bool {
  every lead in leads {
    trail.has(lead.link)
      and lead.branch.has_played(RunSpec { program, discipline, order: trail.order_at(lead.link) })
  }
}

pub fn search(program: Program, discipline: Discipline, limits: Limits = Limits {}) -> Survey {
  // Each order that it finds, given to `--order`, leads to that trouble.
  claim are_real(result.findings, program, discipline)

  // Even the first branch may be too costly to build.
  var budget = Budget(program, limits)
  if budget.steps_allowed() == 0 { return Survey { findings: [], gave_up_after: 0 } }

  var findings = List<Finding>(), trail = Trail(), seen = Set<List<u8>>()
  var leads = Deque.of([Lead { branch: Branch(program, discipline) }])
  budget.hold_branch()
  while leads.pop_front() is some(lead) {
    spec run = RunSpec { program, discipline, order: trail.order_at(lead.link) }
    for task in lead.branch.choices() {
      invariant are_real(findings, program, discipline)
      invariant are_on_trail(leads.items(), trail, program, discipline)
      invariant trail.has(lead.link), trail.order_at(lead.link) == run.order

      var branch = copy lead.branch
      outcome = branch.play(task, budget.steps_allowed(), proof_only(run))
      budget.pay_for_turn(outcome.steps)
      link = Link { earlier: lead.link, task }
      add_new(edit findings, outcome.troubles, trail, link)
      match outcome.status {
        :cut_short => return Survey { findings, gave_up_after: lead.turns }
        :ended => continue
        :goes_on => {}
      }

      position = branch.position()
      if not seen.add(position) { continue }
      budget.hold_position(position.size)
      budget.hold_branch()
      leads.push_back(Lead { branch, turns: lead.turns + 1, link: trail.add(link) })
    }

    budget.free_branch()
  }

  Survey { findings }
}

// Adds those troubles that haven't been found yet, with the order that ends in this link.
fn add_new(edit findings: List<Finding>, troubles: [Trouble], trail: Trail, link: Link) {
  claim every finding in findings {
    (old findings).has(finding)
      or (troubles.has(finding.trouble)
        and finding.order == trail.order_at(link.earlier) + [link.task])
  }

  for trouble in troubles {
    if findings.any(finding => finding.trouble == trouble) { continue }
    place = findings.count(finding => Int(finding.trouble) < Int(trouble))
    findings.insert(place, Finding { trouble, order: trail.order(link) })
  }
}
