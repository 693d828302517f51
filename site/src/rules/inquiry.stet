// One attempt at a tray: the hidden truth, the tests that have been paid for, and the verdict.
import ./choices { choices, is_choice }
import ./evidence { Neighbor, has_neighbor, neighbor_in, refute, survives }
import ./lab { Finding, Test, cost, hours_for, predict, reading_in }
import ./layout { Layout }
import ./pieces { is_same_pot }
import ./search { is_assembly }
import ./shards { Edge, Shard }
import ./tray { Tray, whole_pots_are_listed }

part proofs/secrecy

pub type Refusal = closed | nothing_to_learn | over_budget | not_whole | contradicted(Finding)

pub type Verdict = established | unproved | mistaken

// `assembly` is a position in the tray's list.
pub data Report { assembly: Size, cited: List<Finding>, verdict: Verdict }

pub type Inquiry {
  pub readonly tray: Tray,
  truth: Size,
  pub readonly findings: List<Finding> = [],
  pub readonly report: Report? = none,
}
  claim @truth < @tray.assemblies.size
  // The laboratory never lies, and the budget is never overspent.
  claim every finding in @findings { finding.suits(@tray.assemblies[@truth]) }
  claim hours_spent(@findings) <= @tray.budget
  // A report cites only results that were obtained, and has the verdict that it deserves.
  claim if @report is some(report) {
    report.assembly < @tray.assemblies.size
      and (every finding in report.cited { @findings.has(finding) })
      and (report.verdict != :mistaken) == (report.assembly == @truth)
      and (report.verdict == :established)
        == settles(report.cited, @tray.assemblies, report.assembly)
  }
  // Nothing changes the tray or the originals, takes back a result, or alters a report.
  claim every method {
    @truth == old @truth
      and @tray == old @tray
      and @findings.starts_with(old @findings)
      and (old @report is none or identical(self, old self))
  }

spec fn hours_spent(findings: [Finding]) -> Int {
  findings.sum(finding => Int(finding.test.method.hours))
}

// The results contradict every assembly but this one.
spec fn settles(findings: [Finding], assemblies: [Layout], chosen: Size) -> Bool {
  every rival in 0..assemblies.size {
    rival == chosen or any finding in findings { not finding.suits(assemblies[rival]) }
  }
}

// The originals, for claims. It isn't compiled, so the page can't call it.
pub spec fn Inquiry.real_pots(self) -> Layout { @tray.assemblies[@truth] }

pub fn Inquiry.new(tray: Tray, truth: Size) -> Inquiry {
  require truth < tray.assemblies.size
  claim result.real_pots() == tray.assemblies[truth] and result.tray == tray
  claim result.findings.is_empty() and result.report is none

  Inquiry { tray, truth }
}

pub fn Inquiry.hours_left(self) -> Int {
  claim result == @tray.budget - hours_spent(@findings) and result >= 0

  @tray.budget - @findings.sum(finding => Int(finding.test.method.hours))
}

// The assemblies that none of these results contradicts.
pub fn Inquiry.standing(self, findings: [Finding]) -> List<Layout> {
  claim result == @tray.assemblies.filter(layout => findings.all(finding => finding.suits(layout)))

  @tray.assemblies.filter(layout => survives(findings, layout))
}

// The laboratory won't take money for a reading that's already certain.
pub fn Inquiry.refusal(self, test: Test) -> Refusal? {
  claim (result == :closed) == (@report is not none)
  claim if result == :over_budget { test.method.hours > @tray.budget - hours_spent(@findings) }

  // The page gives the reason, so it's only called certain if it is, whatever hours are left.
  claim if result is some(reason) { reason is :closed | :nothing_to_learn | :over_budget }
  claim if result == :nothing_to_learn {
    every one in @standing(@findings) {
      every other in @standing(@findings) { not test.tells_apart(one, other) }
    }
  }

  // An affordable test is never refused while it could tell two standing assemblies apart.
  claim if result is not none and @report is none and test.method.hours <= @hours_left() {
    every one in @standing(@findings) {
      every other in @standing(@findings) { not test.tells_apart(one, other) }
    }
  }

  if @report is not none { return :closed }
  standing = @standing(@findings)
  if not standing.any(layout => test.tells_apart(layout, standing[0])) { return :nothing_to_learn }
  if test.method.hours > @hours_left() { return :over_budget }
  none
}

pub fn Inquiry.run(edit self, test: Test) -> Finding {
  claim fails == (old @refusal(test) is not none)
  claim if fails {
    identical(self, old self)
  } else {
    @findings == old @findings + [result] and result.test == test
  }

  // No result is wasted, since each contradicts an assembly that was still standing.
  claim if succeeds {
    any rival in @tray.assemblies { survives(old @findings, rival) and result.contradicts(rival) }
  }

  if @refusal(test) is some(refusal) { fail refusal }
  finding = Finding { test, reading: predict(@tray.assemblies[@truth], test) }
  @findings.push(finding)
  finding
}

// Ends the inquiry. A citation of a test that wasn't run is left out.
pub fn Inquiry.submit(edit self, layout: Layout, cited_tests: [Test]) -> Verdict {
  claim succeeds
    == (old @report is none
      and @tray.assemblies.has(layout)
      and evidence.objection(@findings, layout) is none)
  claim if fails { identical(self, old self) } else { @report?.verdict == result }
  claim @findings == old @findings

  // The report has these pots, and the results of just these tests.
  claim if succeeds {
    @report is some(report)
      and @tray.assemblies[report.assembly] == layout
      and report.cited == @findings.filter(finding => cited_tests.has(finding.test))
  }

  // Only the pots that really existed are accepted, and they're never called a mistake.
  claim if succeeds {
    (result != :mistaken) == (layout == @tray.assemblies[@truth])
  }

  // They're established just when the cited results contradict every other assembly.
  claim if succeeds {
    (result == :established) == (every rival in @tray.assemblies {
      rival == layout
        or any finding in @findings { cited_tests.has(finding.test) and finding.contradicts(rival) }
    })
  }

  if @report is not none { fail Refusal.closed }
  assembly = @tray.assemblies.find(layout) else fail Refusal.not_whole
  if evidence.objection(@findings, layout) is some(finding) { fail Refusal.contradicted(finding) }

  cited = @findings.filter(finding => cited_tests.has(finding.test))
  is_proved = @tray.assemblies.all(rival => rival == layout or not survives(cited, rival))
  verdict: Verdict = if is_proved {
    :established
  } else if layout == @tray.assemblies[@truth] {
    :unproved
  } else {
    :mistaken
  }

  @report = Report { assembly, cited, verdict }
  verdict
}

// The truth stays hidden until the report is in.
pub fn Inquiry.originals(self) -> Layout? {
  claim (result is none) == (@report is none)
  claim result is none or result == @real_pots()

  if @report is none { none } else { @tray.assemblies[@truth] }
}

// Those of the submitted pots that really existed, each as its shards.
pub fn Inquiry.credited_pots(self) -> List<List<Shard>> {
  // No pot that existed is denied, and none is credited that didn't.
  claim if @report is some(report) {
    submitted = @tray.assemblies[report.assembly]
    result == submitted.pieces().filter(pot => is_same_pot(submitted, @real_pots(), pot[0]))
  } else {
    result.is_empty()
  }

  report = @report else return []
  submitted = @tray.assemblies[report.assembly]
  submitted.pieces().filter(pot => submitted.shares_pot(@tray.assemblies[@truth], pot[0]))
}

pub type Stars = Int where 0 <= it <= 3

// There's one for being right, one for proving it, and one for a proof no longer than the plan.
pub fn Inquiry.stars(self) -> Stars {
  claim if @report is some(report) {
    (result >= 1) == (@tray.assemblies[report.assembly] == @real_pots())
      and (result >= 2) == settles(report.cited, @tray.assemblies, report.assembly)
      and (result == 3) == (result >= 2 and hours_spent(report.cited) <= cost(@tray.plan))
  } else {
    result == 0
  }

  report = @report else return 0
  is_lean = hours_for(report.cited.map(finding => finding.test)) <= @tray.par()
  match report.verdict {
    :mistaken => 0
    :unproved => 1
    :established => if is_lean { 3 } else { 2 }
  }
}

// Whether some choice of the results, cited for the right pots, would earn three stars.
pub fn Inquiry.can_earn_third_star(self) -> Bool {
  claim result == (any picks: List<Size> {
    is_choice(picks, @findings.size) and @is_lean_proof(picks.map(at => @findings[at]))
  })

  choices(@findings.size).any(picks => @earns_three_stars(picks.map(at => @findings[at])))
}

spec fn Inquiry.is_lean_proof(self, cited: [Finding]) -> Bool {
  settles(cited, @tray.assemblies, @truth) and hours_spent(cited) <= cost(@tray.plan)
}

// The truth is always standing, so there's no need to look at which assembly is left.
fn Inquiry.earns_three_stars(self, cited: [Finding]) -> Bool {
  proved require every finding in cited { @findings.has(finding) }
  claim result == @is_lean_proof(cited)

  proof only_one_passes(
    @tray.assemblies,
    @truth,
    layout => cited.all(finding => finding.suits(layout)),
  )
  @standing(cited).size == 1 and hours_for(cited.map(finding => finding.test)) <= @tray.par()
}

proof fn only_one_passes(layouts: [Layout], at: Size, passes: fn(Layout) -> Bool) {
  require at < layouts.size and passes(layouts[at])
  claim (layouts.filter(passes).size == 1)
    == (every other in 0..layouts.size { other == at or not passes(layouts[other]) })
}

pub proof fn true_joins_are_never_ruled_out(inquiry: Inquiry, edge: Edge) {
  require edge.shard < inquiry.tray.assemblies[inquiry.truth].places.size

  spec real = neighbor_in(inquiry.tray.assemblies[inquiry.truth], edge)
  claim evidence.status(inquiry.findings, inquiry.tray.assemblies, edge, real) is not :ruled_out(_)
}

pub proof fn the_plan_leaves_only_the_truth(inquiry: Inquiry, rival: Size) {
  require rival < inquiry.tray.assemblies.size and rival != inquiry.truth
  require every test in inquiry.tray.plan {
    any finding in inquiry.findings { finding.test == test }
  }

  claim not survives(inquiry.findings, inquiry.tray.assemblies[rival])
}

// The rulings are worked out from the tray's list, but they hold for any pots that could be built.
pub proof fn no_pots_escape_a_ruling(
  tray: Tray,
  named: [Finding],
  edge: Edge,
  neighbor: Neighbor,
  pots: Layout,
) {
  require is_assembly(tray.assemblies[0].courses, pots) and has_neighbor(pots, edge, neighbor)
  require refute(named, tray.assemblies, edge, neighbor)
  claim any finding in named { not finding.suits(pots) }

  whole_pots_are_listed(tray, pots)
}

pub proof fn established_pots_have_no_rival(inquiry: Inquiry, report: Report, pots: Layout) {
  require inquiry.report == report and report.verdict == :established
  require is_assembly(inquiry.real_pots().courses, pots)
  claim (every finding in report.cited { finding.suits(pots) }) == (pots == inquiry.real_pots())

  whole_pots_are_listed(inquiry.tray, pots)
}
