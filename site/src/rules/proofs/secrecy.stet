// Before the report is in, only results say anything about the originals. Each proof here asks the
// same of two inquiries that differ in nothing but their originals.
part of inquiry

pub spec fn Inquiry.looks_like(self, other: Inquiry) -> Bool {
  identical(@tray, other.tray)
    and identical(@findings, other.findings)
    and @report is none
    and other.report is none
}

pub proof fn questions_ignore_the_originals(
  one: Inquiry,
  other: Inquiry,
  test: Test,
  cited: [Finding],
) {
  require one.looks_like(other)
  claim one.refusal(test) == other.refusal(test)
  claim one.standing(cited) == other.standing(cited)
  claim one.hours_left() == other.hours_left()
  claim one.stars() == other.stars() and one.originals() == other.originals()
  claim one.can_earn_third_star() == other.can_earn_third_star()
  claim one.credited_pots() == other.credited_pots()
}

type Answer<T> = given(T) | refused(Refusal)

fn answer<T>(request: fn() -> T fails Refusal) -> Answer<T> {
  :given(request() catch refusal { return :refused(refusal) })
}

// A test is refused in both or in neither, and for the same reason. If both originals give the same
// reading, the two inquiries still can't be told apart afterward.
pub fn a_test_tells_only_its_reading(
  edit one: Inquiry,
  edit other: Inquiry,
  test: Test,
) -> ProofOnly<Bool> fails nothing {
  claim result

  spec were_alike = one.looks_like(other)
  spec read_alike = reading_in(one.real_pots(), test) == reading_in(other.real_pots(), test)
  first = answer(() => one.run(test))
  second = answer(() => other.run(test))
  spec is_refused = first is :refused(_) or second is :refused(_)
  spec are_alike = first == second and one.looks_like(other)
  proof_only(if were_alike and (is_refused or read_alike) { are_alike })
}

// A report that's turned away can't be used to try a guess.
pub fn a_refused_report_tells_nothing(
  edit one: Inquiry,
  edit other: Inquiry,
  layout: Layout,
  cited: [Test],
) -> ProofOnly<Bool> fails nothing {
  claim result

  spec were_alike = one.looks_like(other)
  first = answer(() => one.submit(layout, cited))
  second = answer(() => other.submit(layout, cited))
  spec is_refused = first is :refused(_) or second is :refused(_)
  proof_only(if were_alike and is_refused { first == second and one.looks_like(other) })
}
