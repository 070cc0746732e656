// A lemma for the claims on `pages_to_retire`.
part of repair

spec fn are_same_or_apart(one: [Page], other: [Page]) -> Bool {
  one == other or every page in one { not other.has(page) }
}

proof fn faults_never_overlap(faults: [Fault], progress: Progress) {
  require has_no_cell_in_row(faults)
  claim every one in faults, other in faults {
    are_same_or_apart(pages_left(one.region, progress), pages_left(other.region, progress))
  }
}
