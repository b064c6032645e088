// Shows that a face which has at least what a rule needs is clear by that much too.
part of access

proof fn setback_is_met(site: Layout, at: Int, subject: Subject, has: Int, needs: Int) {
  require subject is not :pathway, face_is_clear(site, at, subject, has), has >= needs
  claim face_is_clear(site, at, subject, needs)
}

proof fn pathway_is_met(site: Layout, at: Int, side: [Shape], has: Int, needs: Int) {
  require face_is_clear_of_lines(site, at, side, has), has >= needs
  claim face_is_clear_of_lines(site, at, side, needs)
}
