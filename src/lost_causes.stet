// Why the warning that a day can't be won is never false.
part of warren

// Once the warning is given, no later state of that warren passes the audit.
pub proof fn warning_is_final(now: Warren, later: Warren) {
  require now.lost_cause() is not none, can_follow(now, later)
  claim not later.is_approved()

  lost_fails_audit(later)
}

proof fn lost_fails_audit(warren: Warren) {
  require warren.is_lost()
  claim not warren.is_approved()
}

// A move fills at most the blank that it walks into, and opens no tunnel.
proof fn stays_lost(before: Warren, action: Action, after: Warren) {
  require before.allows(action), has_other_effects(before, action, after)
  require after.turn == before.turn + 1 and after.dusk == before.dusk
  require after.checks_hat == before.checks_hat and after.total() >= before.total()
  require keeps_ink(before.chambers, after.chambers)
  require every at, chamber in before.chambers {
    at == after.here or after.chambers[at].written == chamber.written
  }

  claim if before.is_lost() { after.is_lost() }

  // A full form can't gain any ink, and the rabbits never get fewer.
  if before.is_overfull() {
    prove ink_total(after.chambers) == ink_total(before.chambers)
  }

  // The blanks can't run out faster than the turns.
  prove blank_count(after.chambers) >= blank_count(before.chambers) - 1

  // Whatever shut the census taker in still does.
  prove every region: List<Size> {
    if before.is_shut_in(region) { after.is_shut_in(region) }
  }
}
