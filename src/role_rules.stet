// What the rules in state.stet mean by a tester.
import server/saved_state { Tx }
import ./roles { Role }

// The caller was a tester when their request began, and their saved account doesn't say otherwise.
pub fn is_by_a_tester(tx: Tx) -> Bool {
  tx.role <= Role.tester.rank() and (tx.members.get(tx.user_id)?.role else 0) <= Role.tester.rank()
}
