// Lemmas about one step of the books.
part of ledger

// What a payment takes off an advance, it adds to the repayments.
proof fn payment_keeps_advances(before: Ledger, after: Ledger, payer: MemberId, amount: Amount) {
  require after.has_taken_payment(before, payer, amount)

  claim after.has_same_advances(before)

  added = after.repayments[before.repayments.size..]
  prove after.repayments == before.repayments + added
}
