// The bank that the large programs in this folder use. It has no main, so it isn't run as a script.
import readmodel { Model, Rejected }

pub data Payment { account: Text, cents: Int }
pub type Balances = Model<Payment, Text, Int>

pub fn account_of(payment: Payment) -> Text? { payment.account }

// Rejects a payment that would take the balance below `lowest`.
pub fn add_up(balance: Int?, payment: Payment, lowest: Int) -> Int? {
  total = (balance else 0) + payment.cents
  if total < lowest { fail Rejected { reason: "overdrawn" } }
  total
}
