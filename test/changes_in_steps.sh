#!/bin/sh
# Safe changes that `stet accept` refuses if they're made at once. Each is made by docs/SAVING.md's
# steps, which declare nothing lost, and the first release's saves are then restored.
. test/releases/common.sh

cents='fn cents(_row: Int?, payment: Payment) -> Int? { cents_of(payment) }'
has_paid='fn has_paid(_row: Bool?, payment: Payment) -> Bool? { cents_of(payment) > 0 }'

first_release() {
  echo "$1"
  shift
  start_over
  program "$@"
  stet accept
  stet run
}

first_release "A row is upgraded, and then a model is added." \
  "$cents" 'keep("balances", by_name, cents)'
total='fn total(_row: Total?, payment: Payment) -> Total? { Total { value: cents_of(payment) } }'
program "$(wrapper Total Int)" "$total" 'keep("balances", by_name, total)'
stet accept
program "$(wrapper Total Int)" "$total" "$has_paid" \
  'keep("balances", by_name, total); keep("payers", by_name, has_paid)'
stet accept
prints 'stet run' 'ann has Total { value: 500 }' 'bo is on 2' 'ann has true' 'bo is on 2'

first_release "A record gets its second version." \
  'data Total is Bytes { cents: Int }' \
  'fn total(_row: Total?, payment: Payment) -> Total? { Total { cents: cents_of(payment) } }' \
  'keep("balances", by_name, total)'
program 'data TotalV1 is Bytes { cents: Int }' 'data Total { dollars: Int }' \
  'Total is Bytes {
  is_saved = true
  version = 2
  fn upgrade(take old: TotalV1) -> Total { Total { dollars: old.cents / 100 } }
}' \
  'fn total(_row: Total?, payment: Payment) -> Total? { Total { dollars: cents_of(payment) / 100 } }' \
  'keep("balances", by_name, total)'
stet accept
prints 'stet run' 'ann has Total { dollars: 5 }' 'bo is on 2'

# Upgraded once, a new save is read as it was written.
rm saves/balances
prints 'stet run' 'ann has Total { dollars: 5 }' 'bo is on 2'

balance='type Balance = Decimal(2)'
name='type Name = Text where it.size > 0'
first_release "A declared row and a declared key become records." "$balance" "$name" \
  'fn name_of(payment: Payment) -> Name? { Name.of(payment.name) }' \
  'fn balance(_row: Balance?, payment: Payment) -> Balance? { Balance.units(cents_of(payment)) }' \
  'keep("balances", name_of, balance)'
program "$balance" "$name" "$(wrapper Total Balance)" "$(wrapper Account Name)" \
  'fn account_of(payment: Payment) -> Account? { Account { value: try Name.of(payment.name) } }' \
  'fn total(row: Total?, _payment: Payment) -> Total? { row }' \
  'keep("balances", account_of, total)'
stet accept Balance=Total Name=Account
prints 'stet run' 'Account { value: "ann" } has Total { value: 5.00 }' 'Account { value: "bo" } is on 2'

first_release "Two models' keys become one record." \
  "$cents" "$has_paid" 'keep("balances", by_name, cents); keep("payers", by_name, has_paid)'
account="$(wrapper Account Text)
fn account_of(payment: Payment) -> Account? { Account { value: payment.name } }"
program "$account" "$cents" "$has_paid" \
  'keep("balances", account_of, cents); keep("payers", by_name, has_paid)'
stet accept
program "$account" "$(wrapper Payer Text)" "$cents" "$has_paid" \
  'fn payer_of(payment: Payment) -> Payer? { Payer { value: payment.name } }' \
  'keep("balances", account_of, cents); keep("payers", payer_of, has_paid)'
stet accept
program "$account" "$cents" "$has_paid" \
  'keep("balances", account_of, cents); keep("payers", account_of, has_paid)'
stet accept Payer=Account
prints 'stet run' 'Account { value: "ann" } has 500' 'Account { value: "bo" } is on 2' \
  'Account { value: "ann" } has true' 'Account { value: "bo" } is on 2'

wide_id='fn wide_id(payment: Payment) -> Int? { payment.id }'
first_release "A key is widened to the type that another model's has." \
  "$wide_id" "$cents" "$has_paid" 'fn id_of(payment: Payment) -> u32? { payment.id }' \
  'keep("balances", id_of, cents); keep("payers", wide_id, has_paid)'
program "$wide_id" "$cents" "$has_paid" 'type Id = Int where it >= 0' \
  'fn id_of(payment: Payment) -> Id? { payment.id }' \
  'keep("balances", id_of, cents); keep("payers", wide_id, has_paid)'
stet accept
prints 'stet run' '7 has 500' '8 is on 2' '7 has true' '8 is on 2'
