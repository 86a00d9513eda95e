#!/bin/sh
# A program that was released when the package wrote rows and parked keys as one type takes today's,
# by docs/SAVING.md's steps. releases/earlier/ has the saved/ folder and the saves that it made.
. test/releases/common.sh

# Takes the first model's places, its key's declaration, and how that's made from `payment`.
two_models() {
  program "type Balance = Decimal($1)" "$2" \
    "fn account_of(payment: Payment) -> Account? { $3 }" \
    'fn balance(_row: Balance?, payment: Payment) -> Balance? { Balance.units(cents_of(payment)) }' \
    'fn id_of(payment: Payment) -> u32? { payment.id }' \
    'fn cents(_row: Int?, payment: Payment) -> Int? { cents_of(payment) }' \
    'keep("balances", account_of, balance); keep("cents", id_of, cents)'
}

cp -R "$package/test/releases/earlier/saved" "$package/test/releases/earlier/saves" .
two_models 2 'type Account = Text' payment.name
stet accept packed.Versioned=packed.ParkedKeys
stet release
prints out/main 'ann has 5.00' 'bo is on 2' '7 has 500' '8 is on 2'

echo "Its rows are still checked, and its key can now be upgraded."
two_models 4 'type Account = Text' payment.name
is_refused accept '`Balance` may have been saved as'
two_models 2 "$(wrapper Account Text)" 'Account { value: payment.name }'
stet accept
prints 'stet run' 'Account { value: "ann" } has 5.00' 'Account { value: "bo" } is on 2' \
  '7 has 500' '8 is on 2'
