#!/bin/sh
# Two models have text keys and two-place rows. If each has a row type of its own, as docs/SAVING.md
# advises, a release that gives one of them four places is refused.
. test/releases/common.sh

# Takes the declarations of Balance and Takings, and then how each is made from `cents`.
two_models() {
  program "$1" "$2" \
    "fn balance(_row: Balance?, payment: Payment) -> Balance? { cents = cents_of(payment); $3 }" \
    "fn takings(_row: Takings?, payment: Payment) -> Takings? { cents = cents_of(payment); $4 }" \
    'keep("balances", by_name, balance); keep("takings", by_name, takings)'
}

decimals() { two_models "$1" "$2" 'Balance.units(cents)' 'Takings.units(cents)'; }

records() {
  two_models "type Usd = Decimal(2)
data Balance is Bytes { amount: Usd }" "type Sum = Decimal($1)
data Takings is Bytes { amount: Sum }" \
    'Balance { amount: Usd.units(cents) }' 'Takings { amount: Sum.units(cents) }'
}

echo "Each model has a Decimal of its own."
start_over
decimals 'type Balance = Decimal(2)' 'type Takings = Decimal(2)'
stet accept
stet release
prints out/main 'ann has 5.00' 'bo is on 2' 'ann has 5.00' 'bo is on 2'
decimals 'type Balance = Decimal(2)' 'type Takings = Decimal(4)'
is_refused accept '`Takings` may have been saved as'
is_refused release '`Takings` may have been saved as'
decimals 'type Balance = Decimal(4)' 'type Takings = Decimal(2)'
is_refused accept '`Balance` may have been saved as'

echo "They shared one at first, and keep their saves."
start_over
decimals 'type Balance = Decimal(2)' 'type Takings = Balance'
stet accept
stet run
decimals 'type Balance = Decimal(2)' 'type Takings = Decimal(2)'
stet accept
prints 'stet run' 'ann has 5.00' 'bo is on 2' 'ann has 5.00' 'bo is on 2'
decimals 'type Balance = Decimal(2)' 'type Takings = Decimal(4)'
is_refused accept '`Takings` may have been saved as'

echo "Each has a record of its own."
start_over
records 2
stet accept
records 4
is_refused accept '`Sum` may have been saved as'
