#!/bin/sh
# A later release upgrades a model's key, with no confirmation, and its rows are still checked.
. test/releases/common.sh

# Takes the rows' places, the key's declaration, and how it's made from `payment`.
one_model() {
  program "type Balance = Decimal($1)" "$2" \
    "fn key_of(payment: Payment) -> Account? { $3 }" \
    'fn fold(_row: Balance?, payment: Payment) -> Balance? { Balance.units(cents_of(payment)) }' \
    'keep("balances", key_of, fold)'
}

echo "Text becomes a record."
start_over
one_model 2 'type Account = Text' payment.name
stet accept
stet release
prints out/main 'ann has 5.00' 'bo is on 2'

one_model 4 "$(wrapper Account Text)" 'Account { value: payment.name }'
is_refused accept '`Balance` may have been saved as'
is_refused release '`Balance` may have been saved as'

one_model 2 "$(wrapper Account Text)" 'Account { value: payment.name }'
stet accept
stet release
prints out/main 'Account { value: "ann" } has 5.00' 'Account { value: "bo" } is on 2'

echo "A 32-bit key is widened."
start_over
one_model 2 'type Account = u32' payment.id
stet accept
prints 'stet run' '7 has 5.00' '8 is on 2'

one_model 4 'type Account = Int' payment.id
is_refused accept '`Balance` may have been saved as'

one_model 2 'type Account = Int' payment.id
stet accept
stet release
prints out/main '7 has 5.00' '8 is on 2'

# stet accept pairs old types with new ones by their names, so these have names of every sort.
echo "Each safe change of key is accepted, whatever the rows, and even if they're upgraded too."
with_types() {
  program "$1" "$3" \
    "fn key_of(_payment: Payment) -> $2? { none }" \
    "fn fold(row: $4?, _payment: Payment) -> $4? { row }" \
    'keep("balances", key_of, fold)'
}

# Takes the rows' declaration and type in the first release, and then in the second.
changes_keys() {
  for key in Text:Account Text:Zone u8:u32 u32:Int Int:Account; do
    old=${key%:*} new=${key#*:} declared=
    case $new in Account | Zone) declared=$(wrapper "$new" "$old") ;; esac
    echo "$old to $new, with rows from $2 to $4"
    start_over
    with_types '' "$old" "$1" "$2"
    stet accept
    with_types "$declared" "$new" "$3" "$4"
    stet accept
  done
}

changes_keys '' Int '' Int
changes_keys '' 'List<Text>' '' 'List<Text>'
changes_keys 'data Tally is Bytes { count: Int }' Tally 'data Tally is Bytes { count: Int }' Tally
changes_keys '' Bool "$(wrapper Flag Bool)" Flag
