# What the scripts that release one program after another share: a new project, and a bank in it.
. test/releases/new_project.sh

cat > src/bank.stet <<'STET'
import acme/readmodel { Feed, Fold, KeyOf, Model, Numbered, Offer, Rejected }
import bytes { Anywhere, Bytes }
import io

pub data Payment { name: Text, id: u32, cents: Int }
pub Payment is Bytes

pub fn by_name(payment: Payment) -> Text? { payment.name }

pub fn cents_of(payment: Payment) -> Int {
  if payment.cents < 0 { fail Rejected { reason: "overdrawn" } }
  payment.cents
}

// The first run pays ann 500, parks bo and saves. Each run then restores that save, and prints it.
pub fn keep<K: Bytes<Anywhere> + Key + Owned + Copy + Shown, Row: Bytes<Anywhere> + Owned + Copy + Shown>(
  name: Str,
  take key_of: KeyOf<Payment, K>,
  take fold: Fold<Payment, Row>,
) {
  if not io.list_names("saves").has(name) {
    log = [
      Numbered { number: 1, event: Payment { name: "ann", id: 7, cents: 500 } },
      Numbered { number: 2, event: Payment { name: "bo", id: 8, cents: -200 } },
    ]

    var feed = Feed<Payment>.new(5s), model = Model.new(key_of, fold, "strict")
    _ = model.apply(feed.receive(log, Clock.monotonic()).batch)
    io.save("saves/{name}", model.save())
  }

  offer = Offer<Payment, K, Row> { label: "strict", key_of, fold }
  restored = Model<Payment, K, Row>.restore(io.read("saves/{name}"), [offer]).model
  for key, row in restored.live.rows() { Console.print("{key} has {row}") }
  for parked in restored.live.parked() { Console.print("{parked.key} is on {parked.number}") }
}
STET

# Forgets every earlier release, and its saves.
start_over() {
  rm -rf saved saves
  mkdir saves
}

# Makes a program of these declarations, one to an argument, and then a main that has the last.
program() {
  {
    echo 'import ./bank { Payment, by_name, cents_of, keep }'
    echo 'import bytes { Bytes }'
    while [ $# -gt 1 ]; do printf '%s\n' "$1"; shift; done
    printf 'fn main() { %s }\n' "$1"
  } > src/main.stet
  grep -q saves package.stet || stet needs src/main.stet --fix
}

# Declares a record of this name, which upgrades from a value of the other type.
wrapper() {
  echo "data $1 { value: $2 }"
  echo "$1 is Bytes { version = 2; fn upgrade(take old: $2) -> $1 { $1 { value: old } } }"
}

# Runs the given command, and compares its lines with the other arguments.
prints() {
  command=$1
  shift
  printed=$($command)
  [ "$printed" = "$(printf '%s\n' "$@")" ] || { echo "it printed: $printed"; exit 1; }
}

# The program has to be refused by this command, for misreading old data in the way that's given.
is_refused() {
  if stet "$1" > "$scratch/refusal" 2>&1; then echo "stet $1 passed"; exit 1; fi
  grep "old-bytes: $2" "$scratch/refusal" || { cat "$scratch/refusal"; exit 1; }
}
