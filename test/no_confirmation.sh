#!/bin/sh
# A program that has accepted the package's saved types is released with today's package, and has
# nothing to accept or confirm. releases/accepted/ has the saved/ folder and the saves that it made.
# Don't make those again to get this to pass, since every user would then have to act too.
. test/releases/common.sh

accepted=$package/test/releases/accepted
cp -R "$accepted/saved" "$accepted/saves" .
program 'import acme/readmodel { Feed, Numbered }' 'import io' \
  'fn cents(_row: Int?, payment: Payment) -> Int? { cents_of(payment) }' \
  'fn keep_feed() {
  if not io.list_names("saves").has("feed") {
    var feed = Feed<Payment>.new(1h)
    event = Payment { name: "cy", id: 9, cents: 100 }
    _ = feed.receive([Numbered { number: 2, event }], Clock.monotonic())
    io.save("saves/feed", feed.save())
  }

  Console.print("the feed has seen {Feed<Payment>.restore(io.read("saves/feed"), 1h).highest}")
}' \
  'keep("balances", by_name, cents); keep_feed()'
stet release
prints out/main 'ann has 500' 'bo is on 2' 'the feed has seen 2'
stet accept
diff -r saved "$accepted/saved"

echo "New saves have the same bytes."
rm saves/*
out/main
diff -r saves "$accepted/saves"
