test "each failure says what went wrong" {
  expect "{Rejected { reason: "no price" }}" == "no price"
  expect "{Missing { number: 7 }}" == "event 7 is missing from the replay"
  expect "{Behind { position: 7 }}" == "the model needs the events after number 7 first"
  expect "{NoSuchVersion { version: 2 }}" == "version 2 is neither live nor being rebuilt"
  expect "{Damaged {}}" == "the save is damaged"
  expect "{NoLabel { version: 2 }}" == "version 2 has no label"
  expect "{NotOffered { version: 2, label: "sums" }}"
    == `version 2 has the label "sums", which wasn't offered`
}
