// `stet accept` wrote this. Don't edit it (stet doc SCHEMAS).
stet 55
program src/main.stet

type ./from_deps/acme_readmodel/feed.PackedFeed in bytes by std/format.Coded<std/bytes.Format<std/bytes.Anywhere>>
  sum -	88b28e3c13ef7a95acbdc7da64379248 read
  step 1 31db83b9	-	399ba06a05ce783a	new

type ./from_deps/acme_readmodel/model.PackedModel in bytes by std/format.Coded<std/bytes.Format<std/bytes.Anywhere>>
  sum -	3a8284543459de25676788290333658d read
  step 1 31db83b9	-	a89fb8d4f4bc34f7	new

type ./from_deps/acme_readmodel/packed.ParkedKeys<std/prelude.Map<text,./from_deps/acme_readmodel/view.PackedBacklog>> in bytes by std/format.Coded<std/bytes.Format<std/bytes.Anywhere>>
  sum -	9a9c74f9885c00672ea460612cc982f0 read
  step 1 31db83b9	-	7c711f9c349071ac	new

type ./from_deps/acme_readmodel/packed.Versioned<std/prelude.Map<./from_deps/acme_readmodel/batch.Number,./src/bank.Payment>> in bytes by std/format.Coded<std/bytes.Format<std/bytes.Anywhere>>
  sum -	7939a89cbf3bf8b1c54424aea0bfd747 read
  step 1 31db83b9	-	0c9618f59a205479	new

type ./from_deps/acme_readmodel/packed.Versioned<std/prelude.Map<text,int>> in bytes by std/format.Coded<std/bytes.Format<std/bytes.Anywhere>>
  sum -	b805aa4452ef3e809948f6902be9bad7 read
  step 1 31db83b9	-	d5177121f660b60d	new

type ./src/bank.Payment in bytes by std/format.Coded<std/bytes.Format<std/bytes.Anywhere>>
  sum -	8f84e4a6e9d380c8459dd920afd04dbd
  step 1 31db83b9	-	a2da6d6832d48b3b	new

copy from_deps/acme_readmodel/batch.stet	Number
  pub type Number = Int where it >= 1

copy from_deps/acme_readmodel/batch.stet	Position
  pub type Position = Int where it >= 0

copy from_deps/acme_readmodel/feed.stet	import
  import bytes { Bytes }
  import ./batch { Position }
  import ./gaps { Gap }
  import ./packed { Packed }

copy from_deps/acme_readmodel/feed.stet	PackedFeed
  data PackedFeed { position: Position, waiting: Packed, given_up: List<Gap> }

copy from_deps/acme_readmodel/feed.stet	PackedFeed is Bytes
  PackedFeed is Bytes

copy from_deps/acme_readmodel/gaps.stet	import
  import bytes { Bytes }
  import ./batch { Number }

copy from_deps/acme_readmodel/gaps.stet	Gap
  pub data Gap { first: Number, last: Number } where first <= last

copy from_deps/acme_readmodel/gaps.stet	Gap is Bytes
  pub Gap is Bytes

copy from_deps/acme_readmodel/gaps.stet	Gap is Shown
  pub Gap is Shown {
    fn text(self) -> Text {
      if @first == @last { "{@first}" } else { "{@first} to {@last}" }
    }
  }

copy from_deps/acme_readmodel/model.stet	import
  import bytes { Bytes }
  import ./view { PackedView, Version }

copy from_deps/acme_readmodel/model.stet	PackedModel
  data PackedModel { live: PackedView, next: PackedView?, newest_version: Version }

copy from_deps/acme_readmodel/model.stet	PackedModel is Bytes
  PackedModel is Bytes

copy from_deps/acme_readmodel/packed.stet	import
  import bytes { Bytes }

copy from_deps/acme_readmodel/packed.stet	Packed
  pub type Packed = List<u8>

copy from_deps/acme_readmodel/packed.stet	Versioned
  type Versioned<T> = distinct T

copy from_deps/acme_readmodel/packed.stet	Versioned is Bytes
  Versioned<T: Bytes<For>> is Bytes { is_saved = true }

copy from_deps/acme_readmodel/packed.stet	ParkedKeys
  type ParkedKeys<T> = distinct T

copy from_deps/acme_readmodel/packed.stet	ParkedKeys is Bytes
  ParkedKeys<T: Bytes<For>> is Bytes { is_saved = true }

copy from_deps/acme_readmodel/view.stet	import
  import bytes { Bytes }
  import ./batch { Number, Position }
  import ./gaps { Gap }
  import ./packed { Packed }

copy from_deps/acme_readmodel/view.stet	Version
  pub type Version = Int where it >= 1

copy from_deps/acme_readmodel/view.stet	PackedView
  internal data PackedView {
    version: Version,
    label: Text,
    position: Position,
    rows: Packed,
    backlogs: Packed,
    skipped: List<Gap>,
    first_dropped: Number?,
    may_drop: Bool,
  }

copy from_deps/acme_readmodel/view.stet	PackedBacklog
  data PackedBacklog { reason: Text, events: Packed }

copy from_deps/acme_readmodel/view.stet	PackedBacklog is Bytes
  PackedBacklog is Bytes

copy src/bank.stet	import
  import bytes { Bytes }

copy src/bank.stet	Payment
  pub data Payment { name: Text, id: u32, cents: Int }

copy src/bank.stet	Payment is Bytes
  pub Payment is Bytes
