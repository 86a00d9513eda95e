// `stet accept` wrote this. Don't edit it (stet doc SCHEMAS).
stet 55
program src/main.stet

type ./from_deps/acme_readmodel/model.PackedModel in bytes by std/format.Coded<std/bytes.Format<std/bytes.Anywhere>>
  sum -	3a8284543459de25676788290333658d read
  step 1 265c0adf	-	a89fb8d4f4bc34f7	new

type ./from_deps/acme_readmodel/packed.Versioned<std/prelude.Map<./from_deps/acme_readmodel/batch.Number,./src/bank.Payment>> in bytes by std/format.Coded<std/bytes.Format<std/bytes.Anywhere>>
  sum -	7939a89cbf3bf8b1c54424aea0bfd747 read
  step 1 265c0adf	-	0c9618f59a205479	new

type ./from_deps/acme_readmodel/packed.Versioned<std/prelude.Map<text,./from_deps/acme_readmodel/view.PackedBacklog>> in bytes by std/format.Coded<std/bytes.Format<std/bytes.Anywhere>>
  sum -	c53c34f453f1d7c335de9ced3df5524e read
  step 1 265c0adf	-	bff3a8460538d381	new

type ./from_deps/acme_readmodel/packed.Versioned<std/prelude.Map<text,./src/main.Balance>> in bytes by std/format.Coded<std/bytes.Format<std/bytes.Anywhere>>
  sum -	b1f0b8b37ef3e779c9080287cb623c90 read
  step 1 265c0adf	-	8a8dc6428698f46c	new

type ./from_deps/acme_readmodel/packed.Versioned<std/prelude.Map<u32,./from_deps/acme_readmodel/view.PackedBacklog>> in bytes by std/format.Coded<std/bytes.Format<std/bytes.Anywhere>>
  sum -	a616557c55c5b4630830563dc9bcf6fa read
  step 1 265c0adf	-	f9e76a15e134d8c0	new

type ./from_deps/acme_readmodel/packed.Versioned<std/prelude.Map<u32,int>> in bytes by std/format.Coded<std/bytes.Format<std/bytes.Anywhere>>
  sum -	3a23b68107bb4eb96ace6b387d04756f read
  step 1 265c0adf	-	721f507e01862dff	new

type ./src/bank.Payment in bytes by std/format.Coded<std/bytes.Format<std/bytes.Anywhere>>
  sum -	8f84e4a6e9d380c8459dd920afd04dbd
  step 1 265c0adf	-	a2da6d6832d48b3b	new

copy from_deps/acme_readmodel/batch.stet	Number
  pub type Number = Int where it >= 1

copy from_deps/acme_readmodel/batch.stet	Position
  pub type Position = Int where it >= 0

copy from_deps/acme_readmodel/gaps.stet	import
  import bytes { Bytes }
  import ./batch { Number }

copy from_deps/acme_readmodel/gaps.stet	Gap
  pub data Gap { first: Number, last: Number } where first <= last

copy from_deps/acme_readmodel/gaps.stet	Gap is Bytes
  pub Gap is Bytes

copy from_deps/acme_readmodel/gaps.stet	Gap is Shown
  pub Gap is Shown {
    fn text(self) -> Text {
      if @first == @last { "{@first}" } else { "{@first} to {@last}" }
    }
  }

copy from_deps/acme_readmodel/model.stet	import
  import bytes { Bytes }
  import ./view { PackedView, Version }

copy from_deps/acme_readmodel/model.stet	PackedModel
  data PackedModel { live: PackedView, next: PackedView?, newest_version: Version }

copy from_deps/acme_readmodel/model.stet	PackedModel is Bytes
  PackedModel is Bytes

copy from_deps/acme_readmodel/packed.stet	import
  import bytes { Bytes }

copy from_deps/acme_readmodel/packed.stet	Packed
  pub type Packed = List<u8>

copy from_deps/acme_readmodel/packed.stet	Versioned
  type Versioned<T> = distinct T

copy from_deps/acme_readmodel/packed.stet	Versioned is Bytes
  Versioned<T: Bytes<For>> is Bytes { is_saved = true }

copy from_deps/acme_readmodel/view.stet	import
  import bytes { Bytes }
  import ./batch { Number, Position }
  import ./gaps { Gap }
  import ./packed { Packed }

copy from_deps/acme_readmodel/view.stet	Version
  pub type Version = Int where it >= 1

copy from_deps/acme_readmodel/view.stet	PackedView
  internal data PackedView {
    version: Version,
    label: Text,
    position: Position,
    rows: Packed,
    backlogs: Packed,
    skipped: List<Gap>,
    first_dropped: Number?,
    may_drop: Bool,
  }

copy from_deps/acme_readmodel/view.stet	PackedBacklog
  data PackedBacklog { reason: Text, events: Packed }

copy from_deps/acme_readmodel/view.stet	PackedBacklog is Bytes
  PackedBacklog is Bytes

copy src/bank.stet	import
  import bytes { Bytes }

copy src/bank.stet	Payment
  pub data Payment { name: Text, id: u32, cents: Int }

copy src/bank.stet	Payment is Bytes
  pub Payment is Bytes

copy src/main.stet	Balance
  type Balance = Decimal(2)
