// Keeps read models: lookup tables that are built by folding a log of numbered events.
//
// One Feed puts the log's events in order, and releases them in batches. Each Model folds those
// batches into its own rows. Neither reads a store or a clock, so the caller passes in the events
// and the time. README.md has an example.

pub module

import ./batch
import ./envelope
import ./feed
import ./gaps
import ./model
import ./rows
import ./view

pub type Number = batch.Number
pub type Position = batch.Position
pub type Numbered<Event> = batch.Numbered<Event>
pub type Batch<Event> = batch.Batch<Event>
pub type Gap = gaps.Gap
pub type Feed<Event> = feed.Feed<Event>
pub type Received<Event> = feed.Received<Event>

pub type Model<Event, K, Row> = model.Model<Event, K, Row>
pub type View<Event, K, Row> = view.View<Event, K, Row>
pub type KeyOf<Event, K> = view.KeyOf<Event, K>
pub type Fold<Event, Row> = rows.Fold<Event, Row>
pub type Version = view.Version
pub type Visibility = view.Visibility
pub type Parked<K> = view.Parked<K>
pub type Report<K> = model.Report<K>
pub type Pushed<K> = model.Pushed<K>
pub type Offer<Event, K, Row> = model.Offer<Event, K, Row>
pub type Restored<Event, K, Row> = model.Restored<Event, K, Row>

pub type Rejected = rows.Rejected
pub type Missing = feed.Missing
pub type Behind = model.Behind
pub type NoSuchVersion = model.NoSuchVersion
pub type NoLabel = model.NoLabel
pub type NotOffered = model.NotOffered
pub type Damaged = envelope.Damaged
