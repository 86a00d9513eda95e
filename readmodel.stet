// Keeps read models: lookup tables that are built by folding a log of numbered events.

pub module

import ./batch
import ./feed
import ./gaps
import ./model
import ./rows
import ./view

pub type Number = batch.Number
pub type Position = batch.Position
pub type Numbered<Event: Owned> = batch.Numbered<Event>
pub type Batch<Event: Owned> = batch.Batch<Event>
pub type Feed<Event: Owned + Copy> = feed.Feed<Event>
pub type Received<Event: Owned> = feed.Received<Event>
pub type Missing = feed.Missing
pub type Gap = gaps.Gap

pub type Model<Event: Owned + Copy, K: Key + Owned + Copy, Row: Owned + Copy> =
  model.Model<Event, K, Row>

pub type View<Event: Owned + Copy, K: Key + Owned + Copy, Row: Owned + Copy> =
  view.View<Event, K, Row>

pub type Visibility = view.Visibility
pub type Version = view.Version
pub type Report<K> = model.Report<K>
pub type NoSuchVersion = model.NoSuchVersion
pub type Behind = model.Behind
pub type Rejected = rows.Rejected
pub type Parked<K> = view.Parked<K>
