# readmodel

A Stet package that keeps read models: lookup tables that are built by folding a log of numbered
events.
