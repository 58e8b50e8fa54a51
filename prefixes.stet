// Shortens long identifiers, such as web addresses and resource paths, with a few named prefixes.

pub module

import ./core/legend

pub type Prefix = legend.Prefix
pub type Legend = legend.Legend
pub type PrefixError = legend.PrefixError
pub type ExpandError = legend.ExpandError
