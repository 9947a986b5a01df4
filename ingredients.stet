// A map whose keys are counted bags, which keeps a live list of the entries that a changing stock
// can cover and those that fall just short.

pub module

import ./bag

pub type Count = bag.Count

pub type Bag<Item: Key + Ordered + Copy + Owned> = bag.Bag<Item>
pub type Portion<Item> = bag.Portion<Item>
pub type CountError<Item> = bag.CountError<Item>
