# ingredients
A map whose keys are counted bags, which keeps a live list of the entries that a changing stock can cover and those that fall just short.
