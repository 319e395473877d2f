# Do These Trees Cluster

`trees` reads a map of every stem in a rectangular plot, and shows at what distances its species
cluster or avoid each other.
