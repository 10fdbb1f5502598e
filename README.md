# beats
A Stet package that finds, for each item in a list, the nearest one on either side that beats it.
