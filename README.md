# partscan
A Stet package that stores measured parts compactly, with rounding that never changes a pass or a fail.
