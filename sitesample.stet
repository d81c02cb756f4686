// Chooses field sites that are spread across a map, each with a prescribed chance of being chosen.

pub module
