# maskgrid
Dense storage for only the active cells of a masked grid, in two or three dimensions.
