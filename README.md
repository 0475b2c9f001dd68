# Levee Line Sketchpad

Draw barriers on a coastal height map, and see the sea level at which each place floods.
