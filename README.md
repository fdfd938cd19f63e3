# restyle

Rewrites a stream's color and style escape codes for what a terminal supports.
