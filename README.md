# Leaving When Full

A game of minibus conductors for three to six players, served over TCP a line at a time.
