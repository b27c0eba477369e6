# Courtyard String Lights
A full-screen terminal program for planning strings of lights over a courtyard.
