# A made-up radio for two bands. Each of its two antennas has an amplifier that both bands share.
product Heron 2T dual band

path A3 1805000 to 1880000 kHz
path B3 1805000 to 1880000 kHz
path A1 2110000 to 2170000 kHz
path B1 2110000 to 2170000 kHz

amplifier PA-A 60000 mW on A3 A1
amplifier PA-B 60000 mW on B3 B1

span filter-A3 45000 kHz on A3
span filter-B3 45000 kHz on B3

slots DSP 8 of 10000 kHz on A3 B3 A1 B1
