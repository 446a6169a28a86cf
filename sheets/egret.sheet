# A made-up radio with two antennas, which can each send two bands.
product Egret 2T

path A3 1805000 to 1880000 kHz
path B3 1805000 to 1880000 kHz
path A1 2110000 to 2170000 kHz
path B1 2110000 to 2170000 kHz

amplifier PA-A 60000 mW on A3 A1
amplifier PA-B 60000 mW on B3 B1

antenna A 200 kHz on A3 A1
antenna B 200 kHz on B3 B1
