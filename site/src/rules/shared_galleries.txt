vestibule 1 | 7x6 E6 to D1 | B5 C3 E3 F5 | F4 west
vestibule 2 | 7x6 B6 to E1 | B5 C3 E3 F5 | D5 south
vestibule 3 | 7x6 E6 to E1 | B2 B5 F2 F5 | D4 east
vestibule 4 | 7x6 B6 to D1 | C3 C5 E3 E5 | D2 west
vestibule 5 | 7x6 C6 to C1 | B2 B4 F2 F4 | C4 west
vestibule 6 | 7x6 E6 to F1 | B5 C3 E3 F5 | D4 east
vestibule 7 | 7x6 E6 to C1 | B4 C2 E2 F4 | D4 east
vestibule 8 | 7x6 F6 to E1 | B2 C4 E4 F2 | F3 east
vestibule 9 | 7x6 E6 to B1 | C2 C4 E2 E4 | B2 east
vestibule 10 | 7x6 C6 to C1 | B2 C5 E5 F2 | D4 east
vestibule 11 | 7x6 C6 to B1 | B2 C4 E4 F2 | B5 west
vestibule 12 | 7x6 F6 to F1 | B5 C2 E2 F5 | F2 east
vestibule 13 | 7x6 C6 to E1 | C2 C4 E2 E4 | A6 north
vestibule 14 | 7x6 E6 to E1 | B2 B4 F2 F4 | E4 west
vestibule 15 | 7x6 E6 to D1 | B5 C2 E2 F5 | D2 east
vestibule 16 | 7x6 D6 to D1 | B2 B4 F2 F4 | D4 east
vestibule 17 | 7x6 E6 to E1 | B2 C4 E4 F2 | B5 north
vestibule 18 | 7x6 E6 to E1 | B2 B4 F2 F4 | E2 east
vestibule 19 | 7x6 E6 to D1 | B2 C4 E4 F2 | D3 east
vestibule 20 | 7x6 E6 to B1 | B5 C3 E3 F5 | A5 east
vestibule 21 | 7x6 E6 to C1 | C3 C5 E3 E5 | E4 west
vestibule 22 | 7x6 C6 to D1 | B4 C2 E2 F4 | B3 east
vestibule 23 | 7x6 E6 to B1 | C2 C4 E2 E4 | B3 east
vestibule 24 | 7x6 F6 to F1 | C2 C5 E2 E5 | F3 east
vestibule 25 | 7x6 C6 to E1 | C2 C4 E2 E4 | C5 east
vestibule 26 | 7x6 C6 to D1 | B5 C3 E3 F5 | B4 east
vestibule 27 | 7x6 E6 to B1 | B3 C5 E5 F3 | D4 east
vestibule 28 | 7x6 C6 to D1 | C2 C5 E2 E5 | D3 west
vestibule 29 | 7x6 E6 to B1 | B2 C4 E4 F2 | F4 north
vestibule 30 | 7x6 B6 to B1 | C3 C5 E3 E5 | D4 west
vestibule 1000001 | 7x6 D6 to C1 | B5 C3 E3 F5 | D3 east
vestibule -9223372036854775808 | 7x6 F6 to D1 | B2 C5 E5 F2 | F5 west
vestibule 9223372036854775807 | 7x6 B6 to B1 | B4 C2 E2 F4 | C3 west
cloister 1 | 7x7 B7 to C1 | B2 B6 C4 E4 F2 F6 | A5 northwest
cloister 2 | 7x7 D7 to B1 | B2 B4 B6 F2 F4 F6 | C5 east
cloister 3 | 7x7 E7 to E1 | B2 B5 F2 F5 | E5 east
cloister 4 | 7x7 D7 to D1 | B2 C4 C6 E4 E6 F2 | B4 east
cloister 5 | 7x7 E7 to F1 | B3 C6 E6 F3 | D6 west
cloister 6 | 7x7 D7 to C1 | B4 C2 C6 E2 E6 F4 | D4 west
cloister 7 | 7x7 E7 to D1 | B2 C5 E5 F2 | D6 southwest
cloister 8 | 7x7 C7 to D1 | B2 C4 C6 E4 E6 F2 | F3 south
cloister 9 | 7x7 B7 to B1 | B2 C5 E5 F2 | B4 northeast
cloister 10 | 7x7 F7 to F1 | B2 B4 C6 E6 F2 F4 | F6 west
cloister 11 | 7x7 B7 to C1 | B2 C4 C6 E4 E6 F2 | F4 southwest
cloister 12 | 7x7 B7 to E1 | B5 C2 E2 F5 | D3 east
cloister 13 | 7x7 E7 to D1 | B6 C2 C4 E2 E4 F6 | D5 southwest
cloister 14 | 7x7 C7 to F1 | B3 C6 E6 F3 | D3 southeast
cloister 15 | 7x7 F7 to E1 | B6 C2 C4 E2 E4 F6 | D2 southwest
cloister 16 | 7x7 F7 to E1 | C2 C4 C6 E2 E4 E6 | F2 east
cloister 17 | 7x7 C7 to B1 | B3 B6 F3 F6 | D5 west
cloister 18 | 7x7 B7 to F1 | C3 C6 E3 E6 | B4 east
cloister 19 | 7x7 C7 to E1 | C2 C5 E2 E5 | D4 west
cloister 20 | 7x7 D7 to D1 | C3 C6 E3 E6 | C4 east
cloister 21 | 7x7 F7 to D1 | B3 B6 F3 F6 | E2 southwest
cloister 22 | 7x7 B7 to C1 | B2 B6 C4 E4 F2 F6 | C5 west
cloister 23 | 7x7 C7 to B1 | B5 C2 E2 F5 | D3 west
cloister 24 | 7x7 F7 to F1 | B5 C2 E2 F5 | F4 east
cloister 25 | 7x7 C7 to F1 | B2 C5 E5 F2 | E2 west
cloister 26 | 7x7 E7 to B1 | B2 B6 C4 E4 F2 F6 | D2 southwest
cloister 27 | 7x7 B7 to B1 | C3 C5 E3 E5 | B5 west
cloister 28 | 7x7 B7 to B1 | B2 C4 C6 E4 E6 F2 | B6 northeast
cloister 29 | 7x7 C7 to B1 | B6 C2 C4 E2 E4 F6 | C6 northeast
cloister 30 | 7x7 E7 to D1 | B2 B4 C6 E6 F2 F4 | D2 east
cloister 1000001 | 7x7 C7 to D1 | B2 C4 C6 E4 E6 F2 | F7 north
cloister -9223372036854775808 | 7x7 E7 to D1 | B3 C5 E5 F3 | D3 west
cloister 9223372036854775807 | 7x7 D7 to E1 | B5 C2 E2 F5 | C4 east
orangery 1 | 9x7 D7 to E1 | B5 C3 D5 F5 G3 H5 | E5 west, F3 west
orangery 2 | 9x7 B7 to C1 | B5 D3 D5 F3 F5 H5 | B3 east, B6 east
orangery 3 | 9x7 H7 to E1 | B4 B6 C2 G2 H4 H6 | E2 east, E3 east
orangery 4 | 9x7 D7 to C1 | B3 B6 D2 F2 H3 H6 | C2 west, D6 east
orangery 5 | 9x7 H7 to F1 | B5 D4 D6 F4 F6 H5 | G5 west, H2 east
orangery 6 | 9x7 E7 to G1 | B5 C3 D6 F6 G3 H5 | D3 north, F5 west
orangery 7 | 9x7 D7 to C1 | B6 C3 D6 F6 G3 H6 | C4 west, E5 east
orangery 8 | 9x7 H7 to E1 | B2 C6 D3 F3 G6 H2 | E3 east, F5 east
orangery 9 | 9x7 B7 to B1 | B4 C2 D6 F6 G2 H4 | C5 west, E4 east
orangery 10 | 9x7 G7 to E1 | C3 C6 G3 G6 | F5 west, H2 east
orangery 11 | 9x7 C7 to G1 | B4 D4 D6 F4 F6 H4 | C6 east, D2 north
orangery 12 | 9x7 F7 to H1 | B3 B5 D6 F6 H3 H5 | F1 west, G4 east
orangery 13 | 9x7 G7 to G1 | B5 D3 D5 F3 F5 H5 | E4 east, G6 east
orangery 14 | 9x7 G7 to E1 | B4 B6 D2 F2 H4 H6 | E2 west, F5 east
orangery 15 | 9x7 B7 to G1 | B4 B6 D4 F4 H4 H6 | C2 north, C5 east
orangery 16 | 9x7 H7 to D1 | C6 D2 D4 F2 F4 G6 | D3 east, E2 east
orangery 17 | 9x7 E7 to B1 | B4 B6 D6 F6 H4 H6 | E2 north, E6 west
orangery 18 | 9x7 G7 to B1 | B6 C2 D4 F4 G2 H6 | B2 west, E4 east
orangery 19 | 9x7 C7 to G1 | C2 C5 G2 G5 | B4 north, D3 north
orangery 20 | 9x7 H7 to F1 | B5 D2 D6 F2 F6 H5 | G4 west, H2 east
orangery 21 | 9x7 H7 to C1 | B3 C6 D4 F4 G6 H3 | C2 west, E4 east
orangery 22 | 9x7 F7 to H1 | C6 D2 D4 F2 F4 G6 | E1 west, E5 east
orangery 23 | 9x7 C7 to F1 | B6 C2 D4 F4 G2 H6 | C6 west, E4 east
orangery 24 | 9x7 F7 to B1 | C2 D4 D6 F4 F6 G2 | E4 west, F2 north
orangery 25 | 9x7 C7 to B1 | B3 D2 D6 F2 F6 H3 | D5 west, E3 west
orangery 26 | 9x7 G7 to B1 | B3 B6 D3 F3 H3 H6 | C2 east, G6 north
orangery 27 | 9x7 H7 to F1 | B5 D3 D6 F3 F6 H5 | G4 east, G5 east
orangery 28 | 9x7 H7 to G1 | B6 C3 D6 F6 G3 H6 | A6 north, E5 east
orangery 29 | 9x7 F7 to G1 | B4 B6 D2 F2 H4 H6 | F5 east, G2 east
orangery 30 | 9x7 G7 to E1 | C2 C6 D4 F4 G2 G6 | D3 east, E2 east
orangery 1000001 | 9x7 F7 to H1 | B4 B6 D5 F5 H4 H6 | C6 north, G3 east
orangery -9223372036854775808 | 9x7 D7 to H1 | B2 C4 C6 G4 G6 H2 | D6 west, F3 west
orangery 9223372036854775807 | 9x7 E7 to H1 | B4 B6 D4 F4 H4 H6 | E2 north, E6 east
library 1 | 9x8 C8 to D1 | B2 B7 C4 D6 F6 G4 H2 H7 | C7 east, D4 east
library 2 | 9x8 H8 to C1 | B3 C6 D2 D4 F2 F4 G6 H3 | C2 east, H7 north
library 3 | 9x8 D8 to D1 | B2 B4 B7 D5 F5 H2 H4 H7 | C6 southwest, D2 east
library 4 | 9x8 B8 to D1 | B5 C2 D5 D7 F5 F7 G2 H5 | D6 northwest, E3 west
library 5 | 9x8 F8 to B1 | B4 B7 D3 D7 F3 F7 H4 H7 | C4 east, E2 north
library 6 | 9x8 G8 to F1 | B4 D2 D4 D7 F2 F4 F7 H4 | D3 southeast, F3 east
library 7 | 9x8 H8 to F1 | B6 C2 D5 D7 F5 F7 G2 H6 | G3 west, I5 northeast
library 8 | 9x8 F8 to G1 | B5 C7 D2 D4 F2 F4 G7 H5 | F1 northwest, G5 southeast
library 9 | 9x8 C8 to D1 | B7 C3 C5 D7 F7 G3 G5 H7 | F5 west, G2 northeast
library 10 | 9x8 H8 to G1 | B3 B7 C5 D3 F3 G5 H3 H7 | H2 northeast, H6 west
library 11 | 9x8 F8 to G1 | B3 C6 D2 D4 F2 F4 G6 H3 | F6 west, H4 northeast
library 12 | 9x8 H8 to B1 | B3 B5 D4 D6 F4 F6 H3 H5 | F7 north, G3 north
library 13 | 9x8 D8 to E1 | B2 B6 C4 D7 F7 G4 H2 H6 | E2 west, E6 east
library 14 | 9x8 F8 to E1 | B3 B6 D3 D5 F3 F5 H3 H6 | H5 west, H7 northwest
library 15 | 9x8 B8 to G1 | B7 C3 D5 D7 F5 F7 G3 H7 | B5 north, C8 southeast
library 16 | 9x8 C8 to H1 | B4 B6 D2 D4 F2 F4 H4 H6 | B2 southeast, C5 east
library 17 | 9x8 F8 to H1 | B3 B7 D5 D7 F5 F7 H3 H7 | A7 north, E6 north
library 18 | 9x8 G8 to H1 | C3 C5 C7 G3 G5 G7 | D6 south, G2 southeast
library 19 | 9x8 B8 to H1 | B4 B7 D4 D7 F4 F7 H4 H7 | B6 southeast, C3 north
library 20 | 9x8 G8 to F1 | B6 C4 D2 D6 F2 F6 G4 H6 | E1 southwest, H3 southeast
library 21 | 9x8 C8 to G1 | B2 B5 C7 D5 F5 G7 H2 H5 | C3 northwest, I3 south
library 22 | 9x8 G8 to F1 | B2 B4 D2 D6 F2 F6 H2 H4 | A4 southeast, G2 northeast
library 23 | 9x8 H8 to D1 | B3 C6 D2 D4 F2 F4 G6 H3 | H6 northwest, H7 north
library 24 | 9x8 H8 to G1 | B5 B7 D3 D5 F3 F5 H5 H7 | G7 southwest, H3 northeast
library 25 | 9x8 D8 to F1 | B2 B5 B7 D4 F4 H2 H5 H7 | D7 northwest, F6 northwest
library 26 | 9x8 B8 to D1 | B3 B6 D2 D4 F2 F4 H3 H6 | B2 southwest, B7 east
library 27 | 9x8 G8 to G1 | B2 C4 C7 D2 F2 G4 G7 H2 | E7 south, H4 east
library 28 | 9x8 F8 to H1 | B4 C7 D2 D5 F2 F5 G7 H4 | A4 northeast, E6 east
library 29 | 9x8 G8 to G1 | B2 B5 D5 D7 F5 F7 H2 H5 | F3 northwest, F6 east
library 30 | 9x8 F8 to F1 | B2 B4 C6 D3 F3 G6 H2 H4 | D2 north, F4 northeast
library 1000001 | 9x8 D8 to D1 | B3 C6 D2 D4 F2 F4 G6 H3 | C4 east, D7 northeast
library -9223372036854775808 | 9x8 H8 to D1 | B3 C5 D3 D7 F3 F7 G5 H3 | D5 northeast, I7 north
library 9223372036854775807 | 9x8 F8 to C1 | B7 C2 C4 D6 F6 G2 G4 H7 | F2 north, F5 west
armory 1 | 11x8 I8 to I1 | B4 B6 C2 D7 E4 G4 H7 I2 J4 J6 | A8 north, C6 north, G5 east
armory 2 | 11x8 J8 to B1 | B2 B4 C6 D3 E6 G6 H3 I6 J2 J4 | G4 north, I7 north, J7 east
armory 3 | 11x8 G8 to C1 | B7 C3 C5 E5 E7 G5 G7 I3 I5 J7 | B4 east, D6 east, I7 north
armory 4 | 11x8 J8 to I1 | B5 C3 D7 E2 E4 G2 G4 H7 I3 J5 | F5 north, I4 east, I6 east
armory 5 | 11x8 G8 to E1 | B6 C4 D2 D7 E5 G5 H2 H7 I4 J6 | F4 west, G7 west, H3 north
armory 6 | 11x8 F8 to H1 | C2 C4 C6 E2 E4 G2 G4 I2 I4 I6 | F4 west, G6 west, J3 west
armory 7 | 11x8 C8 to J1 | B6 C2 C4 E2 E6 G2 G6 I2 I4 J6 | G1 west, G4 west, J3 west
armory 8 | 11x8 F8 to J1 | B2 B5 B7 E5 E7 G5 G7 J2 J5 J7 | E4 north, H6 west, I4 east
armory 9 | 11x8 F8 to G1 | B3 C6 D3 E5 E7 G5 G7 H3 I6 J3 | F2 west, G4 west, J2 north
armory 10 | 11x8 G8 to F1 | B3 C6 D2 E4 E7 G4 G7 H2 I6 J3 | B4 west, D4 east, D6 east
armory 11 | 11x8 I8 to B1 | B7 C3 C5 D7 E5 G5 H7 I3 I5 J7 | D6 north, H6 north, I6 north
armory 12 | 11x8 F8 to B1 | B3 C5 D2 E4 E6 G4 G6 H2 I5 J3 | H3 south, K3 west, K6 north
armory 13 | 11x8 D8 to I1 | B5 B7 C2 D4 E7 G7 H4 I2 J5 J7 | A7 north, D7 west, F3 north
armory 14 | 11x8 I8 to B1 | C3 C7 D5 E2 E7 G2 G7 H5 I3 I7 | B3 east, E6 north, F2 east
armory 15 | 11x8 G8 to C1 | B3 B7 C5 E2 E5 G2 G5 I5 J3 J7 | D3 east, D4 east, I7 north
armory 16 | 11x8 D8 to F1 | C2 C4 C6 E3 E6 G3 G6 I2 I4 I6 | A6 north, F4 west, G2 south
armory 17 | 11x8 C8 to J1 | B2 B6 E2 E5 E7 G2 G5 G7 J2 J6 | F1 west, F4 north, F6 west
armory 18 | 11x8 H8 to E1 | B3 C6 D3 E6 G6 H3 I6 J3 | G2 north, H7 west, J4 east
armory 19 | 11x8 E8 to F1 | B2 B4 B7 D3 D6 H3 H6 J2 J4 J7 | E2 west, G1 east, G5 west
armory 20 | 11x8 F8 to B1 | B3 B7 D2 D4 E6 G6 H2 H4 J3 J7 | C2 east, E3 east, F7 east
armory 21 | 11x8 E8 to C1 | B2 B4 B7 D7 E4 G4 H7 J2 J4 J7 | D1 east, E5 east, K7 west
armory 22 | 11x8 E8 to B1 | B2 B5 D2 D6 E4 G4 H2 H6 J2 J5 | E5 west, F2 east, I7 north
armory 23 | 11x8 F8 to J1 | B5 B7 C2 E3 E7 G3 G7 I2 J5 J7 | B6 north, I1 west, J2 west
armory 24 | 11x8 D8 to H1 | B3 B6 D2 E4 E6 G4 G6 H2 J3 J6 | C2 north, C6 east, D7 east
armory 25 | 11x8 C8 to B1 | B4 C2 C7 D5 E7 G7 H5 I2 I7 J4 | B3 west, B6 west, E2 east
armory 26 | 11x8 B8 to D1 | B2 B5 B7 E3 E5 G3 G5 J2 J5 J7 | D3 west, G4 south, J6 north
armory 27 | 11x8 E8 to F1 | B5 C2 D7 E2 E4 G2 G4 H7 I2 J5 | E7 west, F4 west, H1 east
armory 28 | 11x8 G8 to D1 | B3 B7 C5 E3 E7 G3 G7 I5 J3 J7 | D3 east, F3 east, F6 east
armory 29 | 11x8 C8 to H1 | B7 C3 C5 E4 E7 G4 G7 I3 I5 J7 | D5 north, F6 west, H5 east
armory 30 | 11x8 G8 to D1 | C2 C4 C7 E2 E7 G2 G7 I2 I4 I7 | F8 west, H5 north, K7 north
armory 1000001 | 11x8 H8 to E1 | B2 C4 C6 E2 E4 G2 G4 I4 I6 J2 | D1 west, F5 east, H1 east
armory -9223372036854775808 | 11x8 E8 to I1 | B2 B6 D2 D5 D7 H2 H5 H7 J2 J6 | A7 north, E5 east, E6 east
armory 9223372036854775807 | 11x8 G8 to F1 | B5 C3 C7 E2 E4 G2 G4 I3 I7 J5 | A5 north, F4 east, J1 south
ballroom 1 | 11x9 B9 to D1 | B2 B5 B8 D8 E4 G4 H8 J2 J5 J8 | B7 southeast, D3 west, J6 north
ballroom 2 | 11x9 D9 to I1 | B3 D8 E2 E4 E6 G2 G4 G6 H8 J3 | B7 north, E9 east, F4 northwest
ballroom 3 | 11x9 G9 to F1 | B4 B6 D3 D6 E8 G8 H3 H6 J4 J6 | F7 west, G7 southwest, J5 north
ballroom 4 | 11x9 I9 to G1 | B2 B8 D2 D5 D7 H2 H5 H7 J2 J8 | C2 northwest, E4 east, I8 north
ballroom 5 | 11x9 I9 to E1 | B2 B8 C6 D3 D8 H3 H8 I6 J2 J8 | G1 northeast, G4 southwest, J3 east
ballroom 6 | 11x9 H9 to F1 | B2 B6 D4 D8 E6 G6 H4 H8 J2 J6 | B8 southeast, H1 east, K2 west
ballroom 7 | 11x9 G9 to F1 | B2 B4 B7 D6 E3 G3 H6 J2 J4 J7 | C3 north, E6 east, G7 northeast
ballroom 8 | 11x9 D9 to H1 | B4 C2 D7 E2 E5 G2 G5 H7 I2 J4 | C6 northwest, D3 northwest, F4 east
ballroom 9 | 11x9 B9 to B1 | B2 B4 B6 B8 E8 G8 J2 J4 J6 J8 | B3 northwest, B5 west, C9 southeast
ballroom 10 | 11x9 E9 to H1 | B2 B4 C8 D5 E7 G7 H5 I8 J2 J4 | G6 west, G8 northwest, I4 west
ballroom 11 | 11x9 C9 to I1 | B3 C5 C7 D3 E5 G5 H3 I5 I7 J3 | D7 southeast, G4 north, J4 northwest
ballroom 12 | 11x9 F9 to F1 | B2 C5 C7 E5 E8 G5 G8 I5 I7 J2 | G7 west, H2 north, I4 southwest
ballroom 13 | 11x9 F9 to J1 | B3 C7 D2 E4 E8 G4 G8 H2 I7 J3 | I8 northwest, J2 west, J7 northwest
ballroom 14 | 11x9 F9 to G1 | B3 B6 C8 D4 E7 G7 H4 I8 J3 J6 | F7 northwest, H1 east, H5 northwest
ballroom 15 | 11x9 H9 to I1 | B2 B4 B8 E2 E7 G2 G7 J2 J4 J8 | H8 west, I4 west, J3 southwest
ballroom 16 | 11x9 F9 to E1 | B3 B5 B8 D6 D8 H6 H8 J3 J5 J8 | C9 north, F3 west, F8 east
ballroom 17 | 11x9 D9 to J1 | B4 C6 C8 E4 E6 G4 G6 I6 I8 J4 | F8 northwest, I3 west, J7 northwest
ballroom 18 | 11x9 F9 to D1 | B3 B5 D3 D5 D7 H3 H5 H7 J3 J5 | C2 northwest, D6 east, H4 north
ballroom 19 | 11x9 H9 to C1 | B2 C7 D3 D5 E7 G7 H3 H5 I7 J2 | E1 northeast, G3 southwest, H8 west
ballroom 20 | 11x9 E9 to G1 | C3 C7 E2 E5 E7 G2 G5 G7 I3 I7 | D2 northwest, E6 east, E8 northeast
ballroom 21 | 11x9 C9 to I1 | B4 C6 C8 E3 E7 G3 G7 I6 I8 J4 | D5 northwest, H1 northwest, I3 south
ballroom 22 | 11x9 J9 to G1 | B5 C7 E3 E5 E8 G3 G5 G8 I7 J5 | D1 northwest, E6 northeast, H6 east
ballroom 23 | 11x9 F9 to F1 | C3 C5 C8 E4 E7 G4 G7 I3 I5 I8 | A5 north, E8 northeast, F8 east
ballroom 24 | 11x9 C9 to J1 | B3 B8 D3 D8 E6 G6 H3 H8 J3 J8 | G7 northwest, J2 west, J5 northwest
ballroom 25 | 11x9 D9 to D1 | B5 C7 D2 D4 E7 G7 H2 H4 I7 J5 | D6 northwest, F4 east, G2 north
ballroom 26 | 11x9 D9 to F1 | B2 B5 B8 E4 E7 G4 G7 J2 J5 J8 | C6 east, D1 northwest, D5 east
ballroom 27 | 11x9 J9 to J1 | B3 C7 D4 E6 E8 G6 G8 H4 I7 J3 | C6 north, F4 west, H6 east
ballroom 28 | 11x9 H9 to D1 | B3 B6 B8 D5 D7 H5 H7 J3 J6 J8 | G5 southwest, H1 east, I3 east
ballroom 29 | 11x9 B9 to C1 | B2 B5 C7 D3 D5 H3 H5 I7 J2 J5 | B8 west, C2 east, F6 north
ballroom 30 | 11x9 G9 to D1 | B2 C5 D2 D7 E5 G5 H2 H7 I5 J2 | D3 east, E6 northeast, F7 east
ballroom 1000001 | 11x9 F9 to E1 | B2 B6 D5 D7 E2 G2 H5 H7 J2 J6 | D2 west, E5 east, E6 east
ballroom -9223372036854775808 | 11x9 B9 to F1 | B4 B6 C8 D6 E3 G3 H6 I8 J4 J6 | B8 west, C5 northwest, E2 southeast
ballroom 9223372036854775807 | 11x9 D9 to H1 | B2 D4 D6 D8 E2 G2 H4 H6 H8 J2 | E6 northwest, E9 east, F4 west
crypt 1 | 11x9 J9 to H1 | B6 C4 C8 E3 E5 E7 G3 G5 G7 I4 I8 J6 | D1 northwest, D9 west, F5 east, G8 northeast
crypt 2 | 11x9 H9 to F1 | B3 B8 C6 D3 D8 E6 G6 H3 H8 I6 J3 J8 | E2 northwest, E5 east, E7 northeast, F4 east
crypt 3 | 11x9 B9 to G1 | B4 B8 C2 D5 D8 E3 G3 H5 H8 I2 J4 J8 | A6 northwest, C7 southeast, D2 west, J2 northeast
crypt 4 | 11x9 E9 to C1 | B2 B5 C7 D4 E6 E8 G6 G8 H4 I7 J2 J5 | D6 southwest, F4 northeast, H8 northeast, J9 north
crypt 5 | 11x9 H9 to H1 | B4 B6 C2 D6 E4 E8 G4 G8 H6 I2 J4 J6 | E9 northwest, H8 northwest, J3 west, J5 west
crypt 6 | 11x9 D9 to C1 | B2 B4 B6 D3 D5 D7 H3 H5 H7 J2 J4 J6 | A7 north, F6 west, G2 east, K6 north
crypt 7 | 11x9 C9 to E1 | B6 C2 C4 D6 D8 E3 G3 H6 H8 I2 I4 J6 | C6 west, D2 northwest, F5 west, F9 east
crypt 8 | 11x9 C9 to J1 | B3 B5 B7 D6 E4 E8 G4 G8 H6 J3 J5 J7 | C4 northwest, C8 east, F2 north, I2 south
crypt 9 | 11x9 G9 to I1 | B2 B7 C4 D6 E2 E8 G2 G8 H6 I4 J2 J7 | F2 northeast, G4 southwest, H7 west, J4 southeast
crypt 10 | 11x9 E9 to G1 | B4 B6 B8 C2 E3 E7 G3 G7 I2 J4 J6 J8 | G6 west, G8 northwest, H4 northeast, I5 northeast
crypt 11 | 11x9 G9 to B1 | B3 C6 C8 D2 E5 E8 G5 G8 H2 I6 I8 J3 | C3 northeast, G7 southwest, H4 north, I7 southeast
crypt 12 | 11x9 E9 to D1 | B2 B5 B7 D2 D4 E6 G6 H2 H4 J2 J5 J7 | C6 northwest, F6 west, H3 north, J4 southeast
crypt 13 | 11x9 I9 to E1 | B4 C6 C8 D4 E2 E7 G2 G7 H4 I6 I8 J4 | B2 north, F1 northeast, G5 northeast, H8 southwest
crypt 14 | 11x9 D9 to G1 | B6 B8 C2 C4 D7 E5 G5 H7 I2 I4 J6 J8 | A2 northeast, H1 east, H8 northwest, K4 southeast
crypt 15 | 11x9 C9 to H1 | B3 B5 B8 E2 E5 E7 G2 G5 G7 J3 J5 J8 | A8 northeast, F5 west, F8 northwest, K3 southeast
crypt 16 | 11x9 I9 to C1 | B3 C8 D2 D6 E4 E8 G4 G8 H2 H6 I8 J3 | B6 south, G2 east, G7 southwest, J8 southeast
crypt 17 | 11x9 E9 to F1 | B2 B5 B7 D5 D7 E3 G3 H5 H7 J2 J5 J7 | C8 north, E5 west, F6 west, H9 east
crypt 18 | 11x9 B9 to D1 | B2 B5 C7 D3 D5 E8 G8 H3 H5 I7 J2 J5 | D2 southwest, H1 northeast, I4 west, J8 southwest
crypt 19 | 11x9 H9 to B1 | B2 B4 B8 D2 D8 E4 G4 H2 H8 J2 J4 J8 | C1 east, D6 south, F9 west, H6 north
crypt 20 | 11x9 B9 to G1 | B2 B4 B7 E2 E5 E8 G2 G5 G8 J2 J4 J7 | C3 west, C6 southeast, D5 southeast, F1 northwest
crypt 21 | 11x9 H9 to D1 | B2 B6 B8 D3 D5 D8 H3 H5 H8 J2 J6 J8 | A1 south, E3 northeast, F4 northeast, H7 southwest
crypt 22 | 11x9 H9 to D1 | B2 B4 C7 D3 E5 E7 G5 G7 H3 I7 J2 J4 | A4 southeast, D4 northwest, H5 northeast, I3 northwest
crypt 23 | 11x9 I9 to E1 | B3 B6 C8 D2 D4 D6 H2 H4 H6 I8 J3 J6 | C2 southwest, E6 south, G5 northeast, I4 north
crypt 24 | 11x9 G9 to F1 | B8 C4 C6 E2 E5 E7 G2 G5 G7 I4 I6 J8 | D9 north, F3 southwest, G8 northwest, I2 northeast
crypt 25 | 11x9 G9 to G1 | B3 B6 C8 D2 E4 E7 G4 G7 H2 I8 J3 J6 | F5 west, G5 northwest, G8 east, K7 north
crypt 26 | 11x9 C9 to G1 | B3 B7 C5 D7 E2 E4 G2 G4 H7 I5 J3 J7 | C8 west, D5 west, F2 northwest, G9 southeast
crypt 27 | 11x9 E9 to D1 | B4 B6 C2 C8 D5 E3 G3 H5 I2 I8 J4 J6 | F1 northeast, F5 west, H4 west, J5 northeast
crypt 28 | 11x9 E9 to I1 | B4 C2 C6 C8 E4 E8 G4 G8 I2 I6 I8 J4 | B7 east, E1 west, F5 southeast, J1 southeast
crypt 29 | 11x9 C9 to F1 | B3 B5 C8 E3 E6 E8 G3 G6 G8 I8 J3 J5 | E2 southwest, F7 west, H5 west, K6 northeast
crypt 30 | 11x9 I9 to I1 | B2 B6 B8 D2 D4 D7 H2 H4 H7 J2 J6 J8 | A5 northwest, B9 north, I5 east, I8 east
crypt 1000001 | 11x9 D9 to F1 | C2 C5 C8 E3 E6 E8 G3 G6 G8 I2 I5 I8 | E7 west, F4 west, G4 northwest, K5 southeast
crypt -9223372036854775808 | 11x9 E9 to G1 | B4 C6 C8 D3 E5 E7 G5 G7 H3 I6 I8 J4 | F5 west, G3 west, J2 north, K8 southwest
crypt 9223372036854775807 | 11x9 D9 to F1 | B7 C2 C5 D7 E3 E5 G3 G5 H7 I2 I5 J7 | D3 southeast, F2 south, F4 east, H1 south
hall_of_eyes 1 | 11x9 J9 to H1 | B2 B4 B6 B8 D6 E3 E8 G3 G8 H6 J2 J4 J6 J8 | C4 southwest, C5 north, E6 southwest, G4 northeast, H8 south
hall_of_eyes 2 | 11x9 J9 to I1 | B4 C2 C6 C8 E3 E6 E8 G3 G6 G8 I2 I6 I8 J4 | A4 northeast, A9 north, F8 east, J5 west, J7 west
hall_of_eyes 3 | 11x9 D9 to G1 | B2 B6 C4 C8 E3 E5 E8 G3 G5 G8 I4 I8 J2 J6 | D3 west, D6 east, E1 northwest, E9 east, G4 southeast
hall_of_eyes 4 | 11x9 F9 to C1 | B6 B8 C3 E3 E6 E8 G3 G6 G8 I3 J6 J8 | B7 south, D4 northeast, F6 northeast, J7 south, J9 north
hall_of_eyes 5 | 11x9 H9 to G1 | B3 B6 B8 E3 E5 E8 G3 G5 G8 J3 J6 J8 | A6 northwest, D5 southwest, F3 northwest, G7 east, H1 east
hall_of_eyes 6 | 11x9 E9 to D1 | B2 B8 C4 D8 E2 E4 E6 G2 G4 G6 H8 I4 J2 J8 | E8 northwest, F5 west, H2 northeast, I7 south, K6 northeast
hall_of_eyes 7 | 11x9 E9 to D1 | B4 B6 C8 D2 D4 D6 E8 G8 H2 H4 H6 I8 J4 J6 | D3 northwest, E5 west, F2 east, F7 west, I6 southeast
hall_of_eyes 8 | 11x9 B9 to F1 | B2 B4 B6 C8 E4 E6 E8 G4 G6 G8 I8 J2 J4 J6 | D8 northwest, G5 northwest, H1 northeast, I3 southeast, K3 south
hall_of_eyes 9 | 11x9 C9 to J1 | B2 B5 B7 D4 E2 E6 E8 G2 G6 G8 H4 J2 J5 J7 | F4 west, F8 northwest, G5 north, I8 southeast, J3 west
hall_of_eyes 10 | 11x9 G9 to E1 | B4 B6 C8 D2 D6 E4 E8 G4 G8 H2 H6 I8 J4 J6 | C4 northwest, D9 west, F6 east, I2 west, J9 north
hall_of_eyes 11 | 11x9 J9 to D1 | B2 B4 B6 B8 D3 D5 E8 G8 H3 H5 J2 J4 J6 J8 | D8 west, G3 north, H8 south, I4 north, J5 east
hall_of_eyes 12 | 11x9 B9 to G1 | B3 B5 C7 D3 E5 E7 G5 G7 H3 I7 J3 J5 | C4 west, F3 northwest, I8 northwest, J2 north, J4 east
hall_of_eyes 13 | 11x9 J9 to H1 | B3 B7 C5 D2 E4 E6 E8 G4 G6 G8 H2 I5 J3 J7 | A3 southeast, C4 north, G7 west, H3 northeast, K4 southeast
hall_of_eyes 14 | 11x9 J9 to D1 | B4 B7 C2 D6 E2 E4 E8 G2 G4 G8 H6 I2 J4 J7 | C3 northwest, E5 northeast, F2 east, F8 southeast, I7 northeast
hall_of_eyes 15 | 11x9 E9 to C1 | B4 B6 C2 C8 D5 E2 E7 G2 G7 H5 I2 I8 J4 J6 | C6 southwest, E1 northeast, F7 west, H9 east, K5 northeast
hall_of_eyes 16 | 11x9 B9 to I1 | B6 C3 C8 E3 E5 E8 G3 G5 G8 I3 I8 J6 | C7 east, D3 northwest, H1 northwest, H3 south, J2 south
hall_of_eyes 17 | 11x9 D9 to B1 | B3 C5 C8 D2 E4 E7 G4 G7 H2 I5 I8 J3 | A4 southwest, D6 northeast, F7 east, G1 southeast, K5 northwest
hall_of_eyes 18 | 11x9 C9 to J1 | B3 B6 B8 D3 D6 D8 H3 H6 H8 J3 J6 J8 | B2 north, C4 west, F4 south, G2 north, I7 south
hall_of_eyes 19 | 11x9 J9 to G1 | B2 B8 C5 D2 E5 E7 G5 G7 H2 I5 J2 J8 | A5 north, E3 south, E9 west, I2 north, K6 northeast
hall_of_eyes 20 | 11x9 B9 to F1 | B7 C2 C4 D6 D8 E2 E4 G2 G4 H6 H8 I2 I4 J7 | E5 west, G3 west, I5 west, I8 southwest, K7 northeast
hall_of_eyes 21 | 11x9 J9 to J1 | B3 B5 B7 D8 E3 E5 G3 G5 H8 J3 J5 J7 | C7 west, E9 southwest, H5 east, I1 west, I7 east
hall_of_eyes 22 | 11x9 D9 to D1 | B5 B7 C3 E2 E4 E7 G2 G4 G7 I3 J5 J7 | D8 west, F2 north, F6 west, G3 northeast, K6 south
hall_of_eyes 23 | 11x9 B9 to E1 | B2 B4 C6 C8 D3 E5 E8 G5 G8 H3 I6 I8 J2 J4 | D2 southwest, D8 northwest, E3 west, H7 northeast, J7 north
hall_of_eyes 24 | 11x9 H9 to J1 | B2 B6 C4 C8 E2 E5 E7 G2 G5 G7 I4 I8 J2 J6 | D9 north, E3 west, G9 west, H6 west, J4 northwest
hall_of_eyes 25 | 11x9 I9 to H1 | B4 B8 C6 D2 D4 D8 E6 G6 H2 H4 H8 I6 J4 J8 | A8 east, D1 northwest, E7 southwest, I8 east, J6 north
hall_of_eyes 26 | 11x9 B9 to F1 | B2 B8 C4 C6 E2 E6 E8 G2 G6 G8 I4 I6 J2 J8 | D7 southeast, E1 northwest, H5 northeast, H9 north, K4 southwest
hall_of_eyes 27 | 11x9 C9 to F1 | B2 B4 B6 B8 D2 D5 D8 H2 H5 H8 J2 J4 J6 J8 | C7 northwest, F3 west, F7 east, I8 northeast, K9 north
hall_of_eyes 28 | 11x9 C9 to G1 | B3 B6 B8 D2 D7 E4 G4 H2 H7 J3 J6 J8 | D3 west, D6 southwest, F3 northwest, G8 south, K4 north
hall_of_eyes 29 | 11x9 H9 to G1 | B4 B7 C2 D4 D6 D8 E2 G2 H4 H6 H8 I2 J4 J7 | C5 south, E3 northwest, F1 south, H7 northwest, J5 northeast
hall_of_eyes 30 | 11x9 C9 to H1 | B5 C3 C8 D6 E2 E4 E8 G2 G4 G8 H6 I3 I8 J5 | F5 northwest, H2 west, H3 west, H9 southeast, J7 northeast
hall_of_eyes 1000001 | 11x9 I9 to F1 | B3 C6 C8 E3 E5 E8 G3 G5 G8 I6 I8 J3 | C5 west, D1 west, F4 east, H2 north, H7 east
hall_of_eyes -9223372036854775808 | 11x9 G9 to C1 | B6 B8 C2 C4 D6 E4 E8 G4 G8 H6 I2 I4 J6 J8 | A4 northwest, C5 east, D5 east, F3 northeast, G3 southeast
hall_of_eyes 9223372036854775807 | 11x9 G9 to D1 | C2 C4 C6 C8 E3 E5 E8 G3 G5 G8 I2 I4 I6 I8 | B7 north, D4 south, F7 southwest, G4 southeast, H4 northeast
