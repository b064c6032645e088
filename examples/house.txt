TOTAL
13 panels, 5165.5 W

ROOF FACES
Face   Pitch  Azimuth  Arrays  Panels   Watts
south   26.6      180       3      10    4000
east    26.6       90       2       3  1165.5

ARRAYS
Array  Face   Model  Orientation  Top left  Tilt  Azimuth  Rows  Columns  Panels  Watts
A1     south  HX400  portrait     S1        26.6      180     1        2       2    800
A2     south  HX400  portrait     S3        26.6      180     1        2       2    800
A3     south  HX400  portrait     S5        26.6      180     1        6       6   2400
A4     east   HX400  portrait     E1        26.6       90     1        2       2    800
A5     east   HX365  portrait     E3        26.6       90     1        1       1  365.5

CLEARANCES (mm, rounded down)
Array  To eave  To ridge  To hip  To rake
A1        2538       771    4486      980
A2        2538       771     648     5220
A3         785      2513    1809      980
A4         589         -     635        -
A5         589         -     635        -

WIRING GROUPS
Group  Input   Arrays    Each string            Strings  Panels   Watts
W1     INV1-A  A1 A2 A3  5 x HX400                    2      10    4000
W2     INV1-B  A4 A5     2 x HX400 + 1 x HX365        1       3  1165.5

DETAILS THAT THE FORM CAN'T EXPRESS
- On south, chimney is 670 mm from the nearest array, A1.
- A1, A2 and A3 are built as one grid, which isn't a full rectangle.
- A3 has panels up to 13 mm out of line.
- W2 has HX400 and HX365 in the same string.
