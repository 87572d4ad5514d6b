# A gallery of identical cells, a garden with a fountain, and a windy terrace.
floor . flagstones
floor _ floorboards
floor " grass
floor , gravel
floor = decking
sound F 14 fountain
sound R 5 humming railing
door + closed 4
door / open
start 5,6

|###############################RRRRR
|#___#___#___#___#___#"""",""""#====R
|#___#___#___#___#___#"""",""""#====R
|#___#___#___#___#___#""",,,"""#====R
|##+###+###+###+###+##"",,,,,""#====R
|#...................+,,,,F,,,,/====R
|##+###+###+###+###+##"",,,,,""#====R
|#___#___#___#___#___#""",,,"""#====R
|#___#___#___#___#___#"""",""""#====R
|#___#___#___#___#___#"""",""""#====R
|###############################RRRRR
