# A small village on two sides of a river, with an islet that no path reaches.
#
#   school --- plaza --- chapel
#                |          |
#   ~~~~~~ bamboo-bridge ~ steel-bridge ~~~~~~      islet
#                |          |
#             landing --- fishpond

place plaza
place school
place chapel
place landing
place fishpond
place islet

# path NAME FROM TO METERS
path school-road    plaza   school   200
path chapel-road    plaza   chapel   300
path bamboo-bridge  plaza   landing  120
path steel-bridge   chapel  fishpond 150
path river-walk     landing fishpond 250

# household NAME NEIGHBORHOOD PLACE
household santos   poblacion plaza
household reyes    poblacion school
household garcia   poblacion chapel
household cruz     riverside landing
household bautista riverside landing
household peña     riverside fishpond
household ramos    riverside islet
