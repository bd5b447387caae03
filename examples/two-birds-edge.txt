title Two Birds, from Anywhere
ring 400

shooter taw edge 19
marble blue -20 -70
marble red 35 10
marble green -95 -5
marble yellow 10 95
marble violet 110 -60

out red green
stay blue yellow violet
