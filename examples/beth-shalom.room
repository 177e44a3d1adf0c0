# Stand at the back, facing the ark, and you're at the bottom of the plan.
# x runs to your right, and y runs toward the ark.
units metres

floor wood
ceiling plaster at 6

wall back       plaster from 0 0     to 12 0
wall windows    glass   from 12 0    to 12 16
wall right-wing wood    from 12 16   to 8.5 19
wall ark        wood    from 8.5 19  to 3.5 19
wall left-wing  wood    from 3.5 19  to 0 16
wall memorial   stone   from 0 16    to 0 0

# The desk is built into the bimah, which raises the reader by half a metre.
desk at 6 16 facing 6 0 mouth 1.9 fixed

# The pews are bolted down. The chairs at the back aren't.
row A-left  cushioned from 1 10.5 to 5.2 10.5 seats 7 fixed
row A-right cushioned from 6.8 10.5 to 11 10.5 seats 7 fixed
row B-left  cushioned from 1 9 to 5.2 9 seats 7 fixed
row B-right cushioned from 6.8 9 to 11 9 seats 7 fixed
row C-left  cushioned from 1 7.5 to 5.2 7.5 seats 7 fixed
row C-right cushioned from 6.8 7.5 to 11 7.5 seats 7 fixed
row D-left  cushioned from 1 6 to 5.2 6 seats 7 fixed
row D-right cushioned from 6.8 6 to 11 6 seats 7 fixed
row chairs-left  pew from 1 2 to 5.2 2 seats 7
row chairs-right pew from 6.8 2 to 11 2 seats 7

curtain parochet velvet on ark     from 1.5 to 3.5 top 3   closed fixed
curtain drapes   velvet on windows from 1 to 15    top 5   open
curtain divider  cotton on back    from 0 to 12    top 4.5 open

congregation 50 spread
