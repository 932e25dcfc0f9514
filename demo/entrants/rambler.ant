; Wanders until it stumbles on food, and carries that straight home.
search: sense food_here, jump_if found
        sense blocked_ahead, jump_if turn
        sense random, push 7, bit_and, jump_unless turn
        act move, drop, jump search
turn:   sense random, push 1, bit_and, jump_if right
        act turn_left, drop, jump search
right:  act turn_right, drop, jump search

found:  act pick_up, jump_unless search
home:   sense at_nest, jump_if unload
        sense nest_bearing, jump_if steer
        act move, drop, jump home
steer:  sense nest_bearing, push 0, less, jump_if port
        act turn_right, drop, jump home
port:   act turn_left, drop, jump home
unload: act put_down, drop, jump search
