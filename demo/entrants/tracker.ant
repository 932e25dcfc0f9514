; Lays a trail as it carries food home, and follows any trail that it finds.
search: sense food_here, jump_if found
        sense scent_ahead, jump_if step
        sense scent_here, jump_unless wander
        act turn_left, drop, sense scent_ahead, jump_if step    ; The trail bends, or ends.
        call about, sense scent_ahead, jump_if step
        act turn_left, drop
wander: sense blocked_ahead, jump_if turn
        sense random, push 7, bit_and, jump_unless turn
step:   act move, drop, jump search
turn:   sense random, push 1, bit_and, jump_if right
        act turn_left, drop, jump search
right:  act turn_right, drop, jump search

found:  act pick_up, jump_unless search
home:   sense at_nest, jump_if unload
        sense nest_bearing, jump_if steer
        act mark, drop, act move, drop, jump home
steer:  sense nest_bearing, push 0, less, jump_if port
        act turn_right, drop, jump home
port:   act turn_left, drop, jump home
unload: act put_down, drop, call about, jump search

about:  act turn_right, drop, act turn_right, drop, ret
