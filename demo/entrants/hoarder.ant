; Paces up and down, and forgets to drop what each move returns. Its stack will overflow.
pace:   act move
        sense blocked_ahead, jump_unless pace
        act turn_left, drop, jump pace
