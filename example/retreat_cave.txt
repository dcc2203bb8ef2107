// Two sublevels of magnetite under caved waste, for retreat_plan.json. The tunnels run along x, at
// y=2 and y=6 on z=7, and between them at y=4 and y=8 on z=1. They retreat from x=3 toward x=15.

// z=16
w  w  w  w  w  w  w  w  w  w  w  w  w  w  w  w  #
w  w  w  w  w  w  w  w  w  w  w  w  w  w  w  w  #
w  w  w  w  w  w  w  w  w  w  w  w  w  w  w  w  #
w  w  w  w  w  w  w  w  w  w  w  w  w  w  w  w  #
w  w  w  w  w  w  w  w  w  w  w  w  w  w  w  w  #
w  w  w  w  w  w  w  w  w  w  w  w  w  w  w  w  #
w  w  w  w  w  w  w  w  w  w  w  w  w  w  w  w  #
w  w  w  w  w  w  w  w  w  w  w  w  w  w  w  w  #
w  w  w  w  w  w  w  w  w  w  w  w  w  w  w  w  #

// z=15
w  w  w  w  w  w  w  w  w  w  w  w  w  w  w  w  #
w  w  w  w  w  w  w  w  w  w  w  w  w  w  w  w  #
w  w  w  w  w  w  w  w  w  w  w  w  w  w  w  w  #
w  w  w  w  w  w  w  w  w  w  w  w  w  w  w  w  #
w  w  w  w  w  w  w  w  w  w  w  w  w  w  w  w  #
w  w  w  w  w  w  w  w  w  w  w  w  w  w  w  w  #
w  w  w  w  w  w  w  w  w  w  w  w  w  w  w  w  #
w  w  w  w  w  w  w  w  w  w  w  w  w  w  w  w  #
w  w  w  w  w  w  w  w  w  w  w  w  w  w  w  w  #

// z=14
w  52 53 54 55 56 57 58 57 56 55 54 53 52 51 50 #
w  53 54 55 56 57 58 59 58 57 56 55 54 53 52 51 #
w  54 55 56 57 58 59 60 59 58 57 56 55 54 53 52 #
w  55 56 57 58 59 60 61 60 59 58 57 56 55 54 53 #
w  56 57 58 59 60 61 62 61 60 59 58 57 56 55 54 #
w  55 56 57 58 59 60 61 60 59 58 57 56 55 54 53 #
w  54 55 56 57 58 59 60 59 58 57 56 55 54 53 52 #
w  53 54 55 56 57 58 59 58 57 56 55 54 53 52 51 #
w  52 53 54 55 56 57 58 57 56 55 54 53 52 51 50 #

// z=13
w  52 53 54 55 56 57 58 57 56 55 54 53 52 51 50 #
w  53 54 55 56 57 58 59 58 57 56 55 54 53 52 51 #
w  54 55 56 57 58 59 60 59 58 57 56 55 54 53 52 #
w  55 56 57 58 59 60 61 60 59 58 57 56 55 54 53 #
w  56 57 58 59 60 61 62 61 60 59 58 57 56 55 54 #
w  55 56 57 58 59 60 61 60 59 58 57 56 55 54 53 #
w  54 55 56 57 58 59 60 59 58 57 56 55 54 53 52 #
w  53 54 55 56 57 58 59 58 57 56 55 54 53 52 51 #
w  52 53 54 55 56 57 58 57 56 55 54 53 52 51 50 #

// z=12
w  52 53 54 55 56 57 58 57 56 55 54 53 52 51 50 #
w  53 54 55 56 57 58 59 58 57 56 55 54 53 52 51 #
w  54 55 56 57 58 59 60 59 58 57 56 55 54 53 52 #
w  55 56 57 58 59 60 61 60 59 58 57 56 55 54 53 #
w  56 57 58 59 60 61 62 61 60 59 58 57 56 55 54 #
w  55 56 57 58 59 60 61 60 59 58 57 56 55 54 53 #
w  54 55 56 57 58 59 60 59 58 57 56 55 54 53 52 #
w  53 54 55 56 57 58 59 58 57 56 55 54 53 52 51 #
w  52 53 54 55 56 57 58 57 56 55 54 53 52 51 50 #

// z=11
w  52 53 54 55 56 57 58 57 56 55 54 53 52 51 50 #
w  53 54 55 56 57 58 59 58 57 56 55 54 53 52 51 #
w  54 55 56 57 58 59 60 59 58 57 56 55 54 53 52 #
w  55 56 57 58 59 60 61 60 59 58 57 56 55 54 53 #
w  56 57 58 59 60 61 62 61 60 59 58 57 56 55 54 #
w  55 56 57 58 59 60 61 60 59 58 57 56 55 54 53 #
w  54 55 56 57 58 59 60 59 58 57 56 55 54 53 52 #
w  53 54 55 56 57 58 59 58 57 56 55 54 53 52 51 #
w  52 53 54 55 56 57 58 57 56 55 54 53 52 51 50 #

// z=10
w  52 53 54 55 56 57 58 57 56 55 54 53 52 51 50 #
w  53 54 55 56 57 58 59 58 57 56 55 54 53 52 51 #
w  54 55 56 57 58 59 60 59 58 57 56 55 54 53 52 #
w  55 56 57 58 59 60 61 60 59 58 57 56 55 54 53 #
w  56 57 58 59 60 61 62 61 60 59 58 57 56 55 54 #
w  55 56 57 58 59 60 61 60 59 58 57 56 55 54 53 #
w  54 55 56 57 58 59 60 59 58 57 56 55 54 53 52 #
w  53 54 55 56 57 58 59 58 57 56 55 54 53 52 51 #
w  52 53 54 55 56 57 58 57 56 55 54 53 52 51 50 #

// z=9
w  53 54 55 56 57 58 59 58 57 56 55 54 53 52 51 #
w  54 55 56 57 58 59 60 59 58 57 56 55 54 53 52 #
w  55 56 57 58 59 60 61 60 59 58 57 56 55 54 53 #
w  56 57 58 59 60 61 62 61 60 59 58 57 56 55 54 #
w  57 58 59 60 61 62 63 62 61 60 59 58 57 56 55 #
w  56 57 58 59 60 61 62 61 60 59 58 57 56 55 54 #
w  55 56 57 58 59 60 61 60 59 58 57 56 55 54 53 #
w  54 55 56 57 58 59 60 59 58 57 56 55 54 53 52 #
w  53 54 55 56 57 58 59 58 57 56 55 54 53 52 51 #

// z=8
w  53 54 55 56 57 58 59 58 57 56 55 54 53 52 51 #
w  54 55 56 57 58 59 60 59 58 57 56 55 54 53 52 #
w  55 56 57 58 59 60 61 60 59 58 57 56 55 54 53 #
w  56 57 58 59 60 61 62 61 60 59 58 57 56 55 54 #
w  57 58 59 60 61 62 63 62 61 60 59 58 57 56 55 #
w  56 57 58 59 60 61 62 61 60 59 58 57 56 55 54 #
w  55 56 57 58 59 60 61 60 59 58 57 56 55 54 53 #
w  54 55 56 57 58 59 60 59 58 57 56 55 54 53 52 #
w  53 54 55 56 57 58 59 58 57 56 55 54 53 52 51 #

// z=7
w  53 54 55 56 57 58 59 58 57 56 55 54 53 52 51 #
w  54 55 56 57 58 59 60 59 58 57 56 55 54 53 52 #
w  55 56 57 58 59 60 61 60 59 58 57 56 55 54 53 #
w  56 57 58 59 60 61 62 61 60 59 58 57 56 55 54 #
w  57 58 59 60 61 62 63 62 61 60 59 58 57 56 55 #
w  56 57 58 59 60 61 62 61 60 59 58 57 56 55 54 #
w  55 56 57 58 59 60 61 60 59 58 57 56 55 54 53 #
w  54 55 56 57 58 59 60 59 58 57 56 55 54 53 52 #
w  53 54 55 56 57 58 59 58 57 56 55 54 53 52 51 #

// z=6
w  53 54 55 56 57 58 59 58 57 56 55 54 53 52 51 #
w  54 55 56 57 58 59 60 59 58 57 56 55 54 53 52 #
w  55 56 57 58 59 60 61 60 59 58 57 56 55 54 53 #
w  56 57 58 59 60 61 62 61 60 59 58 57 56 55 54 #
w  57 58 59 60 61 62 63 62 61 60 59 58 57 56 55 #
w  56 57 58 59 60 61 62 61 60 59 58 57 56 55 54 #
w  55 56 57 58 59 60 61 60 59 58 57 56 55 54 53 #
w  54 55 56 57 58 59 60 59 58 57 56 55 54 53 52 #
w  53 54 55 56 57 58 59 58 57 56 55 54 53 52 51 #

// z=5
w  53 54 55 56 57 58 59 58 57 56 55 54 53 52 51 #
w  54 55 56 57 58 59 60 59 58 57 56 55 54 53 52 #
w  55 56 57 58 59 60 61 60 59 58 57 56 55 54 53 #
w  56 57 58 59 60 61 62 61 60 59 58 57 56 55 54 #
w  57 58 59 60 61 62 63 62 61 60 59 58 57 56 55 #
w  56 57 58 59 60 61 62 61 60 59 58 57 56 55 54 #
w  55 56 57 58 59 60 61 60 59 58 57 56 55 54 53 #
w  54 55 56 57 58 59 60 59 58 57 56 55 54 53 52 #
w  53 54 55 56 57 58 59 58 57 56 55 54 53 52 51 #

// z=4
w  54 55 56 57 58 59 60 59 58 57 56 55 54 53 52 #
w  55 56 57 58 59 60 61 60 59 58 57 56 55 54 53 #
w  56 57 58 59 60 61 62 61 60 59 58 57 56 55 54 #
w  57 58 59 60 61 62 63 62 61 60 59 58 57 56 55 #
w  58 59 60 61 62 63 64 63 62 61 60 59 58 57 56 #
w  57 58 59 60 61 62 63 62 61 60 59 58 57 56 55 #
w  56 57 58 59 60 61 62 61 60 59 58 57 56 55 54 #
w  55 56 57 58 59 60 61 60 59 58 57 56 55 54 53 #
w  54 55 56 57 58 59 60 59 58 57 56 55 54 53 52 #

// z=3
w  54 55 56 57 58 59 60 59 58 57 56 55 54 53 52 #
w  55 56 57 58 59 60 61 60 59 58 57 56 55 54 53 #
w  56 57 58 59 60 61 62 61 60 59 58 57 56 55 54 #
w  57 58 59 60 61 62 63 62 61 60 59 58 57 56 55 #
w  58 59 60 61 62 63 64 63 62 61 60 59 58 57 56 #
w  57 58 59 60 61 62 63 62 61 60 59 58 57 56 55 #
w  56 57 58 59 60 61 62 61 60 59 58 57 56 55 54 #
w  55 56 57 58 59 60 61 60 59 58 57 56 55 54 53 #
w  54 55 56 57 58 59 60 59 58 57 56 55 54 53 52 #

// z=2
w  54 55 56 57 58 59 60 59 58 57 56 55 54 53 52 #
w  55 56 57 58 59 60 61 60 59 58 57 56 55 54 53 #
w  56 57 58 59 60 61 62 61 60 59 58 57 56 55 54 #
w  57 58 59 60 61 62 63 62 61 60 59 58 57 56 55 #
w  58 59 60 61 62 63 64 63 62 61 60 59 58 57 56 #
w  57 58 59 60 61 62 63 62 61 60 59 58 57 56 55 #
w  56 57 58 59 60 61 62 61 60 59 58 57 56 55 54 #
w  55 56 57 58 59 60 61 60 59 58 57 56 55 54 53 #
w  54 55 56 57 58 59 60 59 58 57 56 55 54 53 52 #

// z=1
#  #  #  #  #  #  #  #  #  #  #  #  #  #  #  #  #
#  #  #  #  #  #  #  #  #  #  #  #  #  #  #  #  #
#  #  #  #  #  #  #  #  #  #  #  #  #  #  #  #  #
#  #  58 #  60 #  62 #  62 #  60 #  58 #  56 #  #
#  #  #  #  #  #  #  #  #  #  #  #  #  #  #  #  #
#  #  #  #  #  #  #  #  #  #  #  #  #  #  #  #  #
#  #  #  #  #  #  #  #  #  #  #  #  #  #  #  #  #
#  #  56 #  58 #  60 #  60 #  58 #  56 #  54 #  #
#  #  #  #  #  #  #  #  #  #  #  #  #  #  #  #  #
