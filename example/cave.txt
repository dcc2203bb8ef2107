// A panel of magnetite under caved waste. It's richest toward the left, where a solid footwall
// slopes under it. A band of waste crosses the right, and a slab that didn't break hangs in the middle.

// z=22
#  w  w  w  w  w  w  w  w  w  w  w  w  w  w  w  w  w  w  w  w  w  w  w  w  w  w  w  w  w  w  w  #
#  w  w  w  w  w  w  w  w  w  w  w  w  w  w  w  w  w  w  w  w  w  w  w  w  w  w  w  w  w  w  w  #
#  w  w  w  w  w  w  w  w  w  w  w  w  w  w  w  w  w  w  w  w  w  w  w  w  w  w  w  w  w  w  w  #
#  w  w  w  w  w  w  w  w  w  w  w  w  w  w  w  w  w  w  w  w  w  w  w  w  w  w  w  w  w  w  w  #
#  w  w  w  w  w  w  w  w  w  w  w  w  w  w  w  w  w  w  w  w  w  w  w  w  w  w  w  w  w  w  w  #

// z=21
#  w  w  w  w  w  w  w  w  w  w  w  w  w  w  w  w  w  w  w  w  w  w  w  w  w  w  w  w  w  w  w  #
#  w  w  w  w  w  w  w  w  w  w  w  w  w  w  w  w  w  w  w  w  w  w  w  w  w  w  w  w  w  w  w  #
#  w  w  w  w  w  w  w  w  w  w  w  w  w  w  w  w  w  w  w  w  w  w  w  w  w  w  w  w  w  w  w  #
#  w  w  w  w  w  w  w  w  w  w  w  w  w  w  w  w  w  w  w  w  w  w  w  w  w  w  w  w  w  w  w  #
#  w  w  w  w  w  w  w  w  w  w  w  w  w  w  w  w  w  w  w  w  w  w  w  w  w  w  w  w  w  w  w  #

// z=20
#  w  w  w  w  w  w  w  w  w  w  w  w  w  w  w  w  w  w  w  w  w  w  w  w  w  w  w  w  w  w  w  #
#  w  w  w  w  w  w  w  w  w  w  w  w  w  w  w  w  w  w  w  w  w  w  w  w  w  w  w  w  w  w  w  #
#  w  w  w  w  w  w  w  w  w  w  w  w  w  w  w  w  w  w  w  w  w  w  w  w  w  w  w  w  w  w  w  #
#  w  w  w  w  w  w  w  w  w  w  w  w  w  w  w  w  w  w  w  w  w  w  w  w  w  w  w  w  w  w  w  #
#  w  w  w  w  w  w  w  w  w  w  w  w  w  w  w  w  w  w  w  w  w  w  w  w  w  w  w  w  w  w  w  #

// z=19
#  w  w  w  w  w  w  w  w  w  w  w  w  w  w  w  w  w  w  w  w  w  w  w  w  w  w  w  w  w  w  w  #
#  w  w  w  w  w  w  w  w  w  w  w  w  w  w  w  w  w  w  w  w  w  w  w  w  w  w  w  w  w  w  w  #
#  w  w  w  w  w  w  w  w  w  w  w  w  w  w  w  w  w  w  w  w  w  w  w  w  w  w  w  w  w  w  w  #
#  w  w  w  w  w  w  w  w  w  w  w  w  w  w  w  w  w  w  w  w  w  w  w  w  w  w  w  w  w  w  w  #
#  w  w  w  w  w  w  w  w  w  w  w  w  w  w  w  w  w  w  w  w  w  w  w  w  w  w  w  w  w  w  w  #

// z=18
#  64 63 63 62 62 61 61 60 59 59 58 58 57 w  w  w  w  w  w  w  w  w  w  w  w  w  w  w  w  w  w  #
#  63 62 62 61 61 60 60 59 59 58 57 57 56 w  w  w  w  w  w  w  w  w  w  w  w  w  w  w  w  w  w  #
#  64 63 63 62 62 61 61 60 59 59 58 58 57 w  w  w  w  w  w  w  w  w  w  w  w  w  w  w  w  w  w  #
#  66 65 65 64 64 63 62 62 61 61 60 60 59 w  w  w  w  w  w  w  w  w  w  w  w  w  w  w  w  w  w  #
#  67 66 66 65 65 64 64 63 62 62 61 61 60 w  w  w  w  w  w  w  w  w  w  w  w  w  w  w  w  w  w  #

// z=17
#  65 64 64 63 63 62 61 61 60 60 59 59 58 58 57 56 w  w  w  w  w  w  w  w  w  w  w  w  49 49 48 #
#  63 63 62 61 61 60 60 59 59 58 58 57 57 56 55 55 w  w  w  w  w  w  w  w  w  w  w  w  48 47 47 #
#  63 63 62 61 61 60 60 59 59 58 58 57 57 56 55 55 w  w  w  w  w  w  w  w  w  w  w  w  48 47 47 #
#  65 64 64 63 63 62 61 61 60 60 59 59 58 58 57 57 w  w  w  w  w  w  w  w  w  w  w  w  49 49 48 #
#  67 66 65 65 64 64 63 63 62 62 61 60 60 59 59 58 w  w  w  w  w  w  w  w  w  w  w  w  51 51 50 #

// z=16
#  66 65 65 64 64 63 62 62 61 61 60 60 59 59 58 57 57 56 56 55 55 54 54 53 53 52 51 51 50 50 49 #
#  64 63 63 62 62 61 61 60 59 59 58 58 57 57 56 56 55 54 54 53 53 52 52 51 51 50 50 49 48 48 47 #
#  63 62 62 61 61 60 60 59 59 58 57 57 56 56 55 55 54 54 53 52 52 51 51 50 50 49 49 48 48 47 46 #
#  64 63 63 62 62 61 61 60 59 59 58 58 57 57 56 56 55 54 54 53 53 52 52 51 51 50 50 49 48 48 47 #
#  66 65 65 64 64 63 62 62 61 61 60 60 59 59 58 57 57 56 56 55 55 54 54 53 53 52 51 51 50 50 49 #

// z=15
#  66 66 65 65 64 64 63 63 62 62 61 60 60 59 59 58 58 57 57 56 55 55 54 54 53 53 52 52 51 51 50 #
#  65 64 64 63 63 62 61 61 60 60 59 59 58 58 57 56 56 55 55 54 54 53 53 52 52 51 50 50 49 49 48 #
#  63 63 62 61 61 60 60 59 59 58 58 57 57 56 55 55 54 54 53 53 52 52 51 50 50 49 49 48 48 47 47 #
#  63 63 62 61 61 60 60 59 59 58 58 57 57 56 55 55 54 54 53 53 52 52 51 50 50 49 49 48 48 47 47 #
#  65 64 64 63 63 62 61 61 60 60 59 59 58 58 57 57 56 55 55 54 54 53 53 52 52 51 50 50 49 49 48 #

// z=14
#  67 66 66 65 65 64 64 63 62 62 61 61 60 60 59 59 58 58 57 56 56 55 55 54 54 53 53 52 51 51 50 #
#  66 65 65 64 64 63 62 62 61 61 60 60 59 59 58 57 57 56 56 55 55 54 54 53 53 52 51 51 50 50 49 #
#  64 63 63 62 62 61 61 60 59 59 58 58 57 57 56 56 55 54 54 53 53 52 52 51 51 50 50 49 48 48 47 #
#  63 62 62 61 61 60 60 59 59 58 57 57 56 56 55 55 54 54 53 52 52 51 51 50 50 49 49 48 48 47 46 #
#  64 63 63 62 62 61 61 60 59 59 58 58 57 57 56 56 55 54 54 53 53 52 52 51 51 50 50 49 48 48 47 #

// z=13
#  67 66 66 65 65 64 63 63 62 62 61 61 60 60 59 59 58 57 57 56 56 55 55 54 54 53 52 52 51 51 50 #
#  66 66 65 65 64 64 63 63 62 62 61 60 60 59 59 58 58 57 57 56 55 55 54 54 53 53 52 52 51 51 50 #
#  65 64 64 63 63 62 61 61 60 60 59 59 58 58 57 56 56 55 55 54 54 53 53 52 52 51 50 50 49 49 48 #
#  63 63 62 61 61 60 60 59 59 58 58 57 57 56 55 55 54 54 53 53 52 52 51 50 50 49 49 48 48 47 47 #
#  63 63 62 61 61 60 60 59 59 58 58 57 57 56 55 55 54 54 53 53 52 52 51 50 50 49 49 48 48 47 47 #

// z=12
#  66 66 65 65 64 63 63 62 62 61 61 60 60 59 59 58 57 57 56 56 55 55 54 54 53 52 52 51 51 50 50 #
#  67 66 66 65 65 64 64 63 62 62 61 61 60 60 59 59 58 58 57 56 56 55 55 54 54 53 53 52 51 51 50 #
#  66 65 65 64 64 63 62 62 61 61 60 60 59 59 58 57 57 56 56 55 55 54 54 53 53 52 51 51 50 50 49 #
#  64 63 63 62 62 61 61 60 59 59 58 58 57 57 56 56 55 54 54 53 53 52 52 51 51 50 50 49 48 48 47 #
#  63 62 62 61 61 60 60 59 59 58 57 57 56 56 55 55 54 54 53 52 52 51 51 50 50 49 49 48 48 47 46 #

// z=11
#  65 65 64 64 63 63 62 61 61 60 60 59 #  #  #  #  57 56 55 55 54 54 53 53 52 52 51 50 50 49 49 #
#  67 66 66 65 65 64 63 63 62 62 61 61 #  #  #  #  58 57 57 56 56 55 55 54 54 53 52 52 51 51 50 #
#  66 66 65 65 64 64 63 63 62 62 61 60 #  #  #  #  58 57 57 56 55 55 54 54 53 53 52 52 51 51 50 #
#  65 64 64 63 63 62 61 61 60 60 59 59 #  #  #  #  56 55 55 54 54 53 53 52 52 51 50 50 49 49 48 #
#  63 63 62 61 61 60 60 59 59 58 58 57 #  #  #  #  54 54 53 53 52 52 51 50 50 49 49 48 48 47 47 #

// z=10
#  64 64 63 63 62 62 61 60 60 59 59 58 #  #  #  #  56 55 54 54 53 53 52 52 51 51 50 49 49 48 48 #
#  66 66 65 65 64 63 63 62 62 61 61 60 #  #  #  #  57 57 56 56 55 55 54 54 53 52 52 51 51 50 50 #
#  67 66 66 65 65 64 64 63 62 62 61 61 #  #  #  #  58 58 57 56 56 55 55 54 54 53 53 52 51 51 50 #
#  66 65 65 64 64 63 62 62 61 61 60 60 #  #  #  #  57 56 56 55 55 54 54 53 53 52 51 51 50 50 49 #
#  64 63 63 62 62 61 61 60 59 59 58 58 #  #  #  #  55 54 54 53 53 52 52 51 51 50 50 49 48 48 47 #

// z=9
#  #  63 62 62 61 61 60 60 59 59 58 57 57 56 56 55 55 54 54 53 52 52 51 51 50 50 49 49 w8 w8 w8 #
#  #  65 64 64 63 63 62 61 61 60 60 59 59 58 58 57 57 56 55 55 54 54 53 53 52 52 51 50 w8 w8 w8 #
#  #  66 66 65 65 64 63 63 62 62 61 61 60 60 59 59 58 57 57 56 56 55 55 54 54 53 52 52 w8 w8 w8 #
#  #  66 65 65 64 64 63 63 62 62 61 60 60 59 59 58 58 57 57 56 55 55 54 54 53 53 52 52 w8 w8 w8 #
#  #  64 64 63 63 62 61 61 60 60 59 59 58 58 57 56 56 55 55 54 54 53 53 52 52 51 50 50 w8 w8 w8 #

// z=8
#  #  62 62 61 61 60 60 59 59 58 57 57 56 56 55 55 54 54 53 53 52 51 51 50 50 w8 w8 w8 48 47 46 #
#  #  64 63 63 62 62 61 60 60 59 59 58 58 57 57 56 56 55 54 54 53 53 52 52 51 w8 w8 w8 49 48 48 #
#  #  66 65 65 64 63 63 62 62 61 61 60 60 59 59 58 57 57 56 56 55 55 54 54 53 w8 w8 w8 51 50 50 #
#  #  66 66 65 65 64 64 63 62 62 61 61 60 60 59 59 58 58 57 56 56 55 55 54 54 w8 w8 w8 51 51 50 #
#  #  65 65 64 64 63 62 62 61 61 60 60 59 59 58 57 57 56 56 55 55 54 54 53 53 w8 w8 w8 50 50 49 #

// z=7
#  #  62 62 61 61 60 60 59 59 58 57 57 56 56 55 55 54 54 53 52 52 51 w8 w8 w8 49 49 48 48 47 46 #
#  #  63 62 62 61 61 60 60 59 59 58 57 57 56 56 55 55 54 54 53 52 52 w8 w8 w8 50 49 49 48 48 47 #
#  #  65 64 64 63 63 62 61 61 60 60 59 59 58 58 57 57 56 55 55 54 54 w8 w8 w8 52 51 50 50 49 49 #
#  #  66 66 65 65 64 63 63 62 62 61 61 60 60 59 59 58 57 57 56 56 55 w8 w8 w8 53 52 52 51 51 50 #
#  #  66 65 65 64 64 63 63 62 62 61 60 60 59 59 58 58 57 57 56 55 55 w8 w8 w8 53 52 52 51 51 50 #

// z=6
#  #  #  62 62 61 61 60 60 59 58 58 57 57 56 56 55 55 54 53 w8 w8 w8 51 51 50 50 49 49 48 47 47 #
#  #  #  62 61 61 60 60 59 59 58 57 57 56 56 55 55 54 54 53 w8 w8 w8 51 50 50 49 49 48 48 47 46 #
#  #  #  63 63 62 62 61 60 60 59 59 58 58 57 57 56 56 55 54 w8 w8 w8 52 52 51 51 50 49 49 48 48 #
#  #  #  65 65 64 63 63 62 62 61 61 60 60 59 59 58 57 57 56 w8 w8 w8 54 54 53 52 52 51 51 50 50 #
#  #  #  66 65 65 64 64 63 62 62 61 61 60 60 59 59 58 58 57 w8 w8 w8 55 54 54 53 53 52 51 51 50 #

// z=5
#  #  #  63 63 62 61 61 60 60 59 59 58 58 57 56 56 55 55 54 54 53 53 52 52 51 50 50 49 49 48 48 #
#  #  #  62 61 61 60 60 59 59 58 57 57 56 56 55 55 54 54 53 52 52 51 51 50 50 49 49 48 48 47 46 #
#  #  #  62 62 61 61 60 60 59 59 58 57 57 56 56 55 55 54 54 53 52 52 51 51 50 50 49 49 48 48 47 #
#  #  #  64 64 63 63 62 61 61 60 60 59 59 58 58 57 57 56 55 55 54 54 53 53 52 52 51 50 50 49 49 #
#  #  #  66 65 65 64 63 63 62 62 61 61 60 60 59 59 58 57 57 56 56 55 55 54 54 53 52 52 51 51 50 #

// z=4
#  #  #  64 64 63 62 62 61 61 60 60 59 59 58 57 57 56 56 55 55 54 54 53 53 52 51 51 50 50 49 49 #
#  #  #  62 62 61 61 60 60 59 58 58 57 57 56 56 55 55 54 53 53 52 52 51 51 50 50 49 49 48 47 47 #
#  #  #  62 61 61 60 60 59 59 58 57 57 56 56 55 55 54 54 53 53 52 51 51 50 50 49 49 48 48 47 46 #
#  #  #  63 63 62 62 61 60 60 59 59 58 58 57 57 56 56 55 54 54 53 53 52 52 51 51 50 49 49 48 48 #
#  #  #  65 65 64 63 63 62 62 61 61 60 60 59 59 58 57 57 56 56 55 55 54 54 53 52 52 51 51 50 50 #

// z=3
#  #  #  #  64 64 63 63 62 62 61 61 60 59 59 58 58 57 57 56 56 55 55 54 53 53 52 52 51 51 50 50 #
#  #  #  #  63 62 61 61 60 60 59 59 58 58 57 56 56 55 55 54 54 53 53 52 52 51 50 50 49 49 48 48 #
#  #  #  #  61 61 60 60 59 59 58 57 57 56 56 55 55 54 54 53 52 52 51 51 50 50 49 49 48 48 47 46 #
#  #  #  #  62 61 61 60 60 59 59 58 57 57 56 56 55 55 54 54 53 52 52 51 51 50 50 49 49 48 48 47 #
#  #  #  #  64 63 63 62 61 61 60 60 59 59 58 58 57 57 56 55 55 54 54 53 53 52 52 51 50 50 49 49 #

// z=2
#  #  #  #  65 65 64 63 63 62 62 61 61 60 60 59 58 58 57 57 56 56 55 55 54 54 53 52 52 51 51 50 #
#  #  #  #  64 63 62 62 61 61 60 60 59 59 58 57 57 56 56 55 55 54 54 53 53 52 51 51 50 50 49 49 #
#  #  #  #  62 61 61 60 60 59 58 58 57 57 56 56 55 55 54 53 53 52 52 51 51 50 50 49 49 48 47 47 #
#  #  #  #  61 61 60 60 59 59 58 57 57 56 56 55 55 54 54 53 53 52 51 51 50 50 49 49 48 48 47 46 #
#  #  #  #  63 62 62 61 60 60 59 59 58 58 57 57 56 56 55 54 54 53 53 52 52 51 51 50 49 49 48 48 #

// z=1
#  #  #  #  #  #  #  #  #  #  #  #  #  #  #  #  #  #  #  #  #  #  #  #  #  #  #  #  #  #  #  #  #
#  #  #  #  #  #  #  #  #  #  #  #  #  #  #  #  #  #  #  #  #  #  #  #  #  #  #  #  #  #  #  #  #
#  #  #  #  #  #  61 #  #  #  #  59 #  #  #  #  #  55 #  #  #  #  #  52 #  #  #  #  49 #  #  #  #
#  #  #  #  #  #  #  #  #  #  #  #  #  #  #  #  #  #  #  #  #  #  #  #  #  #  #  #  #  #  #  #  #
#  #  #  #  #  #  #  #  #  #  #  #  #  #  #  #  #  #  #  #  #  #  #  #  #  #  #  #  #  #  #  #  #
