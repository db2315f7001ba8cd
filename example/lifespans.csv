kind,life
carpet,8 years
paint,36 months
blinds,5 years
