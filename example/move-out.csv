finding,item,condition,notes
F1,Living room carpet,damage,Pet stains through to the pad
F2,Bedroom carpet,damage,Iron burn
F3,Bedroom door,damage,Hole below the handle
F4,Hall paint,wear,Light scuffs
F5,Kitchen counter,worse,The chip has become a crack
F6,Bathroom mirror,damage,Cracked
F7,Kitchen blinds,damage,Six slats broken
F8,Oven,good,
